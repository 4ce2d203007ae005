// Swapping a broken wheelchair. Today is March 1, 2027.
import server/scenarios { move_clock }
import ./book { Thing }
import ./canceling { cancel_call, shown_outcome }
import ./diary
import ./equipment { add_item }
import ./lending { day }
import ./loans { seen_loan }
import ./main { play }
import ./people { invited }
import ./periods
import ./restoring { unsuited_call }
import ./suiting { Book, book_with }

with scenarios

pub fn swap_call(
  seen: Seen<Version>,
  item_id: Str,
  note: Note = "",
  is_out_of_turn: Bool = false,
) -> calls.ExportCall<()> {
  Server.swapping.swap(seen, item_id, note, is_out_of_turn)
}

fn seen_by(book: Book, name: Str) -> Seen<Version> { seen_loan(book.malee, book.home(name)) }

// Malee swaps the item on the household's first loan for the wheelchair with this number.
fn swap_for(book: Book, name: Str, number: Int, note: Note = "") {
  book.malee.send(swap_call(seen_by(book, name), book.chairs[number - 1], note))
}

// Each item that the household has, with the loan's date and its last guaranteed day.
fn held_by(book: Book, name: Str) -> List<Text> {
  out = book.malee.send(Server.loans.of_household(book.home(name)))
  out.map(loan => "{loan.thing.label} {loan.lent_on} {loan.guaranteed_until}")
}

fn in_repair(book: Book) -> List<Text> {
  items = book.malee.send(Server.equipment.list()).map(item => item.details)
  items.filter(item => item.condition is :in_repair).map(item => Text(item.label))
}

fn diary_of(book: Book, name: Str) -> List<diary.ShownEntry> {
  book.malee.send(Server.diary.entries(book.home(name)))
}

fn wheelchair(number: Int) -> Thing { Thing { kind: :wheelchair, label: "WC-{number}" } }

// Kham has had WC-1 since January 25, 2026, and the others are on the shelf.
pub fn lent_to_kham(chairs: Size) -> Book {
  book = book_with(chairs)
  book.lend("Kham", 1, on: "2026-01-25")
  book
}

test "the oldest loan is still the oldest, and the broken item is in repair until it's mended" {
  play(() => {
    book = lent_to_kham(3)
    book.lend("Boonmee", 2, on: "2026-06-02")
    swap_for(book, "Kham", 3, "wheel came off")
    expect held_by(book, "Kham") == ["WC-3 2026-01-25 2026-04-25"] and in_repair(book) == ["WC-1"]
    [entry, _] = diary_of(book, "Kham") else panic("there's the loan's entry, and one more")
    expect entry.event == :swapped(wheelchair(1), wheelchair(3))
    expect (entry.day, entry.author, entry.note) == (day("2027-03-01"), "Malee", "wheel came off")

    _ = book.ask("Pim")
    expect book.steps() == ["Pim: WC-3"]
    book.set_condition(1, :usable)
    expect book.steps() == ["Pim: shelf"]
  })
}

test "the loan keeps its date and its guarantee, whatever the period is now" {
  play(() => {
    book = book_with(3)
    book.lend("Kham", 1, on: "2027-02-01")
    _ = book.admin.send(Server.periods.set(:wheelchair, calls.Edit.of(90, 200)))
    swap_for(book, "Kham", 2)
    expect held_by(book, "Kham") == ["WC-2 2027-02-01 2027-05-02"]

    _ = book.admin.send(Server.periods.set(:wheelchair, calls.Edit.of(200, 10)))
    book.admin.send(swap_call(seen_by(book, "Kham"), book.chairs[2]))
    expect held_by(book, "Kham") == ["WC-3 2027-02-01 2027-05-02"]
    expect in_repair(book) == ["WC-1", "WC-2"]
  })
}

test "of two loans from one day it's still the first, and is asked about by its new item" {
  play(() => {
    book = book_with(3)
    book.lend("Kham", 1, on: "2026-06-02")
    book.lend("Boonmee", 2, on: "2026-06-02")
    swap_for(book, "Kham", 3)
    (ruled_out, asked_about) = each((1, 3), (3, 2))
    _ = book.ask("Pim", [ruled_out])
    expect book.steps() == ["Pim: WC-{asked_about}"]
  })
}

// WC-2 is in repair, WC-3 is retired, Boonmee has WC-4, and there's a walker on the shelf.
fn with_nothing_to_swap_for() -> (Book, Text) {
  book = lent_to_kham(4)
  book.set_condition(2, :in_repair)
  book.set_condition(3, :retired)
  book.lend("Boonmee", 4)
  walker = add_item(book.admin, "WK-1", :walker)
  (book, walker)
}

test "even the coordinator only swaps for one of the same kind that's on the shelf" {
  play(() => {
    (book, walker) = with_nothing_to_swap_for()
    (seen, items) = (seen_by(book, "Kham"), book.admin.send(Server.equipment.list()))
    for item_id in book.chairs {
      expect book.admin.send(swap_call(seen, item_id, is_out_of_turn: true)) fails e
        and e.message == "That item is no longer on the shelf."
    }

    expect book.admin.send(swap_call(seen, walker)) fails e and e.message.contains("the same kind")
    expect book.admin.send(swap_call(seen, "unknown")) fails e and e.kind is :not_found
    expect book.admin.send(Server.equipment.list()) == items and diary_of(book, "Kham").size == 1
  })
}

test "a swap by another volunteer is refused, and so is one from a screen that's out of date" {
  play(() => {
    ((book, _), (somchai, _)) = (with_nothing_to_swap_for(), invited("Somchai"))
    (fifth, sixth) = (add_item(book.admin, "WC-5"), add_item(book.admin, "WC-6"))
    seen = seen_by(book, "Kham")
    expect somchai.send(swap_call(seen, fifth)) fails e and e.kind is :forbidden
    book.malee.send(swap_call(seen, fifth))
    for late in [swap_call(seen, sixth), Server.loans.record_return(seen)] {
      expect book.admin.send(late) fails e and e.code == "changed_elsewhere"
    }

    expect held_by(book, "Kham") == ["WC-5 2026-01-25 2026-04-25"]
    expect in_repair(book) == ["WC-1", "WC-2"]
  })
}

test "an item that has come back isn't swapped" {
  play(() => {
    book = lent_to_kham(2)
    book.malee.send(Server.loans.record_return(seen_by(book, "Kham")))
    returned = book.malee.send(Server.loans.returned_today(book.home("Kham")))[0].version
    expect book.admin.send(swap_call(Seen.of(returned), book.chairs[1])) fails e
      and e.message == "That item has already come back."
  })
}

test "a household isn't asked within its guarantee for the new item, until it offers that one" {
  play(() => {
    book = book_with(2)
    book.lend("Kham", 1, on: "2027-02-01")
    book.malee.send(Server.loans.record_offer(seen_by(book, "Kham")))
    swap_for(book, "Kham", 2)
    _ = book.ask("Pim")
    expect book.steps() == ["Pim: waits until 2027-05-02"]
    book.malee.send(Server.loans.record_offer(seen_by(book, "Kham")))
    expect book.steps() == ["Pim: WC-2"]
  })
}

// ## The line

test "a swap doesn't meet the household's request for a second item" {
  play(() => {
    book = lent_to_kham(3)
    _ = book.ask("Kham")
    swap_for(book, "Kham", 2)
    expect held_by(book, "Kham") == ["WC-2 2026-01-25 2026-04-25"]
    expect book.steps() == ["Kham: shelf"]
  })
}

test "only a coordinator who means to swaps for an item that's kept for a request, whoever's it is" {
  play(() => {
    (book, waiting) = (lent_to_kham(2), each("Pim", "Kham"))
    _ = book.ask(waiting)
    (seen, item_id) = (seen_by(book, "Kham"), book.chairs[1])
    for (user, is_intended) in [(book.malee, false), (book.malee, true), (book.admin, false)] {
      expect user.send(swap_call(seen, item_id, is_out_of_turn: is_intended)) fails e
        and e.message.contains("kept for someone who is waiting")
    }

    expect book.steps() == ["{waiting}: shelf"]
    book.admin.send(swap_call(seen, item_id, is_out_of_turn: true))
    expected: Text = if waiting == "Pim" { "Pim: WC-2" } else { "Kham: waits" }
    expect book.steps() == [expected]
  })
}

test "a volunteer swaps for an item that the line can do without" {
  play(() => {
    book = lent_to_kham(3)
    _ = book.ask("Pim", [3])
    expect swap_for(book, "Kham", 2) fails e and e.kind is :forbidden
    swap_for(book, "Kham", 3)
    expect book.steps() == ["Pim: shelf"]
  })
}

// ## What's recorded afterwards

// Pim asked on February 1, and WC-1 was handed over to her. Today it's swapped for WC-2.
fn swapped_for_pim(days_ago: Int = 7, ruled_out: List<Int> = []) -> Book {
  move_clock(24h * -28)
  book = book_with(2)
  _ = book.ask("Pim", ruled_out)
  move_clock(24h * (28 - days_ago))
  book.lend("Pim", 1, on: "2027-02-{29 - days_ago}")
  move_clock(24h * days_ago)
  swap_for(book, "Pim", 2)
  book
}

test "if the new item doesn't suit, the request comes back and rules out just that one" {
  play(() => {
    book = swapped_for_pim(ruled_out: each([], [2]))
    book.malee.send(unsuited_call(seen_by(book, "Pim")))
    expect book.line()[0].days_waited == 28 and book.first_list() == ["WC-2"]
    expect diary_of(book, "Pim")[0].event == :did_not_suit(wheelchair(2))
    expect in_repair(book) == ["WC-1"]
  })
}

test "the 7 days for that still count from the loan's date" {
  play(() => {
    book = swapped_for_pim(days_ago: 8)
    expect book.malee.send(unsuited_call(seen_by(book, "Pim"))) fails e
      and e.message.contains("only an ordinary return")
    give_back(book, "Pim")
    expect diary_of(book, "Pim")[0].event == :returned(wheelchair(2)) and book.line().is_empty()
  })
}

test "canceling puts the new item on the shelf, and leaves the broken one in repair" {
  play(() => {
    book = swapped_for_pim()
    book.admin.send(cancel_call(shown_outcome(book.admin, book.home("Pim"))))
    expect book.steps() == ["Pim: shelf"] and in_repair(book) == ["WC-1"]
    expect diary_of(book, "Pim")[0].event == :loan_canceled(wheelchair(2), day("2027-02-22"))
  })
}

// This is for the last of the household's loans that's out.
fn give_back(book: Book, name: Str) {
  loan = book.malee.send(Server.loans.of_household(book.home(name))).last() else never
  book.malee.send(Server.loans.record_return(Seen.of(loan.version)))
}

fn undoable(book: Book) -> List<loans.ShownLoan> {
  book.malee.send(Server.loans.returned_today(book.home("Kham")))
}

fn undo_the_only_return(book: Book) {
  [returned] = undoable(book) else panic("just one return can be undone")
  book.malee.send(Server.loans.undo_return(Seen.of(returned.version)))
}

test "a continuing need outlasts a swap, which can't be undone as a return can" {
  play(() => {
    book = lent_to_kham(2)
    _ = book.malee.send(Server.loans.record_need(seen_by(book, "Kham")))
    swap_for(book, "Kham", 2)
    expect held_by(book, "Kham") == ["WC-2 2026-01-25 2027-05-30"]
    expect book.admin.send(cancel_call(shown_outcome(book.admin, book.home("Kham")))) fails e
      and e.message.contains("a continuing need was recorded")

    book.set_condition(1, :usable)
    expect undoable(book).is_empty()
    expect book.admin.send(Server.loans.undo_return(seen_by(book, "Kham"))) fails e
      and e.kind is :invalid

    give_back(book, "Kham")
    undo_the_only_return(book)
    expect held_by(book, "Kham") == ["WC-2 2026-01-25 2027-05-30"]
  })
}

test "the new item's return can be undone, though a newer loan had that item before the swap" {
  play(() => {
    book = lent_to_kham(2)
    book.lend("Kham", 2)
    give_back(book, "Kham")
    swap_for(book, "Kham", 2)
    give_back(book, "Kham")
    undo_the_only_return(book)
    expect held_by(book, "Kham") == ["WC-2 2026-01-25 2027-05-30"]
  })
}

test "a return stays final once the item was lent to them again, even if that was swapped since" {
  play(() => {
    book = lent_to_kham(2)
    give_back(book, "Kham")
    returned = undoable(book)[0].version
    book.lend("Kham", 1)
    swap_for(book, "Kham", 2)
    book.set_condition(1, :usable)
    expect undoable(book).is_empty()
    expect book.admin.send(Server.loans.undo_return(Seen.of(returned))) fails e
      and e.message.contains("lent to them again since")
  })
}
