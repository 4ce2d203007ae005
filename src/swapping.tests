// Swapping a broken wheelchair. Today is March 1, 2027.
import test_tabs { BrowserTab, css }
import server/scenarios { TestClient, becomes_true, move_clock }
import ./book { Thing }
import ./equipment { ItemDetails }
import ./helpers {
  Book, add_item, book_with, day, invited, lent_to_kham, swap_call, unsuited_call, wheelchair,
}
import ./loans
import ./main { play }

with scenarios

// Malee swaps the item on the household's first loan for the wheelchair with this number.
fn swap_for(book: Book, name: Str, number: Int, note: Note = "") {
  book.malee.send(swap_call(book.seen(name), book.chair(number), note))
}

fn in_repair(book: Book) -> List<Text> {
  items = book.malee.send(Server.equipment.list()).map(item => item.details)
  items.filter(item => item.condition is :in_repair).map(item => Text(item.label))
}

test "after a swap the oldest loan is still the oldest, and the broken item is in repair" {
  play(() => {
    book = lent_to_kham(3)
    book.lend("Boonmee", 2, on: "2026-06-02")
    swap_for(book, "Kham", 3, "wheel came off")
    expect book.held_by("Kham") == ["WC-3 2026-01-25 2026-04-25"] and in_repair(book) == ["WC-1"]
    [entry, _] = book.diary("Kham") else panic("there's the loan's entry, and one more")
    expect entry.event == :swapped(wheelchair("WC-1"), wheelchair("WC-3"))
    expect (entry.day, entry.author, entry.note) == (day("2027-03-01"), "Malee", "wheel came off")

    _ = book.ask("Pim")
    expect book.steps() == ["Pim: WC-3"]
    book.set_condition(1, :usable)
    expect book.steps() == ["Pim: shelf"]
  })
}

test "a swapped loan keeps its date and its guarantee, whatever the period is now" {
  play(() => {
    book = book_with(3)
    book.lend("Kham", 1, on: "2027-02-01")
    book.set_period(200)
    swap_for(book, "Kham", 2)
    expect book.held_by("Kham") == ["WC-2 2027-02-01 2027-05-02"]

    book.set_period(10)
    book.admin.send(swap_call(book.seen("Kham"), book.chair(3)))
    expect book.held_by("Kham") == ["WC-3 2027-02-01 2027-05-02"]
    expect in_repair(book) == ["WC-1", "WC-2"]
  })
}

test "a swapped loan is still the first of two from one day, and is asked about by its new item" {
  play(() => {
    book = book_with(3)
    book.lend("Kham", 1, on: "2026-06-02")
    book.lend("Boonmee", 2, on: "2026-06-02")
    swap_for(book, "Kham", 3)
    (ruled_out, asked_about) = each((1, 3), (3, 2))
    _ = book.ask("Pim", [ruled_out])
    expect book.steps() == ["Pim: WC-{asked_about}"]
  })
}

// WC-2 is in repair, WC-3 is retired, Boonmee has WC-4, and there's a walker on the shelf.
fn with_nothing_to_swap_for() -> (Book, Text) {
  book = lent_to_kham(4)
  book.set_condition(2, :in_repair)
  book.set_condition(3, :retired)
  book.lend("Boonmee", 4)
  walker = add_item(book.admin, "WK-1", :walker)
  (book, walker)
}

test "even the coordinator only swaps for one of the same kind that's on the shelf" {
  play(() => {
    (book, walker) = with_nothing_to_swap_for()
    (seen, items) = (book.seen("Kham"), book.admin.send(Server.equipment.list()))
    for item_id in book.chairs {
      expect book.admin.send(swap_call(seen, item_id, is_out_of_turn: true)) fails e
        and e.message == "That item is no longer on the shelf."
    }

    expect book.admin.send(swap_call(seen, walker)) fails e and e.message.contains("the same kind")
    expect book.admin.send(swap_call(seen, "unknown")) fails e and e.kind is :not_found
    expect book.admin.send(Server.equipment.list()) == items and book.diary("Kham").size == 1
  })
}

test "a swap by another volunteer is refused, and so is one from a screen that's out of date" {
  play(() => {
    ((book, _), (somchai, _)) = (with_nothing_to_swap_for(), invited("Somchai"))
    (fifth, sixth) = (add_item(book.admin, "WC-5"), add_item(book.admin, "WC-6"))
    seen = book.seen("Kham")
    expect somchai.send(Server.swapping.choices(seen.value.id)) fails e and e.kind is :forbidden
    expect somchai.send(swap_call(seen, fifth)) fails e and e.kind is :forbidden
    book.malee.send(swap_call(seen, fifth))
    for late in [swap_call(seen, sixth), Server.loans.record_return(seen)] {
      expect book.admin.send(late) fails e and e.code == "changed_elsewhere"
    }

    expect book.held_by("Kham") == ["WC-5 2026-01-25 2026-04-25"]
    expect in_repair(book) == ["WC-1", "WC-2"]
  })
}

test "an item that has come back isn't swapped" {
  play(() => {
    book = lent_to_kham(2)
    book.give_back("Kham", 1)
    returned = book.undoable("Kham")[0].version
    expect book.admin.send(swap_call(Seen.of(returned), book.chair(2))) fails e
      and e.message == "That item has already come back."
  })
}

test "after a swap, a household isn't asked within its guarantee until it offers the new item" {
  play(() => {
    book = book_with(2)
    book.lend("Kham", 1, on: "2027-02-01")
    book.offer("Kham")
    swap_for(book, "Kham", 2)
    _ = book.ask("Pim")
    expect book.steps() == ["Pim: waits until 2027-05-02"]
    book.offer("Kham")
    expect book.steps() == ["Pim: WC-2"]
  })
}

// ## The line

test "a swap doesn't meet the household's request for a second item" {
  play(() => {
    book = lent_to_kham(3)
    _ = book.ask("Kham")
    swap_for(book, "Kham", 2)
    expect book.held_by("Kham") == ["WC-2 2026-01-25 2026-04-25"]
    expect book.steps() == ["Kham: shelf"]
  })
}

test "only a coordinator who means to swaps for an item that's kept for a request, whoever's it is" {
  play(() => {
    (book, waiting) = (lent_to_kham(2), each("Pim", "Kham"))
    _ = book.ask(waiting)
    (seen, item_id) = (book.seen("Kham"), book.chair(2))
    for (user, is_intended) in [(book.malee, false), (book.malee, true), (book.admin, false)] {
      expect user.send(swap_call(seen, item_id, is_out_of_turn: is_intended)) fails e
        and e.message.contains("kept for someone who is waiting")
    }

    expect book.steps() == ["{waiting}: shelf"]
    book.admin.send(swap_call(seen, item_id, is_out_of_turn: true))
    expected: Text = if waiting == "Pim" { "Pim: WC-2" } else { "Kham: waits" }
    expect book.steps() == [expected]
  })
}

test "a volunteer swaps for an item that the line can do without" {
  play(() => {
    book = lent_to_kham(3)
    _ = book.ask("Pim", [3])
    expect swap_for(book, "Kham", 2) fails e and e.kind is :forbidden
    swap_for(book, "Kham", 3)
    expect book.steps() == ["Pim: shelf"]
  })
}

// ## What's recorded afterwards

// Pim asked on February 1, and WC-1 was handed over to her. Today it's swapped for WC-2.
fn swapped_for_pim(days_ago: Int = 7, ruled_out: List<Int> = []) -> Book {
  move_clock(24h * -28)
  book = book_with(2)
  _ = book.ask("Pim", ruled_out)
  move_clock(24h * (28 - days_ago))
  book.lend("Pim", 1, on: "2027-02-{29 - days_ago}")
  move_clock(24h * days_ago)
  swap_for(book, "Pim", 2)
  book
}

test "if a swap's new item doesn't suit, the request comes back and rules out just that one" {
  play(() => {
    book = swapped_for_pim(ruled_out: each([], [2]))
    book.malee.send(unsuited_call(book.seen("Pim")))
    expect book.line()[0].days_waited == 28 and book.first_list() == ["WC-2"]
    expect book.diary("Pim")[0].event == :did_not_suit(wheelchair("WC-2"))
    expect in_repair(book) == ["WC-1"]
  })
}

test "after a swap, the 7 days for not suiting still count from the loan's date" {
  play(() => {
    book = swapped_for_pim(days_ago: 8)
    expect book.malee.send(unsuited_call(book.seen("Pim"))) fails e
      and e.message.contains("only an ordinary return")
    book.give_back("Pim", 2)
    expect book.diary("Pim")[0].event == :returned(wheelchair("WC-2")) and book.line().is_empty()
  })
}

test "canceling a swapped loan puts the new item on the shelf, and not the broken one" {
  play(() => {
    book = swapped_for_pim()
    book.cancel("Pim")
    expect book.steps() == ["Pim: shelf"] and in_repair(book) == ["WC-1"]
    expect book.diary("Pim")[0].event == :loan_canceled(wheelchair("WC-2"), day("2027-02-22"))
  })
}

test "a continuing need outlasts a swap, which can't be undone as a return can" {
  play(() => {
    book = lent_to_kham(2)
    _ = book.still_needs("Kham")
    swap_for(book, "Kham", 2)
    expect book.held_by("Kham") == ["WC-2 2026-01-25 2027-05-30"]
    expect book.cancel("Kham") fails e and e.message.contains("a continuing need was recorded")

    book.set_condition(1, :usable)
    expect book.undoable("Kham").is_empty()
    expect book.admin.send(Server.loans.undo_return(book.seen("Kham"))) fails e
      and e.kind is :invalid

    book.give_back("Kham", 2)
    book.undo_the_only_return("Kham")
    expect book.held_by("Kham") == ["WC-2 2026-01-25 2027-05-30"]
  })
}

test "a swapped loan's return can be undone, though a newer loan had that item before the swap" {
  play(() => {
    book = lent_to_kham(2)
    book.lend("Kham", 2)
    book.give_back("Kham", 2)
    swap_for(book, "Kham", 2)
    book.give_back("Kham", 2)
    book.undo_the_only_return("Kham")
    expect book.held_by("Kham") == ["WC-2 2026-01-25 2027-05-30"]
  })
}

test "a return stays final once the item was lent to them again, even if that was swapped since" {
  play(() => {
    book = lent_to_kham(2)
    book.give_back("Kham", 1)
    returned = book.undoable("Kham")[0].version
    book.lend("Kham", 1)
    swap_for(book, "Kham", 2)
    book.set_condition(1, :usable)
    expect book.undoable("Kham").is_empty()
    expect book.admin.send(Server.loans.undo_return(Seen.of(returned))) fails e
      and e.message.contains("lent to them again since")
  })
}

// ## The page

fn open_swap(book: Book, user: TestClient) -> BrowserTab {
  tab = user.open_tab("/households/{book.home("Kham")}")
  tab.click("Swap it")
  tab
}

const for_good = "A swap can't be undone."

test "a volunteer chooses a swap by label and note, after a warning that it's for good"
    with test_tabs {
  play(() => {
    book = lent_to_kham(2)
    _ = add_item(book.admin, "WK-1", :walker)
    wide = ItemDetails { label: "WC-10", note: "Wide seat" }
    _ = book.admin.send(Server.equipment.add(:wheelchair, wide))
    tab = open_swap(book, book.malee)
    expect tab.texts(css("option")) == ["Wheelchair WC-2", "Wheelchair WC-10 · Wide seat"]
    expect tab.texts(css("dialog p"))
      == ["Wheelchair WC-1 goes to repair. The loan keeps its date and its guarantee.", for_good]
    tab.type("Swap it for", "Wheelchair WC-10 · Wide seat")
    tab.type("Note (optional)", "wheel came off")
    tab.click("Record the swap")

    expect tab.is_visible("The swap is in the book.") and tab.count(css("dialog")) == 0
    expect tab.texts(css(".loan h3")) == ["Wheelchair WC-10"]
    expect tab.texts(css(".guarantee span"))
      == ["Guarantee ended on Apr 25, 2026", "Lent on Jan 25, 2026"]
    expect tab.texts(css(".diary p"))[..2]
      == ["Wheelchair WC-1 went to repair, and was swapped for Wheelchair WC-10.", "wheel came off"]

    book.set_condition(1, :usable)
    tab.reload()
    expect tab.is_visible("Swap it") and not tab.is_visible("That was a mistake")
  })
}

test "the swap's dialog says when there's nothing on the shelf" with test_tabs {
  play(() => {
    (book, _) = with_nothing_to_swap_for()
    tab = open_swap(book, book.admin)
    expect tab.texts(css("dialog p")) == ["There's nothing on the shelf to swap it for."]
    expect not tab.is_visible("Record the swap")
  })
}

test "a swap can be made in Thai" with test_tabs {
  play(() => {
    book = lent_to_kham(2)
    tab = book.malee.open_tab("/households/{book.home("Kham")}")
    tab.click("ไทย")
    tab.click("เปลี่ยนชิ้นใหม่")
    expect tab.texts(css("dialog .alert")) == ["เมื่อเปลี่ยนแล้วจะยกเลิกไม่ได้"]
    tab.click("บันทึกการเปลี่ยน")
    expect tab.texts(css(".diary p"))[0] == "ส่งรถเข็น WC-1 ไปซ่อม และเปลี่ยนให้เป็นรถเข็น WC-2"
    tab.click("เปลี่ยนชิ้นใหม่")
    expect tab.texts(css("dialog footer button")) == ["ปิด"]
  })
}

test "the swap's dialog says first that a spare mark will go, and a visit doesn't offer a swap"
    with test_tabs {
  play(() => {
    book = lent_to_kham(2)
    book.offer("Kham")
    tab = open_swap(book, book.malee)
    expect tab.is_visible("The new one won't be marked as spare, unless they offer it too.")

    _ = book.ask("Pim", [2])
    expect book.malee.open_tab("/").texts(css(".visit button")) == ["It came back", "Still needed"]
  })
}

test "the swap's dialog says which item is kept for the line, which only a coordinator can take"
    with test_tabs {
  play(() => {
    book = lent_to_kham(3)
    _ = book.ask("Pim", [3])
    tab = open_swap(book, book.malee)
    expect tab.texts(css("option")) == ["Wheelchair WC-3", "Wheelchair WC-2"]
    expect tab.texts(css("dialog .alert")) == [for_good]
    tab.type("Swap it for", "Wheelchair WC-2")
    expect tab.texts(css("dialog .alert")) == ["This is kept for someone who is waiting.", for_good]
    expect not tab.is_visible("Lend it out of turn")
    tab.click("Record the swap")
    expect tab.has_text(css("dialog"), "Only the coordinator can lend out of turn.")

    office = open_swap(book, book.admin)
    office.type("Swap it for", "Wheelchair WC-2")
    office.click("Lend it out of turn")
    office.click("Record the swap")
    expect office.texts(css(".loan h3")) == ["Wheelchair WC-2"]
  })
}

test "the swap's dialog warns of an item that a met or a waiting request ruled out" with test_tabs {
  play(() => {
    (book, is_waiting) = (book_with(3), each(false, true))
    if is_waiting { book.lend("Kham", 1) }
    _ = book.ask("Kham", [2])
    if not is_waiting { book.lend("Kham", 1) }
    tab = open_swap(book, book.malee)
    warning = "They ruled this one out when they asked, so it may not suit them."
    expect tab.texts(css("option")) == ["Wheelchair WC-3", "Wheelchair WC-2"]
    expect not tab.is_visible(warning)
    tab.type("Swap it for", "Wheelchair WC-2")
    expect tab.is_visible(warning)
    tab.click("Record the swap")
    expect tab.texts(css(".loan h3")) == ["Wheelchair WC-2"]
  })
}

test "a swap is stopped if someone else has made one while the dialog was open" with test_tabs {
  play(() => {
    book = lent_to_kham(3)
    tab = open_swap(book, book.admin)
    swap_for(book, "Kham", 3)
    if each(false, true) {
      expect becomes_true(15s, () => tab.is_visible("Swap Wheelchair WC-3"))
    }

    tab.click("Record the swap")
    expect book.held_by("Kham") == ["WC-3 2026-01-25 2026-04-25"] and in_repair(book) == ["WC-1"]
  })
}

test "if the item that's chosen for a swap leaves the shelf, no other takes its place unseen"
    with test_tabs {
  play(() => {
    book = lent_to_kham(3)
    tab = open_swap(book, book.malee)
    book.lend("Noi", 2)
    expect becomes_true(15s, () => tab.texts(css("option")) == ["Wheelchair WC-3"])
    tab.click("Record the swap")
    expect book.held_by("Kham") == ["WC-1 2026-01-25 2026-04-25"]
    tab.type("Swap it for", "Wheelchair WC-3")
    tab.click("Record the swap")
    expect tab.texts(css(".loan h3")) == ["Wheelchair WC-3"]
  })
}
