// Answering a visit on the first screen, while someone else changes the loan. Today is March 1,
// 2027.
import calls { Edit, Seen }
import test_tabs { BrowserTab, css }
import server/scenarios { wait }
import ./diary
import ./equipment
import ./helpers {
  Book, book_with, cancel_call, invited, lent_to_kham, seen_loan, shown_outcome, swap_call,
}
import ./households
import ./loans
import ./main { play }

with scenarios, test_tabs

const note = "she brought it"

fn start_answer(book: Book, button: Str) -> BrowserTab {
  tab = book.malee.open_tab("/")
  tab.click(button)
  tab.type("Note (optional)", note)
  tab
}

fn press(tab: BrowserTab, button: Str) {
  tab.click(button)
  wait(2s)
}

fn is_stopped(tab: BrowserTab) -> Bool {
  tab.has_text(css("dialog"), "changed") and tab.value("Note (optional)") == note
}

fn last_entry(book: Book) -> diary.ShownEntry { book.diary("Kham")[0] }

// Kham has had WC-1 since February 1, and has offered it. Pim is waiting.
fn offered_by_kham() -> Book {
  book = book_with(1)
  book.lend("Kham", 1, on: "2027-02-01")
  book.offer("Kham")
  _ = book.ask("Pim")
  book
}

fn take_back_offer(book: Book) {
  book.admin.send(Server.loans.withdraw_offer(seen_loan(book.admin, book.home("Kham"))))
  wait(5s)
}

test "if an offer is taken back during a visit, the return is stopped once, and keeps its note" {
  play(() => {
    book = offered_by_kham()
    tab = start_answer(book, "It came back")
    take_back_offer(book)
    press(tab, "Record the return")
    expect is_stopped(tab) and last_entry(book).event is :offer_withdrawn(_)
    expect not tab.screen().lower_ascii().contains("spare")

    press(tab, "Record the return")
    expect last_entry(book).event is :returned(_) and last_entry(book).note == note
    expect tab.count(css(".visit")) == 0 and tab.count(css("dialog")) == 0
  })
}

test "if an offer is taken back during a visit, a need is refused, since it's still guaranteed" {
  play(() => {
    book = offered_by_kham()
    tab = start_answer(book, "Still needed")
    take_back_offer(book)
    press(tab, "Record the need")
    press(tab, "Record the need")
    expect tab.has_text(css("dialog"), "This loan is still guaranteed")
    expect last_entry(book).event is :offer_withdrawn(_)
  })
}

test "after a swap during a visit, the dialog names the new one and records its return" {
  play(() => {
    book = book_with(2)
    book.lend("Kham", 1, on: "2026-01-25")
    _ = book.ask("Pim", [2])
    tab = start_answer(book, "It came back")
    book.admin.send(swap_call(seen_loan(book.admin, book.home("Kham")), book.chair(2)))
    wait(5s)
    press(tab, "Record the return")
    expect is_stopped(tab) and tab.texts(css("dialog h2")) == ["Wheelchair WC-2 came back"]

    press(tab, "Record the return")
    expect last_entry(book).event is :returned(thing) and thing.label == "WC-2"
    expect book.admin.send(Server.equipment.list())
        .map(it => (it.details.condition, it.whereabouts))
      == [(:in_repair, :set_aside), (:usable, :on_shelf)]
  })
}

test "a visit's dialog follows a loan that comes back, and whose return is then undone" {
  play(() => {
    book = lent_to_kham(1)
    _ = book.ask("Pim")
    tab = start_answer(book, "It came back")
    make(book, :comes_back)
    wait(5s)
    expect tab.has_text(css("dialog"), "no longer out")

    book.admin.send(Server.loans.undo_return(Seen.of(book.undoable("Kham")[0].version)))
    wait(5s)
    expect not tab.has_text(css("dialog"), "no longer out")
    expect tab.has_text(css("dialog"), "Guarantee ended on Apr 25, 2026")
    press(tab, "Record the return")
    expect is_stopped(tab) and last_entry(book).event is :return_undone(_)

    press(tab, "Record the return")
    expect last_entry(book).event is :returned(_) and last_entry(book).note == note
    expect book.steps() == ["Pim: shelf"]
  })
}

// ## Whatever the change is

type Change =
  | offer_is_made_or_taken_back
  | need_is_recorded
  | is_swapped
  | comes_back
  | return_is_undone
  | is_canceled
  | goes_to_another_volunteer

// The coordinator does this to Kham's loan.
fn make(book: Book, change: Change) {
  (admin, kham) = (copy book.admin, book.home("Kham"))
  loan = admin.send(Server.loans.of_household(kham))[0]
  seen = Seen.of(loan.version)
  match change {
    :offer_is_made_or_taken_back if loan.offered_on is none =>
      admin.send(Server.loans.record_offer(seen))
    :offer_is_made_or_taken_back => admin.send(Server.loans.withdraw_offer(seen))
    :need_is_recorded => { _ = admin.send(Server.loans.record_need(seen)) }
    :is_swapped => admin.send(swap_call(seen, book.chair(2)))
    :comes_back => admin.send(Server.loans.record_return(seen))
    :return_is_undone => {
      admin.send(Server.loans.record_return(seen))
      returned = admin.send(Server.loans.returned_today(kham))[0].version
      admin.send(Server.loans.undo_return(Seen.of(returned)))
    }
    :is_canceled => admin.send(cancel_call(shown_outcome(admin, kham)))
    :goes_to_another_volunteer => {
      was = admin.send(Server.households.page(kham)).volunteer_id
      _ = admin.send(Server.households.reassign(kham, Edit.of(was, invited("Somchai").1)))
    }
  }
}

fn entry_count(book: Book) -> Int {
  book.admin.send(Server.diary.entries(book.home("Kham"))).size
}

test "any change during a visit stops its answer once, which is then recorded or explained" {
  set_time_limit(5m)
  play(() => {
    (change, is_spare, is_return) = (Change.all[each(0..7)], each(false, true), each(false, true))
    (book, has_heard) = (book_with(2), each(false, true))
    kham = book.home("Kham")
    book.lend("Kham", 1, on: if is_spare { "2027-02-01" } else { "2026-01-25" })
    if is_spare { make(book, :offer_is_made_or_taken_back) }
    _ = book.ask("Pim", [2])
    tab = start_answer(book, if is_return { "It came back" } else { "Still needed" })
    button = if is_return { "Record the return" } else { "Record the need" }

    // If the page hasn't heard, the change overtakes her first press on its way to the server.
    if not has_heard {
      tab.set_network(:late_request(1500ms))
      tab.click(button)
    }

    make(book, change)
    before = entry_count(book)
    wait(5s)
    if has_heard { press(tab, button) }
    expect entry_count(book) == before and tab.value("Note (optional)") == note
    loan = book.admin.send(Server.loans.of_household(kham)).first()
    if loan is some(out) {
      expect tab.texts(css("dialog h2"))[0].contains(out.thing.label)
      expect tab.count(css(".visit .badge")) == if out.offered_on is none { 0 } else { 1 }
      if out.days_left >= 0 { expect not tab.has_text(css(".visit"), "ended on") }
      if change is not :goes_to_another_volunteer {
        expect tab.texts(css("dialog .guarantee span"))
          == book.admin.open_tab("/households/{kham}").texts(css(".guarantee span"))
      }
    } else {
      expect tab.has_text(css("dialog"), "no longer out") and tab.count(css(".visit .badge")) == 0
    }

    press(tab, button)
    obstacle: Str? = match change {
      :comes_back => "That item has already come back."
      :is_canceled => "It may have been canceled."
      :goes_to_another_volunteer => "only for the household's own volunteer"
      _ if not is_return and loan is some(out) and out.offered_on is none and out.days_left >= 0 =>
        "This loan is still guaranteed"
      else => none
    }

    if obstacle is some(why) {
      expect tab.has_text(css("dialog"), why) and tab.value("Note (optional)") == note
      expect entry_count(book) == before
    } else {
      expect entry_count(book) == before + 1 and last_entry(book).note == note
      expect (last_entry(book).event is :returned(_)) == is_return and tab.count(css("dialog")) == 0
    }
  })
}

// The card moves to the end of the list, which a real browser might close its dialog for.
test "a visit's dialog stays open with its note when another visit takes the first place" {
  play(() => {
    book = book_with(2)
    book.lend("Kham", 1, on: "2027-02-01")
    book.lend("Boonmee", 2, on: "2026-01-25")
    make(book, :offer_is_made_or_taken_back)
    _ = (book.ask("Pim"), book.ask("Noi"))
    tab = book.malee.open_tab("/")
    tab.resize(390, 800)
    tab.click(css(".visit:first-child button", text: "It came back"))
    tab.type("Note (optional)", note)
    take_back_offer(book)
    press(tab, "Record the return")
    expect is_stopped(tab) and tab.count(css("dialog:modal")) == 1
    expect not tab.overflows_horizontally(css("dialog"))
    press(tab, "Record the return")
    expect last_entry(book).note == note and tab.texts(css(".visit h3")) == ["Boonmee"]
  })
}
