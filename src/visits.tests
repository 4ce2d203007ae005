// Answering a visit on the first screen, while someone else changes the loan. Today is March 1,
// 2027.
import test_tabs { BrowserTab, css }
import server/scenarios { wait }
import ./diary
import ./equipment
import ./loans { seen_loan }
import ./main { play }
import ./suiting { Book, book_with }
import ./swapping { swap_call }

with scenarios, test_tabs

const note = "she brought it"

fn start_answer(book: Book, button: Str) -> BrowserTab {
  tab = book.malee.open_tab("/")
  tab.click(button)
  tab.type("Note (optional)", note)
  tab
}

fn press(tab: BrowserTab, button: Str) {
  tab.click(button)
  wait(2s)
}

fn is_stopped(tab: BrowserTab) -> Bool {
  tab.has_text(css("dialog"), "changed") and tab.value("Note (optional)") == note
}

fn last_entry(book: Book) -> diary.ShownEntry {
  book.malee.send(Server.diary.entries(book.home("Kham")))[0]
}

// Kham has had WC-1 since February 1, and has offered it. Pim is waiting.
fn offered_by_kham() -> Book {
  book = book_with(1)
  book.lend("Kham", 1, on: "2027-02-01")
  book.malee.send(Server.loans.record_offer(seen_loan(book.malee, book.home("Kham"))))
  _ = book.ask("Pim")
  book
}

fn take_back_offer(book: Book) {
  book.admin.send(Server.loans.withdraw_offer(seen_loan(book.admin, book.home("Kham"))))
  wait(5s)
}

test "if the offer is taken back, a return is stopped once, and then recorded with its note" {
  play(() => {
    book = offered_by_kham()
    tab = start_answer(book, "It came back")
    take_back_offer(book)
    press(tab, "Record the return")
    expect is_stopped(tab) and last_entry(book).event is :offer_withdrawn(_)
    expect not tab.screen().lower_ascii().contains("spare")

    press(tab, "Record the return")
    expect last_entry(book).event is :returned(_) and last_entry(book).note == note
    expect tab.count(css(".visit")) == 0 and tab.count(css("dialog")) == 0
  })
}

test "a continuing need is then refused, since the loan is still guaranteed" {
  play(() => {
    book = offered_by_kham()
    tab = start_answer(book, "Still needed")
    take_back_offer(book)
    press(tab, "Record the need")
    press(tab, "Record the need")
    expect tab.has_text(css("dialog"), "This loan is still guaranteed")
    expect last_entry(book).event is :offer_withdrawn(_)
  })
}

test "if the item is swapped, the dialog names the new one, and its return is recorded" {
  play(() => {
    book = book_with(2)
    book.lend("Kham", 1, on: "2026-01-25")
    _ = book.ask("Pim", [2])
    tab = start_answer(book, "It came back")
    book.admin.send(swap_call(seen_loan(book.admin, book.home("Kham")), book.chairs[1]))
    wait(5s)
    press(tab, "Record the return")
    expect is_stopped(tab) and tab.texts(css("dialog h2")) == ["Wheelchair WC-2 came back"]

    press(tab, "Record the return")
    expect last_entry(book).event is :returned(thing) and thing.label == "WC-2"
    expect book.admin.send(Server.equipment.list())
        .map(it => (it.details.condition, it.whereabouts))
      == [(:in_repair, :set_aside), (:usable, :on_shelf)]
  })
}
