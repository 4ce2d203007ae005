// A request that comes back, with what it ruled out. Today is March 1, 2027.
import server/scenarios { move_clock }
import ./canceling { cancel_call, shown_outcome }
import ./main { play }
import ./suiting { Book, book_with }

with scenarios

// Pim and Noi asked on February 1, and WC-1 was handed over to Pim. The other two are in repair.
fn handed_over(days_ago: Int = 7) -> Book {
  move_clock(24h * -28)
  book = book_with(3)
  _ = (book.ask("Pim", [2], "hip"), book.ask("Noi"))
  for number in [2, 3] { book.set_condition(number, :in_repair) }
  move_clock(24h * (28 - days_ago))
  book.lend("Pim", 1, on: "2027-02-{29 - days_ago}")
  move_clock(24h * days_ago)
  book
}

// `place` counts from Pim's newest loan.
fn cancel(book: Book, place: Int = 0) {
  book.admin.send(cancel_call(shown_outcome(book.admin, book.home("Pim"), place)))
}

fn has_first_request_back(book: Book) -> Bool {
  first = book.line()[0]
  (first.days_waited, first.note) == (28, "hip")
}

test "canceling a loan brings back its request's list, joined with a later request's" {
  play(() => {
    (book, asks_again) = (handed_over(), each(false, true))
    if asks_again { _ = book.ask("Pim", [2, 3]) }
    cancel(book)
    expect book.steps() == ["Pim: shelf", "Noi: waits"] and has_first_request_back(book)
    expected: List<Text> = if asks_again { ["WC-2", "WC-3"] } else { ["WC-2"] }
    expect book.first_list() == expected
  })
}
