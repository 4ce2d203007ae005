// A request that comes back, with what it ruled out. Today is March 1, 2027.
import calls { Seen }
import test_tabs { css }
import server/scenarios { move_clock, wait }
import ./helpers { Book, book_with, day, invited, list_call, unsuited_call }
import ./lending
import ./loans { Version }
import ./main { play }
import ./requests

with scenarios

// Pim and Noi asked on February 1, and WC-1 was handed over to Pim. The other two are in repair.
fn handed_over(days_ago: Int = 7) -> Book {
  move_clock(24h * -28)
  book = book_with(3)
  _ = (book.ask("Pim", [2], "hip"), book.ask("Noi"))
  for number in [2, 3] { book.set_condition(number, :in_repair) }
  move_clock(24h * (28 - days_ago))
  book.lend("Pim", 1, on: "2027-02-{29 - days_ago}")
  move_clock(24h * days_ago)
  book
}

fn has_first_request_back(book: Book) -> Bool {
  first = book.line()[0]
  (first.days_waited, first.note) == (28, "hip")
}

test "canceling a loan brings back its request's list, joined with a later request's" {
  play(() => {
    (book, asks_again) = (handed_over(), each(false, true))
    if asks_again { _ = book.ask("Pim", [2, 3]) }
    book.cancel("Pim")
    expect book.steps() == ["Pim: shelf", "Noi: waits"] and has_first_request_back(book)
    expected: List<Text> = if asks_again { ["WC-2", "WC-3"] } else { ["WC-2"] }
    expect book.first_list() == expected
  })
}

// ## It didn't suit after all

// This is for the first of Pim's loans that's out.
fn return_as_unsuited(book: Book) { book.malee.send(unsuited_call(book.seen("Pim"))) }

test "an item that didn't suit is ruled out by the request that comes back, with no undoing" {
  play(() => {
    book = handed_over()
    version = book.seen("Pim").value
    return_as_unsuited(book)
    expect book.steps() == ["Pim: waits", "Noi: shelf"] and has_first_request_back(book)
    expect book.first_list() == ["WC-1", "WC-2"]
    expect book.malee.send(Server.lending.choices(book.home("Pim")))[0].guaranteed_until
      == day("2027-05-23")

    expect book.undoable("Pim").is_empty()
    expect book.admin.send(Server.loans.undo_return(Seen.of(Version {
      ..version,
      revision: 2,
    }))) fails e and e.message.contains("didn't suit, which can't be undone")
  })
}

test "if an item didn't suit a household that asked again, it has the first place and both lists" {
  play(() => {
    book = handed_over()
    _ = book.ask("Pim", [3], "again")
    return_as_unsuited(book)
    expect book.steps() == ["Pim: nothing suits", "Noi: shelf"] and has_first_request_back(book)
    expect book.first_list() == ["WC-1", "WC-2", "WC-3"]
  })
}

type Obstacle = eight_days | withdrew | lent_another | met_no_request

test "only an ordinary return is possible after 7 days, or if no request would come back" {
  play(() => {
    obstacle: Obstacle = each(:eight_days, :withdrew, :lent_another, :met_no_request)
    var book = handed_over(days_ago: if obstacle is :eight_days { 8 } else { 7 })
    book.add_chair()
    match obstacle {
      :eight_days => {}
      :withdrew => book.malee.send(Server.requests.withdraw(book.ask("Pim")))
      :lent_another => { _ = book.lend_out_of_turn("Pim", 4) }
      :met_no_request => { _ = book.lend_out_of_turn("Dao", 4) }
    }

    seen = book.seen(if obstacle is :met_no_request { "Dao" } else { "Pim" })
    expect not book.malee.send(Server.loans.can_return_as_unsuited(seen.value.id))
    expect book.admin.send(unsuited_call(seen)) fails e
      and e.message.contains("only an ordinary return")
    book.malee.send(Server.loans.record_return(seen))
    expect book.steps() == ["Noi: shelf"]
  })
}

test "another volunteer can't say or ask whether an item didn't suit, and it may need repair too" {
  play(() => {
    (book, (somchai, _)) = (handed_over(), invited("Somchai"))
    seen = book.seen("Pim")
    expect somchai.send(Server.loans.can_return_as_unsuited(seen.value.id)) fails e
      and e.kind is :forbidden
    expect somchai.send(unsuited_call(seen)) fails e and e.kind is :forbidden
    book.admin.send(unsuited_call(seen, needs_repair: true))
    expect book.steps() == ["Pim: waits", "Noi: waits"]
  })
}

test "a request comes back each time that an item doesn't suit" {
  play(() => {
    book = handed_over()
    return_as_unsuited(book)
    book.set_condition(3, :usable)
    book.lend("Pim", 3)
    return_as_unsuited(book)
    expect has_first_request_back(book) and book.first_list() == ["WC-1", "WC-2", "WC-3"]
  })
}

test "canceling a loan that didn't suit leaves the request as it now is" {
  play(() => {
    book = handed_over()
    return_as_unsuited(book)
    _ = book.malee.send(list_call(book.line()[0].id, book.ids([2, 1]), book.ids([1])))
    expect book.outcome("Pim").place is :unchanged
    book.cancel("Pim")
    expect has_first_request_back(book) and book.first_list() == ["WC-1"]
  })
}

// ## The page

const unsuited_box = "It didn't suit, and they still need one"

test "the page says first that a return as not suiting can't be undone, and the diary tells of it"
    with test_tabs {
  play(() => {
    book = handed_over()
    tab = book.malee.open_tab("/households/{book.home("Pim")}")
    tab.click("It came back")
    tab.click(unsuited_box)
    expect tab.texts(css("dialog .alert")) == [
      "They go back to their place in line, with this item ruled out. This return can't be undone.",
    ]
    tab.type("Note (optional)", "The door is too narrow.")
    tab.click("Record the return")

    expect tab.is_visible("The return is in the book, and they're back in their place in line.")
    expect tab.texts(css(".position")) == ["1"] and not tab.is_visible("That was a mistake")
    expect tab.texts(css(".request p"))
      == ["Has waited 28 days", "hip", "Ruled out: WC-1, WC-2", "There's nobody to ask just now."]
    expect tab.texts(css(".diary p"))[..2] == [
      "Wheelchair WC-1 came back because it didn't suit. It was ruled out, and they went back to their place in line.",
      "The door is too narrow.",
    ]
  })
}

test "the page doesn't offer a return as not suiting after 7 days" with test_tabs {
  play(() => {
    book = handed_over(days_ago: 8)
    tab = book.malee.open_tab("/households/{book.home("Pim")}")
    tab.click("It came back")
    expect tab.is_visible("Record the return") and not tab.is_visible(unsuited_box)
  })
}

test "if not suiting stops being possible once it's ticked, nothing is saved until it's unticked"
    with test_tabs {
  play(() => {
    book = handed_over()
    tab = book.malee.open_tab("/households/{book.home("Pim")}")
    tab.click("It came back")
    tab.click(unsuited_box)
    book.admin.send(Server.requests.withdraw(book.ask("Pim")))
    wait(20s)
    tab.click("Record the return")
    expect tab.has_text(css("dialog"), "only an ordinary return can be recorded")
    tab.click(unsuited_box)
    tab.click("Record the return")
    expect tab.is_visible("That was a mistake")
  })
}
