// A loan is corrected by recording a return and lending again. However that's done, the household
// keeps the day that it was promised.
import calls { Seen }
import test_tabs { css }
import server/scenarios { wait }
import ./helpers { Book, add_item, book_with, cancel_call, day, lent_to_kham, loan_call }
import ./loans
import ./main { play }

with scenarios

// Kham had WC-1 for 400 days, and was promised it until May 30. It's back on the shelf.
fn returned_after_a_need(chairs: Size = 1) -> Book {
  book = lent_to_kham(chairs)
  expect book.still_needs("Kham") == day("2027-05-30")
  book.give_back("Kham", 1)
  book
}

test "correcting a loan's date keeps the guarantee that a continuing need gave" {
  play(() => {
    book = returned_after_a_need()
    book.lend("Kham", 1, on: "2025-12-26")
    _ = book.ask("Pim")
    expect book.steps() == ["Pim: waits until 2027-05-30"]
    expect book.held_by("Kham") == ["WC-1 2025-12-26 2027-05-30"]
  })
}

test "correcting which wheelchair it was keeps the guarantee that a continuing need gave" {
  play(() => {
    book = returned_after_a_need(chairs: 2)
    lent = book.malee.send(loan_call(book.home("Kham"), book.chair(2), "2026-01-25"))
    expect lent.guaranteed_until == day("2027-05-30")
  })
}

test "a returned loan's guarantee doesn't pass to another household, or to another kind" {
  play(() => {
    book = returned_after_a_need()
    to_pim = loan_call(book.home("Pim"), book.chair(1), "2026-01-01")
    expect book.malee.send(to_pim).guaranteed_until == day("2026-04-01")
    of_a_walker = loan_call(book.home("Kham"), add_item(book.admin, "WK-1", :walker), "2026-01-01")
    expect book.malee.send(of_a_walker).guaranteed_until == day("2026-03-02")
  })
}

test "a volunteer who corrects a loan is shown the earlier guarantee, before and after lending"
    with test_tabs {
  play(() => {
    book = returned_after_a_need()
    tab = book.malee.open_tab("/households/{book.home("Kham")}")
    tab.click("Lend an item")
    tab.type("Lent on", "2025-12-26")
    expect tab.is_visible("They won't be asked for it until after May 30, 2027.")
    tab.click("Record the loan")
    expect tab.texts(css(".diary p"))[0]
      == "Wheelchair WC-1 was lent on Dec 26, 2025, and guaranteed until May 30, 2027."
  })
}

test "a corrected loan's return can be undone or canceled, though its own day has passed" {
  play(() => {
    book = returned_after_a_need()
    book.lend("Kham", 1, on: "2025-12-26")
    book.give_back("Kham", 1)
    [corrected] = book.undoable("Kham") else panic("just one can be undone")
    if each(true, false) {
      book.malee.send(Server.loans.undo_return(Seen.of(corrected.version)))
    } else {
      shown = book.outcome("Kham")
      expect shown.version == corrected.version
      book.admin.send(cancel_call(shown))
    }
  })
}

test "undoing a return can't bring back a loan that has been replaced, or its old offer" {
  play(() => {
    book = book_with(1)
    book.lend("Kham", 1, on: each("2026-01-25", "2027-03-01"))
    book.offer("Kham")
    book.give_back("Kham", 1)
    replaced = book.undoable("Kham")[0].version

    book.lend("Kham", 1)
    book.give_back("Kham", 1)
    expect book.admin.send(Server.loans.undo_return(Seen.of(replaced))) fails e
      and e.kind is :invalid

    book.undo_the_only_return("Kham")
    expect book.loans("Kham").map(it => (it.guaranteed_until, it.offered_on))
      == [(day("2027-05-30"), none)]
  })
}

test "the guarantee stays if the right wheelchair is recorded before the wrong one's return" {
  play(() => {
    book = lent_to_kham(2)
    _ = book.still_needs("Kham")
    book.lend("Kham", 2, on: "2026-01-25")
    book.give_back("Kham", 1)
    _ = (book.ask("Pim"), book.ask("Noi"))
    expect book.steps() == ["Pim: shelf", "Noi: waits until 2027-05-30"]
  })
}

test "the guarantee stays if a correction was the mistake, and the first return is undone" {
  play(() => {
    book = lent_to_kham(2)
    book.give_back("Kham", 1)
    first = book.undoable("Kham")[0].version
    book.lend("Kham", 2, on: "2026-01-25")
    _ = book.still_needs("Kham")
    book.give_back("Kham", 2)
    book.malee.send(Server.loans.undo_return(Seen.of(first)))
    _ = (book.ask("Pim"), book.ask("Noi"))
    expect book.steps() == ["Pim: shelf", "Noi: waits until 2027-05-30"]
  })
}

// ## The line
// A loan that's dated before they asked takes an item that the shelf has for their request, so it's
// out of turn.

// Kham has WC-1 and is first in line for a second, ahead of Pim. Then WC-1 is recorded as returned.
fn returned_while_waiting(chairs: Size = 1) -> Book {
  book = lent_to_kham(chairs)
  _ = (book.ask("Kham"), book.ask("Pim"))
  book.give_back("Kham", 1)
  book
}

test "correcting a loan's date leaves the household's place in line for a second" {
  play(() => {
    book = returned_while_waiting()
    wait(each(1m, 24h))
    _ = book.lend_out_of_turn("Kham", 1, on: each("2025-12-26", "2027-02-28"))
    expect book.steps() == ["Kham: waits", "Pim: waits"]
  })
}

test "correcting a waiting household's wheelchair leaves its place, and takes the coordinator"
    with test_tabs {
  play(() => {
    book = returned_while_waiting(chairs: 2)
    expect book.lend("Kham", 2, on: "2026-01-25") fails e and e.kind is :forbidden
    tab = book.admin.open_tab("/households/{book.home("Kham")}")
    tab.click("Lend an item")
    tab.type("Item", "Wheelchair WC-2")
    tab.type("Lent on", "2026-01-25")
    tab.click("Lend it out of turn")
    tab.click("Record the loan")
    expect tab.is_visible(
      "They're still on the waiting list, since this loan is dated before the day that they asked."
    )
    expect book.steps() == ["Kham: shelf", "Pim: waits"]

    expect not book.malee.send(loan_call(book.home("Kham"), book.chair(1))).is_still_waiting
    expect book.steps() == ["Pim: waits until 2027-05-30"]
  })
}

test "a request is met by any item from the day that they asked, and by none from before" {
  play(() => {
    number = each(1, 2)
    book = returned_while_waiting(chairs: number)
    (on, is_met) = each(("2027-02-28", false), ("2027-03-01", true))
    expect book.lend_out_of_turn("Kham", number, on).is_still_waiting == not is_met
    expect book.steps().any(step => step.starts_with("Kham:")) == not is_met
  })
}

test "an item that they gave back before asking only meets the request from the day of asking" {
  play(() => {
    book = returned_after_a_need()
    wait(24h)
    _ = book.ask("Kham")
    (on, is_met) = each(("2027-03-01", false), ("2027-03-02", true))
    _ = book.lend_out_of_turn("Kham", 1, on)
    expect book.line().is_empty() == is_met
  })
}
