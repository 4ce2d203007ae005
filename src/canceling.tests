// Canceling a loan that was a mistake. Today is March 1, 2027.
import test_tabs { BrowserTab, css }
import server/backend { fake_user }
import server/private_rows { Private }
import server/scenarios { TestClient, becomes_true, move_clock }
import ./book { Contact, Household, Item, Kind, Label, Swap }
import ./equipment { ItemDetails }
import ./helpers {
  Book, add_item, add_request, book_with, cancel_call, day, lent_to_kham, loan_call, wheelchair,
}
import ./loans
import ./main { play }
import ./requests

with scenarios

fn last_days(book: Book, name: Str) -> List<Text> {
  book.loans(name).map(loan => "{loan.guaranteed_until}")
}

test "an old loan that was saved with today's date is canceled, and can then be asked about" {
  play(() => {
    book = book_with(1)
    book.lend("Kham", 1)
    _ = book.ask("Pim")
    expect book.steps() == ["Pim: waits until 2027-05-30"]

    book.cancel("Kham")
    expect book.steps() == ["Pim: shelf"]
    expect book.lend_out_of_turn("Kham", 1, on: "2026-01-25").guaranteed_until == day("2026-04-25")
    expect book.steps() == ["Pim: WC-1"]
  })
}

// Kham was lent WC-1 while the period was 900 days, and then again once it was back at 90.
fn lent_for_900_days() -> Book {
  book = book_with(1)
  book.set_period(900)
  book.lend("Kham", 1)
  book.set_period(90)
  book.give_back("Kham", 1)
  expect book.malee.send(loan_call(book.home("Kham"), book.chair(1))).guaranteed_until
    == day("2029-08-17")
  book
}

test "a mistyped period lasts until its own loan is canceled" {
  play(() => {
    book = lent_for_900_days()
    expect book.outcome("Kham").guaranteed_until == day("2029-08-17")
    book.cancel("Kham")
    expect book.outcome("Kham").guaranteed_until is none
    book.cancel("Kham")
    expect book.malee.send(loan_call(book.home("Kham"), book.chair(1))).guaranteed_until
      == day("2027-05-30")
  })
}

test "a canceled loan's day leaves the loan that corrected it, unless a need repeated it" {
  play(() => {
    book = lent_for_900_days()
    is_repeated = each(false, true)
    if is_repeated {
      book.offer("Kham")
      expect book.still_needs("Kham") == day("2029-08-17")
    }

    book.cancel("Kham", place: 1)
    expect last_days(book, "Kham") == [if is_repeated { "2029-08-17" } else { "2027-05-30" }]
  })
}

test "the guarantee falls to the latest own day of the loans that are left, whatever the period is now" {
  play(() => {
    book = book_with(2)
    book.lend("Kham", 1, on: "2027-02-01")
    book.give_back("Kham", 1)
    book.lend("Kham", 2)
    for on in ["2026-01-25", "2026-01-26"] {
      book.give_back("Kham", 2)
      book.lend("Kham", 2, on)
    }

    expect last_days(book, "Kham") == ["2027-05-30"]
    book.set_period(10)
    for (lent_on, left) in [("2027-03-01", "2027-05-02"), ("2027-02-01", "2026-04-26")] {
      choices = book.admin.send(Server.canceling.choices(book.home("Kham")))
      shown = choices.first_where(choice => choice.lent_on == day(lent_on))?.outcome else never
      expect shown.guaranteed_until == day(left)
      book.admin.send(cancel_call(shown))
      expect last_days(book, "Kham") == [left]
    }
  })
}

test "the guarantee falls to the day of a continuing need, whose loan can't be canceled" {
  play(() => {
    move_clock(24h * -28)
    book = book_with(2)
    book.lend("Kham", 1, on: "2026-01-25")
    expect book.still_needs("Kham") == day("2027-05-02")

    move_clock(24h * 28)
    book.lend("Kham", 2)
    expect last_days(book, "Kham") == ["2027-05-30", "2027-05-30"]
    book.cancel("Kham")
    expect last_days(book, "Kham") == ["2027-05-02"]

    expect book.cancel("Kham") fails e and e.message.contains("continuing need was recorded")
    book.give_back("Kham", 1)
    expect book.cancel("Kham") fails e and e.message.contains("continuing need was recorded")
  })
}

test "a need on the very day of lending keeps its own loan from being canceled, and no other" {
  play(() => {
    book = book_with(2)
    book.lend("Kham", 1)
    book.lend("Kham", 2)
    book.offer("Kham")
    _ = book.still_needs("Kham")
    expect book.cancel("Kham", place: 1) fails e
      and e.message.contains("continuing need was recorded")
    book.cancel("Kham")
  })
}

// WC-1 was lent on March 1 by an earlier release, and the rest of that day's entries followed.
fn diary_shows_need(later: List<Event>, label_now: Label = "WC-1") -> Bool {
  lent_on = day("2027-03-01")
  own: List<Event> = [:lent(wheelchair("WC-1"), lent_on, day("2027-05-30"))]
  entries = (own + later).map(event => Entry { day: lent_on, author_id: "malee", event, note: "" })
  has_first_day_need(entries, lent_on, wheelchair(label_now))
}

test "for a loan that an earlier release saved, the diary shows a need on the day of lending" {
  (first, renamed, until) = (wheelchair("WC-1"), wheelchair("Blue"), day("2027-05-30"))
  expect not diary_shows_need([])
    and not diary_shows_need([:offered(first), :offer_withdrawn(first)])
  expect diary_shows_need([:offered(first), :still_needed(first, until), :returned(first)])
  expect diary_shows_need([:still_needed(each(first, renamed), until)], label_now: "Blue")
  expect not diary_shows_need([:still_needed(wheelchair("WC-2"), until)])

  lent_again: Event = :lent(first, day("2027-03-01"), until)
  expect not diary_shows_need([:returned(first), lent_again, :still_needed(first, until)])
}

test "a need on the day of lending still shows once its item has been relabeled, and then swapped" {
  (lent_on, until) = (day("2027-03-01"), day("2027-05-30"))
  var db = State {}
  db.households.insert("kham", Private("malee", Household { contact: Contact { name: "Kham" } }))
  db.items.insert("broken", Item { kind: :wheelchair, label: "Blue", note: "" })
  db.items.insert("given", Item { kind: :wheelchair, label: "WC-2", note: "" })
  label: Label = each("Blue", "WC-2")
  events: List<Event> = [
    :lent(wheelchair("WC-1"), lent_on, until),
    :still_needed(wheelchair(label), until),
  ]
  for i, event in events {
    entry = Entry { day: lent_on, author_id: "malee", event, note: "" }
    db.diary.insert(("kham", "{i + 2}"), Private("kham", entry))
  }

  loan = Loan {
    household_id: "kham",
    item_id: "given",
    kind: :wheelchair,
    lent_on,
    period_began: lent_on,
    own_day: until,
    swaps: [Swap { id: "4", broken_id: "broken" }],
  }

  expect was_needed(db, fake_user("malee"), "1", loan) == (label == "Blue")
}

test "a loan that came back can be canceled up to its own last guaranteed day" {
  play(() => {
    book = book_with(1)
    (on, is_allowed) = each(("2026-12-01", true), ("2026-11-30", false))
    book.lend("Kham", 1, on)
    version = book.seen("Kham").value
    book.give_back("Kham", 1)
    book.lend("Kham", 1)
    expect book.admin.send(Server.canceling.choices(book.home("Kham"))).size
      == if is_allowed { 2 } else { 1 }

    call = cancel_call(Outcome {
      version: Version { ..version, revision: 2 },
      guaranteed_until: day("2027-05-30"),
      place: :not_waiting,
    })

    if is_allowed {
      book.admin.send(call)
    } else {
      expect book.admin.send(call) fails e and e.message.contains("its guarantee has ended")
    }

    expect last_days(book, "Kham") == ["2027-05-30"]
  })
}

test "only a coordinator cancels, with a reason, and an item in repair stays there" {
  play(() => {
    book = book_with(1)
    book.lend("Kham", 1)
    book.malee.send(Server.loans.record_return(book.seen("Kham"), "", true))
    shown = book.outcome("Kham")
    expect book.malee.send(Server.canceling.choices(book.home("Kham"))) fails e
      and e.kind is :forbidden
    expect book.malee.send(cancel_call(shown)) fails e and e.kind is :forbidden
    expect book.admin.send(cancel_call(shown, "   ")) fails e and e.field == "reason"
    book.admin.send(cancel_call(shown))

    expect book.admin.send(Server.equipment.list())[0].details.condition is :in_repair
    [canceled, returned, lent] = book.diary("Kham") else panic("there are three")
    expect lent.event is :lent(_, _, _) and returned.event is :returned(_)
    expect canceled.event == :loan_canceled(wheelchair("WC-1"), day("2027-03-01"))
      and (canceled.author, canceled.note) == ("Coordinator", "wrong house")

    book.set_condition(1, :usable)
    expect book.undoable("Kham").is_empty()
    expect book.malee.send(Server.loans.undo_return(Seen.of(shown.version))) fails e
      and e.kind is :not_found
    expect book.admin.send(cancel_call(shown)) fails e and e.kind is :not_found
  })
}

test "nothing more is recorded on a canceled loan, and the loan that it replaced can go on" {
  play(() => {
    book = book_with(1)
    book.lend("Kham", 1, on: "2026-01-25")
    book.give_back("Kham", 1)
    book.lend("Kham", 1)
    seen = book.seen("Kham")
    book.cancel("Kham")
    for call in [Server.loans.record_offer(seen), Server.loans.record_return(seen)] {
      expect book.malee.send(call) fails e and e.message.contains("may have been canceled")
    }

    expect book.malee.send(Server.loans.record_need(seen)) fails e and e.kind is :not_found
    book.undo_the_only_return("Kham")
    expect last_days(book, "Kham") == ["2026-04-25"]
  })
}

test "canceling a returned loan leaves its item with whoever has been lent it since" {
  play(() => {
    book = book_with(1)
    book.lend("Kham", 1)
    book.give_back("Kham", 1)
    book.lend("Pim", 1)
    book.cancel("Kham")
    expect last_days(book, "Pim") == ["2027-05-30"]
  })
}

test "a loan isn't canceled if it or the outcome has changed since the coordinator saw it" {
  play(() => {
    book = book_with(2)
    book.lend("Kham", 1)
    shown = book.outcome("Kham")
    if each(true, false) { book.give_back("Kham", 1) } else { book.lend("Kham", 2) }

    expect book.admin.send(cancel_call(shown)) fails e and e.code == "changed_elsewhere"
  })
}

// ## The line

// Pim, Noi and Dao asked for a wheelchair on February 1, and WC-1 was handed over to Pim on
// March 1.
fn handed_to_pim() -> Book {
  move_clock(24h * -28)
  book = book_with(1)
  _ = (book.ask("Pim", note: "hip"), book.ask("Noi"), book.ask("Dao"))
  move_clock(24h * 28)
  book.lend("Pim", 1)
  book
}

test "canceling brings a request back with its place, date and note, even if they've asked again" {
  play(() => {
    book = handed_to_pim()
    if each(false, true) {
      book.give_back("Pim", 1)
      _ = book.ask("Pim", note: "again")
    }

    expect book.outcome("Pim").place == :regained(day("2027-02-01"))
    book.cancel("Pim")
    expect book.steps(in_full: true)
      == ["Pim: shelf, 28 days, hip", "Noi: waits, 28 days", "Dao: waits, 28 days"]
  })
}

test "canceling puts a request back behind those who asked before it, and ahead of the rest" {
  play(() => {
    var book = handed_to_pim()
    book.add_chair()
    _ = book.lend_out_of_turn("Noi", 2)
    _ = book.ask("Kham")
    for name in each(["Pim", "Noi"], ["Noi", "Pim"]) { book.cancel(name) }
    expect book.steps(in_full: true) == [
      "Pim: shelf, 28 days, hip",
      "Noi: shelf, 28 days",
      "Dao: waits, 28 days",
      "Kham: waits, 0 days",
    ]
  })
}

test "canceling doesn't bring a request back if they've been lent another since" {
  play(() => {
    var book = handed_to_pim()
    book.add_chair()
    _ = book.lend_out_of_turn("Pim", 2)
    expect book.outcome("Pim", place: 1).place is :not_waiting
    book.cancel("Pim", place: 1)
    expect book.steps(in_full: true)
      == ["Noi: shelf, 28 days", "Dao: waits until 2027-05-30, 28 days"]
    expect last_days(book, "Pim") == ["2027-05-30"]
  })
}

test "canceling brings a request back past a loan that's canceled, of another kind or earlier" {
  play(() => {
    book = handed_to_pim()
    (kind, on, is_canceled): (Kind, Str, Bool) = each(
      (:wheelchair, "2027-03-01", true),
      (:walker, "2027-03-01", false),
      (:wheelchair, "2027-01-31", false),
    )

    second = add_item(book.admin, "Second", kind)
    _ = book.admin.send(loan_call(book.home("Pim"), second, on, is_out_of_turn: true))
    if is_canceled { book.cancel("Pim") }
    book.cancel("Pim", place: if is_canceled { 0 } else { 1 })
    for_noi = if is_canceled { "shelf" } else { "waits" }
    expect book.steps(in_full: true)
      == ["Pim: shelf, 28 days, hip", "Noi: {for_noi}, 28 days", "Dao: waits, 28 days"]
  })
}

test "canceling doesn't bring a request back after a withdrawal, and leaves a newer place alone" {
  play(() => {
    book = handed_to_pim()
    before = book.outcome("Pim")
    book.malee.send(Server.requests.withdraw(book.ask("Pim")))
    expect book.admin.send(cancel_call(before)) fails e and e.code == "changed_elsewhere"

    _ = book.ask("Pim")
    expect book.outcome("Pim").place is :unchanged
    book.cancel("Pim")
    expect book.steps(in_full: true)
      == ["Noi: shelf, 28 days", "Dao: waits, 28 days", "Pim: waits, 0 days"]
  })
}

test "canceling brings a request back after a withdrawal from another line, or before the loan" {
  play(() => {
    book = book_with(1)
    book.malee.send(Server.requests.withdraw(book.ask("Kham")))
    _ = book.ask("Kham")
    book.lend("Kham", 1)
    book.malee.send(Server.requests.withdraw(add_request(book.malee, book.home("Kham"), :bed)))
    book.cancel("Kham")
    expect book.steps(in_full: true) == ["Kham: shelf, 0 days"]
  })
}

// ## The page

fn open_mistakes(book: Book, name: Str) -> BrowserTab {
  tab = book.admin.open_tab("/households/{book.home(name)}")
  tab.click("Was a loan recorded by mistake?")
  tab
}

fn confirm(tab: BrowserTab, reason: Str = "wrong house") {
  tab.type("Why was it a mistake?", reason)
  tab.click("Cancel the loan")
}

test "canceling a loan that was corrected takes its guarantee away, as the coordinator is shown"
    with test_tabs {
  play(() => {
    book = book_with(1)
    book.lend("Kham", 1)
    book.give_back("Kham", 1)
    book.lend("Kham", 1, on: "2025-08-14")
    _ = book.ask("Pim")
    expect book.steps() == ["Pim: waits until 2027-05-30"]
    need = Server.loans.record_need(book.seen("Kham"))
    expect book.malee.send(need) fails e and e.message.contains("still guaranteed")

    tab = open_mistakes(book, "Kham")
    expect tab.is_visible("Guaranteed until May 30, 2027")
    tab.click(css(".mistakes li:last-child button"))
    expect tab.texts(css(".outcome p"))[0]
      == "Their guarantee for a wheelchair will have ended on Nov 12, 2025."
    confirm(tab)
    expect tab.is_visible("Guarantee ended on Nov 12, 2025")
    expect tab.texts(css(".mistakes small"))
      == ["Lent on Aug 14, 2025, guaranteed until Nov 12, 2025, and still out."]
    expect book.steps() == ["Pim: WC-1"]
    expect book.malee.send(need) == day("2027-05-30")
  })
}

test "the line and the cards go by the household's guarantee, and the cancel list by each loan's"
    with test_tabs {
  play(() => {
    book = lent_to_kham(2)
    book.lend("Kham", 2)
    _ = (book.ask("Pim"), book.ask("Noi"), book.ask("Dao"))
    expect book.steps()
      == ["Pim: waits until 2027-05-30", "Noi: waits until 2027-05-30", "Dao: waits"]
    expect book.malee.open_tab("/waiting").texts(css(".step"))[2]
      == "There's nobody to ask just now."

    tab = open_mistakes(book, "Kham")
    expect tab.count(css(".guarantee span", text: "Guaranteed until May 30, 2027")) == 2
    expect tab.texts(css(".mistakes li > div")) == [
      "Wheelchair WC-2 Lent on Mar 1, 2027, guaranteed until May 30, 2027, and still out.",
      "Wheelchair WC-1 Lent on Jan 25, 2026, guaranteed until Apr 25, 2026, and still out.",
    ]

    tab.click(css(".mistakes li:first-child button"))
    confirm(tab)
    expect book.steps() == ["Pim: shelf", "Noi: WC-1", "Dao: waits"]
  })
}

test "a correction that came back loses a canceled loan's day, everywhere but in the diary"
    with test_tabs {
  play(() => {
    book = book_with(1)
    for on in ["2027-03-01", "2025-08-14"] {
      book.lend("Kham", 1, on)
      book.give_back("Kham", 1)
    }

    tab = open_mistakes(book, "Kham")
    expect tab.texts(css(".mistakes small")) == [
      "Lent on Aug 14, 2025, guaranteed until May 30, 2027, and back on Mar 1, 2027.",
      "Lent on Mar 1, 2027, guaranteed until May 30, 2027, and back on Mar 1, 2027.",
    ]

    expect tab.count(css(".undo")) == 1
    tab.click(css(".mistakes li:last-child button"))
    confirm(tab)
    expect tab.count(css(".mistakes")) == 0

    tab.click("That was a mistake")
    expect tab.texts(css(".guarantee span"))
      == ["Guarantee ended on Nov 12, 2025", "Lent on Aug 14, 2025"]
    expect tab.is_visible(
      "Wheelchair WC-1 was lent on Aug 14, 2025, and guaranteed until May 30, 2027."
    )
  })
}

test "the coordinator is shown the guarantee that each canceling leaves" with test_tabs {
  play(() => {
    book = lent_for_900_days()
    tab = open_mistakes(book, "Kham")
    expect tab.texts(css(".mistakes small")) == [
      "Lent on Mar 1, 2027, guaranteed until Aug 17, 2029, and still out.",
      "Lent on Mar 1, 2027, guaranteed until Aug 17, 2029, and back on Mar 1, 2027.",
    ]

    tab.click(css(".mistakes li:first-child button"))
    expect tab.texts(css(".outcome p")) == [
      "Their guarantee for a wheelchair will run until Aug 17, 2029.",
      "They don't go back in line.",
    ]
    confirm(tab)
    expect tab.is_visible("The loan has been canceled.")

    tab.click("Cancel this loan")
    expect tab.texts(css(".outcome p"))[0] == "They'll have no guarantee left for a wheelchair."
    confirm(tab, "The period was mistyped.")
    expect tab.count(css(".mistakes")) == 0 and tab.is_visible("They have nothing on loan.")
    expect tab.texts(css(".diary p"))[..2] == [
      "The loan of Wheelchair WC-1 on Mar 1, 2027 was canceled as a mistake.",
      "The period was mistyped.",
    ]
  })
}

test "the coordinator is shown that canceling puts them back in line, and has to give a reason"
    with test_tabs {
  play(() => {
    book = handed_to_pim()
    expect book.malee.open_tab("/households/{book.home("Pim")}").count(css(".mistakes")) == 0

    tab = open_mistakes(book, "Pim")
    tab.click("Cancel this loan")
    expect tab.texts(css(".outcome p"))[1]
      == "They go back in line, in the place that they had from asking on Feb 1, 2027."
    confirm(tab, "  ")
    expect tab.is_visible("Say why it was a mistake.") and book.line().size == 2
    confirm(tab)
    expect tab.texts(css(".request p"))
      == ["Has waited 28 days", "hip", "There's one on the shelf for them."]
    expect tab.texts(css(".position")) == ["1"]
  })
}

test "if canceling's outcome changes while its dialog is open, the first press is stopped"
    with test_tabs {
  play(() => {
    book = book_with(2)
    book.lend("Kham", 1, on: "2026-01-25")
    book.lend("Kham", 2)
    tab = open_mistakes(book, "Kham")
    tab.click(css(".mistakes li:first-child button"))
    expect tab.texts(css(".outcome p"))[0]
      == "Their guarantee for a wheelchair will have ended on Apr 25, 2026."

    _ = book.ask("Kham")
    expect becomes_true(15s, () => tab.is_visible("They stay where they are in line."))
    confirm(tab)
    expect last_days(book, "Kham").size == 2
    confirm(tab)
    expect last_days(book, "Kham") == ["2026-04-25"]
  })
}

test "a loan with a continuing need says why it can't be canceled" with test_tabs {
  play(() => {
    book = book_with(1)
    book.lend("Kham", 1, on: "2026-01-25")
    _ = book.still_needs("Kham")
    tab = open_mistakes(book, "Kham")
    expect tab.is_visible("This can't be canceled, since a continuing need was recorded on it.")
    expect not tab.is_visible("Cancel this loan")
  })
}
