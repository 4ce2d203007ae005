import test_tabs { BrowserTab, css }
import server/backend { fake_user }
import server/private_rows { Private }
import server/scenarios { TestClient, becomes_true, move_clock }
import ./book { Contact, Household, Item, Label, Swap }
import ./equipment { ItemDetails }
import ./helpers { add_household, add_item, add_request, cancel_call, day, invited, lend_to, loan_call, seen_loan, shown_outcome, signed_in, wheelchair }
import ./lending { NewLoan }
import ./loans
import ./main { play }
import ./periods
import ./requests
import ./waiting

with scenarios

fn cancel_loan(admin: TestClient, household_id: Str, place: Int = 0) {
  admin.send(cancel_call(shown_outcome(admin, household_id, place)))
}

fn lend_out_of_turn(
  admin: TestClient,
  household_id: Str,
  item_id: Str,
  on: Str = "2027-03-01",
) -> Date {
  wanted = NewLoan { household_id, item_id, lent_on: day(on), is_out_of_turn: true }
  admin.send(Server.lending.lend(wanted)).guaranteed_until
}

fn give_back(volunteer: TestClient, household_id: Str) {
  volunteer.send(Server.loans.record_return(seen_loan(volunteer, household_id)))
}

fn last_days(admin: TestClient, household_id: Str) -> List<Text> {
  admin.send(Server.loans.of_household(household_id)).map(loan => "{loan.guaranteed_until}")
}

data Scene { admin: TestClient, malee: TestClient, kham: Text, chair: Text }

// Malee looks after Kham, and WC-1 is the only wheelchair.
fn new_book() -> Scene {
  (admin, (malee, _)) = (signed_in("admin"), invited("Malee"))
  Scene { admin, malee, kham: add_household(malee, "Kham"), chair: add_item(admin, "WC-1") }
}

test "an old loan that was saved with today's date is canceled, and can then be asked about" {
  play(() => {
    Scene { admin, malee, kham, chair } = new_book()
    lend_to(malee, kham, chair)
    _ = add_request(malee, add_household(malee, "Pim"))
    expect admin.send(Server.waiting.requests())[0].step == :wait(day("2027-05-30"))

    cancel_loan(admin, kham)
    expect admin.send(Server.waiting.requests())[0].step is :take_from_shelf
    expect lend_out_of_turn(admin, kham, chair, on: "2026-01-25") == day("2026-04-25")
    expect admin.send(Server.waiting.requests())[0].step is :ask(asked)
      and asked.loan.thing.label == "WC-1"
  })
}

// Kham was lent WC-1 while the period was 900 days, and then again once it was back at 90.
fn lent_for_900_days() -> Scene {
  scene = new_book()
  Scene { admin, malee, kham, chair } = scene
  _ = admin.send(Server.periods.set(:wheelchair, calls.Edit.of(90, 900)))
  lend_to(malee, kham, chair)
  _ = admin.send(Server.periods.set(:wheelchair, calls.Edit.of(900, 90)))
  give_back(malee, kham)
  expect malee.send(loan_call(kham, chair)).guaranteed_until == day("2029-08-17")
  scene
}

test "a mistyped period lasts until its own loan is canceled" {
  play(() => {
    Scene { admin, malee, kham, chair } = lent_for_900_days()
    expect shown_outcome(admin, kham).guaranteed_until == day("2029-08-17")
    cancel_loan(admin, kham)
    expect shown_outcome(admin, kham).guaranteed_until is none
    cancel_loan(admin, kham)
    expect malee.send(loan_call(kham, chair)).guaranteed_until == day("2027-05-30")
  })
}

test "it's then gone from the loan that corrected it too, unless a continuing need repeated it" {
  play(() => {
    Scene { admin, malee, kham, .. } = lent_for_900_days()
    is_repeated = each(false, true)
    if is_repeated {
      malee.send(Server.loans.record_offer(seen_loan(malee, kham)))
      expect malee.send(Server.loans.record_need(seen_loan(malee, kham))) == day("2029-08-17")
    }

    cancel_loan(admin, kham, place: 1)
    expect last_days(admin, kham) == [if is_repeated { "2029-08-17" } else { "2027-05-30" }]
  })
}

test "the guarantee falls to the latest own day of the loans that are left, whatever the period is now" {
  play(() => {
    Scene { admin, malee, kham, chair } = new_book()
    lend_to(malee, kham, chair, on: "2027-02-01")
    give_back(malee, kham)
    second = add_item(admin, "WC-2")
    lend_to(malee, kham, second)
    for on in ["2026-01-25", "2026-01-26"] {
      give_back(malee, kham)
      lend_to(malee, kham, second, on)
    }

    expect last_days(admin, kham) == ["2027-05-30"]
    _ = admin.send(Server.periods.set(:wheelchair, calls.Edit.of(90, 10)))
    for (lent_on, left) in [("2027-03-01", "2027-05-02"), ("2027-02-01", "2026-04-26")] {
      choices = admin.send(Server.canceling.choices(kham))
      shown = choices.first_where(choice => choice.lent_on == day(lent_on))?.outcome else never
      expect shown.guaranteed_until == day(left)
      admin.send(cancel_call(shown))
      expect last_days(admin, kham) == [left]
    }
  })
}

test "the guarantee falls to the day of a continuing need, whose loan can't be canceled" {
  play(() => {
    move_clock(24h * -28)
    Scene { admin, malee, kham, chair } = new_book()
    lend_to(malee, kham, chair, on: "2026-01-25")
    expect malee.send(Server.loans.record_need(seen_loan(malee, kham))) == day("2027-05-02")

    move_clock(24h * 28)
    lend_to(malee, kham, add_item(admin, "WC-2"))
    expect last_days(admin, kham) == ["2027-05-30", "2027-05-30"]
    cancel_loan(admin, kham)
    expect last_days(admin, kham) == ["2027-05-02"]

    expect cancel_loan(admin, kham) fails e and e.message.contains("continuing need was recorded")
    give_back(malee, kham)
    expect cancel_loan(admin, kham) fails e and e.message.contains("continuing need was recorded")
  })
}

test "a need on the very day of lending counts too, but only for its own loan" {
  play(() => {
    Scene { admin, malee, kham, chair } = new_book()
    lend_to(malee, kham, chair)
    lend_to(malee, kham, add_item(admin, "WC-2"))
    malee.send(Server.loans.record_offer(seen_loan(malee, kham)))
    _ = malee.send(Server.loans.record_need(seen_loan(malee, kham)))
    expect cancel_loan(admin, kham, place: 1) fails e
      and e.message.contains("continuing need was recorded")
    cancel_loan(admin, kham)
  })
}

// WC-1 was lent on March 1 by an earlier release, and the rest of that day's entries followed.
fn diary_shows_need(later: List<Event>, label_now: Label = "WC-1") -> Bool {
  lent_on = day("2027-03-01")
  own: List<Event> = [:lent(wheelchair("WC-1"), lent_on, day("2027-05-30"))]
  entries = (own + later).map(event => Entry { day: lent_on, author_id: "malee", event, note: "" })
  has_first_day_need(entries, lent_on, wheelchair(label_now))
}

test "for a loan that an earlier release saved, the diary shows such a need" {
  (first, renamed, until) = (wheelchair("WC-1"), wheelchair("Blue"), day("2027-05-30"))
  expect not diary_shows_need([])
    and not diary_shows_need([:offered(first), :offer_withdrawn(first)])
  expect diary_shows_need([:offered(first), :still_needed(first, until), :returned(first)])
  expect diary_shows_need([:still_needed(each(first, renamed), until)], label_now: "Blue")
  expect not diary_shows_need([:still_needed(wheelchair("WC-2"), until)])

  lent_again: Event = :lent(first, day("2027-03-01"), until)
  expect not diary_shows_need([:returned(first), lent_again, :still_needed(first, until)])
}

test "such a need still shows once its item has been relabeled, and then swapped" {
  (lent_on, until) = (day("2027-03-01"), day("2027-05-30"))
  var db = State {}
  db.households.insert("kham", Private("malee", Household { contact: Contact { name: "Kham" } }))
  db.items.insert("broken", Item { kind: :wheelchair, label: "Blue", note: "" })
  db.items.insert("given", Item { kind: :wheelchair, label: "WC-2", note: "" })
  label: Label = each("Blue", "WC-2")
  events: List<Event> = [
    :lent(wheelchair("WC-1"), lent_on, until),
    :still_needed(wheelchair(label), until),
  ]
  for i, event in events {
    entry = Entry { day: lent_on, author_id: "malee", event, note: "" }
    db.diary.insert(("kham", "{i + 2}"), Private("kham", entry))
  }

  loan = Loan {
    household_id: "kham",
    item_id: "given",
    kind: :wheelchair,
    lent_on,
    period_began: lent_on,
    guaranteed_until: until,
    swaps: [Swap { id: "4", broken_id: "broken" }],
  }

  expect was_needed(db, fake_user("malee"), "1", loan) == (label == "Blue")
}

test "a loan that came back can be canceled up to its own last guaranteed day" {
  play(() => {
    Scene { admin, malee, kham, chair } = new_book()
    (on, is_allowed) = each(("2026-12-01", true), ("2026-11-30", false))
    lend_to(malee, kham, chair, on)
    version = seen_loan(malee, kham).value
    give_back(malee, kham)
    lend_to(malee, kham, chair)
    expect admin.send(Server.canceling.choices(kham)).size == if is_allowed { 2 } else { 1 }

    call = cancel_call(Outcome {
      version: Version { ..version, revision: 2 },
      guaranteed_until: day("2027-05-30"),
      place: :not_waiting,
    })

    if is_allowed {
      admin.send(call)
    } else {
      expect admin.send(call) fails e and e.message.contains("its guarantee has ended")
    }

    expect last_days(admin, kham) == ["2027-05-30"]
  })
}

test "only a coordinator cancels, with a reason, and an item in repair stays there" {
  play(() => {
    Scene { admin, malee, kham, chair } = new_book()
    lend_to(malee, kham, chair)
    malee.send(Server.loans.record_return(seen_loan(malee, kham), "", true))
    shown = shown_outcome(admin, kham)
    expect malee.send(Server.canceling.choices(kham)) fails e and e.kind is :forbidden
    expect malee.send(cancel_call(shown)) fails e and e.kind is :forbidden
    expect admin.send(cancel_call(shown, "   ")) fails e and e.field == "reason"
    admin.send(cancel_call(shown))

    broken = admin.send(Server.equipment.list())[0].details
    expect broken.condition is :in_repair
    [canceled, returned, lent] =
      malee.send(Server.diary.entries(kham)) else panic("there are three")
    expect lent.event is :lent(_, _, _) and returned.event is :returned(_)
    expect canceled.event
        == :loan_canceled(Thing { kind: :wheelchair, label: "WC-1" }, day("2027-03-01"))
      and (canceled.author, canceled.note) == ("Coordinator", "wrong house")

    mended = ItemDetails { ..broken, condition: :usable }
    _ = admin.send(Server.equipment.update(chair, calls.Edit.of(broken, mended)))
    expect malee.send(Server.loans.returned_today(kham)).is_empty()
    expect malee.send(Server.loans.undo_return(Seen.of(shown.version))) fails e
      and e.kind is :not_found
    expect admin.send(cancel_call(shown)) fails e and e.kind is :not_found
  })
}

test "nothing more is recorded on a canceled loan, and the loan that it replaced can go on" {
  play(() => {
    Scene { admin, malee, kham, chair } = new_book()
    lend_to(malee, kham, chair, on: "2026-01-25")
    give_back(malee, kham)
    lend_to(malee, kham, chair)
    seen = seen_loan(malee, kham)
    cancel_loan(admin, kham)
    for call in [Server.loans.record_offer(seen), Server.loans.record_return(seen)] {
      expect malee.send(call) fails e and e.message.contains("may have been canceled")
    }

    expect malee.send(Server.loans.record_need(seen)) fails e and e.kind is :not_found
    first = malee.send(Server.loans.returned_today(kham))[0].version
    malee.send(Server.loans.undo_return(Seen.of(first)))
    expect last_days(admin, kham) == ["2026-04-25"]
  })
}

test "an item that came back and was lent to someone else stays with them" {
  play(() => {
    Scene { admin, malee, kham, chair } = new_book()
    lend_to(malee, kham, chair)
    give_back(malee, kham)
    pim = add_household(malee, "Pim")
    lend_to(malee, pim, chair)
    cancel_loan(admin, kham)
    expect last_days(admin, pim) == ["2027-05-30"]
  })
}

test "a loan isn't canceled if it or the outcome has changed since the coordinator saw it" {
  play(() => {
    Scene { admin, malee, kham, chair } = new_book()
    lend_to(malee, kham, chair)
    shown = shown_outcome(admin, kham)
    if each(true, false) {
      give_back(malee, kham)
    } else {
      lend_to(malee, kham, add_item(admin, "WC-2"))
    }

    expect admin.send(cancel_call(shown)) fails e and e.code == "changed_elsewhere"
  })
}

// ## The line

data Mistake { admin: TestClient, malee: TestClient, pim: Text }

// Pim, Noi and Dao asked for a wheelchair on February 1, and WC-1 was handed over to Pim on
// March 1.
fn handed_to_pim() -> Mistake {
  move_clock(24h * -28)
  (admin, (malee, _)) = (signed_in("admin"), invited("Malee"))
  [pim, noi, dao] = ["Pim", "Noi", "Dao"].map(name => add_household(malee, name)) else never
  _ = malee.send(Server.requests.add(pim, :wheelchair, "hip"))
  _ = (add_request(malee, noi), add_request(malee, dao))
  move_clock(24h * 28)
  lend_to(malee, pim, add_item(admin, "WC-1"))
  Mistake { admin, malee, pim }
}

// Each request's household, the days that it has waited, and its note.
fn the_line(admin: TestClient) -> List<Text> {
  admin.send(Server.waiting.requests()).map(request => {
    Text(
      "{request.household.own?.contact.name else ""} {request.days_waited} {request.note}".trim()
    )
  })
}

fn shelf_is_for_the_first(admin: TestClient) -> Bool {
  admin.send(Server.waiting.requests()).count(request => request.step is :take_from_shelf) == 1
}

test "a request comes back with its place, date and note, even if they've asked again" {
  play(() => {
    Mistake { admin, malee, pim } = handed_to_pim()
    if each(false, true) {
      give_back(malee, pim)
      _ = malee.send(Server.requests.add(pim, :wheelchair, "again"))
    }

    expect shown_outcome(admin, pim).place == :regained(day("2027-02-01"))
    cancel_loan(admin, pim)
    expect the_line(admin) == ["Pim 28 hip", "Noi 28", "Dao 28"] and shelf_is_for_the_first(admin)
  })
}

test "it comes back behind those who asked before it, and ahead of those who asked after" {
  play(() => {
    Mistake { admin, malee, pim } = handed_to_pim()
    noi = admin.send(Server.waiting.requests())[0].household.own?.id else never
    _ = lend_out_of_turn(admin, noi, add_item(admin, "WC-2"))
    _ = add_request(malee, add_household(malee, "Kham"))
    for household_id in each([pim, noi], [noi, pim]) { cancel_loan(admin, household_id) }
    expect the_line(admin) == ["Pim 28 hip", "Noi 28", "Dao 28", "Kham 0"]
  })
}

test "it doesn't come back if they've been lent another since" {
  play(() => {
    Mistake { admin, pim, .. } = handed_to_pim()
    _ = lend_out_of_turn(admin, pim, add_item(admin, "WC-2"))
    expect shown_outcome(admin, pim, place: 1).place is :not_waiting
    cancel_loan(admin, pim, place: 1)
    expect the_line(admin) == ["Noi 28", "Dao 28"] and shelf_is_for_the_first(admin)
    expect last_days(admin, pim) == ["2027-05-30"]
  })
}

test "but it does if that loan was canceled, is of another kind, or is dated before they asked" {
  play(() => {
    Mistake { admin, pim, .. } = handed_to_pim()
    (kind, on, is_canceled): (book.Kind, Str, Bool) = each(
      (:wheelchair, "2027-03-01", true),
      (:walker, "2027-03-01", false),
      (:wheelchair, "2027-01-31", false),
    )

    _ = lend_out_of_turn(admin, pim, add_item(admin, "Second", kind), on)
    if is_canceled { cancel_loan(admin, pim) }
    cancel_loan(admin, pim, place: if is_canceled { 0 } else { 1 })
    expect the_line(admin) == ["Pim 28 hip", "Noi 28", "Dao 28"]
  })
}

test "it doesn't come back if they've since withdrawn from that line, and a newer place is kept" {
  play(() => {
    Mistake { admin, malee, pim } = handed_to_pim()
    before = shown_outcome(admin, pim)
    malee.send(Server.requests.withdraw(add_request(malee, pim)))
    expect admin.send(cancel_call(before)) fails e and e.code == "changed_elsewhere"

    _ = add_request(malee, pim)
    expect shown_outcome(admin, pim).place is :kept
    cancel_loan(admin, pim)
    expect the_line(admin) == ["Noi 28", "Dao 28", "Pim 0"]
  })
}

test "withdrawing from another line, or before the loan, doesn't keep it from coming back" {
  play(() => {
    Scene { admin, malee, kham, chair } = new_book()
    malee.send(Server.requests.withdraw(add_request(malee, kham)))
    _ = add_request(malee, kham)
    lend_to(malee, kham, chair)
    malee.send(Server.requests.withdraw(add_request(malee, kham, :bed)))
    cancel_loan(admin, kham)
    expect the_line(admin) == ["Kham 0"]
  })
}

// ## The page

fn open_mistakes(admin: TestClient, household_id: Str) -> BrowserTab {
  tab = admin.open_tab("/households/{household_id}")
  tab.click("Was a loan recorded by mistake?")
  tab
}

fn confirm(tab: BrowserTab, reason: Str = "wrong house") {
  tab.type("Why was it a mistake?", reason)
  tab.click("Cancel the loan")
}

test "canceling a loan that was corrected takes its guarantee away, as the coordinator is shown"
    with test_tabs {
  play(() => {
    Scene { admin, malee, kham, chair } = new_book()
    lend_to(malee, kham, chair)
    give_back(malee, kham)
    lend_to(malee, kham, chair, on: "2025-08-14")
    _ = add_request(malee, add_household(malee, "Pim"))
    expect admin.send(Server.waiting.requests())[0].step == :wait(day("2027-05-30"))
    need = Server.loans.record_need(seen_loan(malee, kham))
    expect malee.send(need) fails e and e.message.contains("still guaranteed")

    tab = open_mistakes(admin, kham)
    expect tab.is_visible("Guaranteed until May 30, 2027")
    tab.click(css(".mistakes li:last-child button"))
    expect tab.texts(css(".outcome p"))[0]
      == "Their guarantee for a wheelchair will have ended on Nov 12, 2025."
    confirm(tab)
    expect tab.is_visible("Guarantee ended on Nov 12, 2025")
    expect tab.texts(css(".mistakes small"))
      == ["Lent on Aug 14, 2025, guaranteed until Nov 12, 2025, and still out."]
    expect admin.send(Server.waiting.requests())[0].step is :ask(asked)
      and asked.loan.thing.label == "WC-1"
    expect malee.send(need) == day("2027-05-30")
  })
}

test "the coordinator is shown the guarantee that each canceling leaves" with test_tabs {
  play(() => {
    Scene { admin, kham, .. } = lent_for_900_days()
    tab = open_mistakes(admin, kham)
    expect tab.texts(css(".mistakes small")) == [
      "Lent on Mar 1, 2027, guaranteed until Aug 17, 2029, and still out.",
      "Lent on Mar 1, 2027, guaranteed until Aug 17, 2029, and back on Mar 1, 2027.",
    ]

    tab.click(css(".mistakes li:first-child button"))
    expect tab.texts(css(".outcome p")) == [
      "Their guarantee for a wheelchair will run until Aug 17, 2029.",
      "They don't go back in line.",
    ]
    confirm(tab)
    expect tab.is_visible("The loan has been canceled.")

    tab.click("Cancel this loan")
    expect tab.texts(css(".outcome p"))[0] == "They'll have no guarantee left for a wheelchair."
    confirm(tab, "The period was mistyped.")
    expect tab.count(css(".mistakes")) == 0 and tab.is_visible("They have nothing on loan.")
    expect tab.texts(css(".diary p"))[..2] == [
      "The loan of Wheelchair WC-1 on Mar 1, 2027 was canceled as a mistake.",
      "The period was mistyped.",
    ]
  })
}

test "and that the household goes back in line, which a blank reason doesn't do" with test_tabs {
  play(() => {
    Mistake { admin, malee, pim } = handed_to_pim()
    expect malee.open_tab("/households/{pim}").count(css(".mistakes")) == 0

    tab = open_mistakes(admin, pim)
    tab.click("Cancel this loan")
    expect tab.texts(css(".outcome p"))[1]
      == "They go back in line, in the place that they had from asking on Feb 1, 2027."
    confirm(tab, "  ")
    expect tab.is_visible("Say why it was a mistake.") and the_line(admin).size == 2
    confirm(tab)
    expect tab.texts(css(".request p"))
      == ["Has waited 28 days", "hip", "There's one on the shelf for them."]
    expect tab.texts(css(".position")) == ["1"]
  })
}

test "an outcome that changes while the dialog is open stops the first press" with test_tabs {
  play(() => {
    Scene { admin, malee, kham, chair } = new_book()
    lend_to(malee, kham, chair, on: "2026-01-25")
    lend_to(malee, kham, add_item(admin, "WC-2"))
    tab = open_mistakes(admin, kham)
    tab.click(css(".mistakes li:first-child button"))
    expect tab.texts(css(".outcome p"))[0]
      == "Their guarantee for a wheelchair will have ended on Apr 25, 2026."

    _ = add_request(malee, kham)
    expect becomes_true(15s, () => tab.is_visible("They stay where they are in line."))
    confirm(tab)
    expect last_days(admin, kham).size == 2
    confirm(tab)
    expect last_days(admin, kham) == ["2026-04-25"]
  })
}

test "a loan with a continuing need says why it can't be canceled" with test_tabs {
  play(() => {
    Scene { admin, malee, kham, chair } = new_book()
    lend_to(malee, kham, chair, on: "2026-01-25")
    _ = malee.send(Server.loans.record_need(seen_loan(malee, kham)))
    tab = open_mistakes(admin, kham)
    expect tab.is_visible("This can't be canceled, since a continuing need was recorded on it.")
    expect not tab.is_visible("Cancel this loan")
  })
}
