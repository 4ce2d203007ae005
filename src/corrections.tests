// A loan is corrected by recording a return and lending again. However that's done, the household
// keeps the day that it was promised.
import calls { Seen }
import test_tabs { css }
import server/scenarios { TestClient }
import ./helpers { add_household, add_item, add_request, cancel_call, day, invited, lend_to, loan_call, seen_loan, shown_outcome, signed_in }
import ./lending { Lent, NewLoan }
import ./loans
import ./main { play }
import ./waiting

with scenarios

data Scene { admin: TestClient, som: Text, chair: Text }

// Som had the wheelchair for 400 days, and was promised it until May 30. It's back on the shelf.
fn returned_after_a_need() -> Scene {
  admin = signed_in("admin")
  (som, chair) = (add_household(admin, "Som"), add_item(admin, "WC-1"))
  lend_to(admin, som, chair, on: "2026-01-25")
  expect admin.send(Server.loans.record_need(seen_loan(admin, som))) == day("2027-05-30")
  admin.send(Server.loans.record_return(seen_loan(admin, som)))
  Scene { admin, som, chair }
}

test "correcting a loan's date keeps the guarantee that a continuing need gave" {
  play(() => {
    Scene { admin, som, chair } = returned_after_a_need()
    lend_to(admin, som, chair, on: "2025-12-26")
    _ = add_request(admin, add_household(admin, "Dam"))
    expect admin.send(Server.waiting.requests())[0].step == :wait(day("2027-05-30"))
    expect admin.send(Server.loans.of_household(som))[0].lent_on == day("2025-12-26")
  })
}

test "so does correcting which wheelchair it was" {
  play(() => {
    Scene { admin, som, .. } = returned_after_a_need()
    expect admin.send(loan_call(som, add_item(admin, "WC-2"), "2026-01-25")).guaranteed_until
      == day("2027-05-30")
  })
}

test "the guarantee doesn't pass to another household, or to another kind" {
  play(() => {
    Scene { admin, som, chair } = returned_after_a_need()
    expect admin.send(loan_call(add_household(admin, "Dam"), chair, "2026-01-01")).guaranteed_until
      == day("2026-04-01")
    expect admin.send(
      loan_call(som, add_item(admin, "WK-1", :walker), "2026-01-01")
    ).guaranteed_until == day("2026-03-02")
  })
}

test "the volunteer is shown the day that's kept, before and after lending" with test_tabs {
  play(() => {
    Scene { admin, som, .. } = returned_after_a_need()
    tab = admin.open_tab("/households/{som}")
    tab.click("Lend an item")
    tab.type("Lent on", "2025-12-26")
    expect tab.is_visible("They won't be asked for it until after May 30, 2027.")
    tab.click("Record the loan")
    expect tab.texts(css(".diary p"))[0]
      == "Wheelchair WC-1 was lent on Dec 26, 2025, and guaranteed until May 30, 2027."
  })
}

test "a corrected loan's return can be undone or canceled, though its own day has passed" {
  play(() => {
    Scene { admin, som, chair } = returned_after_a_need()
    lend_to(admin, som, chair, on: "2025-12-26")
    admin.send(Server.loans.record_return(seen_loan(admin, som)))
    [corrected] = admin.send(Server.loans.returned_today(som)) else panic("just one can be undone")
    if each(true, false) {
      admin.send(Server.loans.undo_return(Seen.of(corrected.version)))
    } else {
      shown = shown_outcome(admin, som)
      expect shown.version == corrected.version
      admin.send(cancel_call(shown))
    }
  })
}

test "undoing a return can't bring back a loan that has been replaced, or its old offer" {
  play(() => {
    admin = signed_in("admin")
    (som, chair) = (add_household(admin, "Som"), add_item(admin, "WC-1"))
    lend_to(admin, som, chair, on: each("2026-01-25", "2027-03-01"))
    admin.send(Server.loans.record_offer(seen_loan(admin, som)))
    admin.send(Server.loans.record_return(seen_loan(admin, som)))
    replaced = admin.send(Server.loans.returned_today(som))[0].version

    lend_to(admin, som, chair)
    admin.send(Server.loans.record_return(seen_loan(admin, som)))
    expect admin.send(Server.loans.undo_return(Seen.of(replaced))) fails e and e.kind is :invalid

    [latest] = admin.send(Server.loans.returned_today(som)) else panic("only one can be undone")
    admin.send(Server.loans.undo_return(Seen.of(latest.version)))
    expect admin.send(Server.loans.of_household(som))
        .map(it => (it.guaranteed_until, it.offered_on))
      == [(day("2027-05-30"), none)]
  })
}

test "the guarantee is kept if the right wheelchair is recorded before the wrong one's return" {
  play(() => {
    admin = signed_in("admin")
    som = add_household(admin, "Som")
    lend_to(admin, som, add_item(admin, "WC-1"), on: "2026-01-25")
    _ = admin.send(Server.loans.record_need(seen_loan(admin, som)))
    lend_to(admin, som, add_item(admin, "WC-2"), on: "2026-01-25")
    admin.send(Server.loans.record_return(seen_loan(admin, som)))
    _ = ["Dam", "Noi"].map(name => add_request(admin, add_household(admin, name)))
    expect admin.send(Server.waiting.requests())[1].step == :wait(day("2027-05-30"))
  })
}

test "and if the correction was the mistake, and the first wheelchair's return is undone" {
  play(() => {
    admin = signed_in("admin")
    som = add_household(admin, "Som")
    lend_to(admin, som, add_item(admin, "WC-1"), on: "2026-01-25")
    admin.send(Server.loans.record_return(seen_loan(admin, som)))
    first = admin.send(Server.loans.returned_today(som))[0].version
    lend_to(admin, som, add_item(admin, "WC-2"), on: "2026-01-25")
    _ = admin.send(Server.loans.record_need(seen_loan(admin, som)))
    admin.send(Server.loans.record_return(seen_loan(admin, som)))
    admin.send(Server.loans.undo_return(Seen.of(first)))
    _ = ["Dam", "Noi"].map(name => add_request(admin, add_household(admin, name)))
    expect admin.send(Server.waiting.requests())[1].step == :wait(day("2027-05-30"))
  })
}

// Som has WC-1 and is first in line for a second, ahead of Dam. Then WC-1 is recorded as returned.
fn returned_while_waiting() -> Scene {
  admin = signed_in("admin")
  (som, chair) = (add_household(admin, "Som"), add_item(admin, "WC-1"))
  lend_to(admin, som, chair, on: "2026-01-25")
  _ = (add_request(admin, som), add_request(admin, add_household(admin, "Dam")))
  admin.send(Server.loans.record_return(seen_loan(admin, som)))
  Scene { admin, som, chair }
}

// A loan that's dated before they asked takes an item that the shelf has for their request.
fn lend_out_of_turn(admin: TestClient, household_id: Str, item_id: Str, on: Str) -> Lent {
  admin.send(Server.lending.lend(NewLoan {
    household_id,
    item_id,
    lent_on: day(on),
    is_out_of_turn: true,
  }))
}

fn names_in_line(admin: TestClient) -> List<Text> {
  admin.send(Server.waiting.requests()).filter_map(request => request.household.own?.contact.name)
}

test "correcting a loan's date leaves the household's place in line for a second" {
  play(() => {
    Scene { admin, som, chair } = returned_while_waiting()
    scenarios.wait(each(1m, 24h))
    _ = lend_out_of_turn(admin, som, chair, each("2025-12-26", "2027-02-28"))
    expect names_in_line(admin) == ["Som", "Dam"]
  })
}

test "so does correcting which wheelchair it has, which takes the coordinator, who is told"
    with test_tabs {
  play(() => {
    (admin, (malee, _)) = (signed_in("admin"), invited("Malee"))
    (kham, first, second) =
      (add_household(malee, "Kham"), add_item(admin, "WC-1"), add_item(admin, "WC-2"))
    lend_to(malee, kham, first, on: "2026-01-25")
    _ = (add_request(malee, kham), add_request(malee, add_household(malee, "Pim")))
    malee.send(Server.loans.record_return(seen_loan(malee, kham)))
    expect lend_to(malee, kham, second, on: "2026-01-25") fails e and e.kind is :forbidden
    tab = admin.open_tab("/households/{kham}")
    tab.click("Lend an item")
    tab.type("Item", "Wheelchair WC-2")
    tab.type("Lent on", "2026-01-25")
    tab.click("Lend it out of turn")
    tab.click("Record the loan")
    expect tab.is_visible(
      "They're still on the waiting list, since this loan is dated before the day that they asked."
    )
    expect names_in_line(admin) == ["Kham", "Pim"]

    expect not malee.send(loan_call(kham, first)).is_still_waiting
    expect names_in_line(admin) == ["Pim"]
  })
}

test "a request is met by any item from the day that they asked, and by none from before" {
  play(() => {
    Scene { admin, som, chair } = returned_while_waiting()
    item_id = if each(true, false) { chair } else { add_item(admin, "WC-2") }
    (on, is_met) = each(("2027-02-28", false), ("2027-03-01", true))
    expect lend_out_of_turn(admin, som, item_id, on).is_still_waiting == not is_met
    expect names_in_line(admin).has("Som") == not is_met
  })
}

test "that goes for an item that they had given back before they asked, too" {
  play(() => {
    Scene { admin, som, chair } = returned_after_a_need()
    scenarios.wait(24h)
    _ = add_request(admin, som)
    (on, is_met) = each(("2027-03-01", false), ("2027-03-02", true))
    _ = lend_out_of_turn(admin, som, chair, on)
    expect names_in_line(admin).is_empty() == is_met
  })
}
