// A household has one guaranteed period for each kind, however many it has borrowed.
import calls
import test_tabs { css }
import server/scenarios { TestClient }
import ./book { Kind }
import ./helpers { add_household, add_item, add_request, day, lend_to, seen_loan, signed_in }
import ./loans
import ./main { play }
import ./periods
import ./waiting

with scenarios

// Som has had WC-1 for over a year, and Dam is waiting for a wheelchair.
fn with_a_second_item(kind: Kind, lent_on: Str) -> (TestClient, Text) {
  admin = signed_in("admin")
  som = add_household(admin, "Som")
  lend_to(admin, som, add_item(admin, "WC-1"), on: "2026-01-25")
  lend_to(admin, som, add_item(admin, "Second", kind), on: lent_on)
  _ = add_request(admin, add_household(admin, "Dam"))
  (admin, som)
}

test "a household that has just been lent a second wheelchair isn't asked for its first"
    with test_tabs {
  play(() => {
    (admin, som) = with_a_second_item(:wheelchair, "2027-03-01")
    expect admin.send(Server.waiting.requests())[0].step == :wait(day("2027-05-30"))
    tab = admin.open_tab("/households/{som}")
    expect tab.texts(css(".guarantee span"))[..3]
      == ["Guaranteed until May 30, 2027", "90 days left", "Lent on Jan 25, 2026"]
    expect not tab.is_visible("Still needed")
  })
}

test "after a continuing need, the household isn't asked for its other wheelchair" {
  play(() => {
    (admin, som) = with_a_second_item(:wheelchair, "2026-02-01")
    _ = admin.send(Server.loans.record_need(seen_loan(admin, som)))
    expect admin.send(Server.waiting.requests())[0].step == :wait(day("2027-05-30"))
  })
}

test "a household that was asked about both can answer for both" {
  play(() => {
    (admin, som) = with_a_second_item(:wheelchair, "2026-02-01")
    for loan in admin.send(Server.loans.of_household(som)) {
      expect admin.send(Server.loans.record_need(calls.Seen.of(loan.version))) == day("2027-05-30")
    }
  })
}

test "a continuing need tells the household the later day that its other wheelchair gave it" {
  play(() => {
    (admin, som) = with_a_second_item(:wheelchair, "2027-03-01")
    _ = admin.send(Server.periods.set(:wheelchair, calls.Edit.of(90, 7)))
    admin.send(Server.loans.record_offer(seen_loan(admin, som)))
    expect admin.send(Server.loans.record_need(seen_loan(admin, som))) == day("2027-05-30")
  })
}

test "a household is still asked for the one that it offered, and for another kind" {
  play(() => {
    kind: Kind = each(:wheelchair, :bed)
    (admin, som) = with_a_second_item(kind, "2027-03-01")
    if kind is :wheelchair { admin.send(Server.loans.record_offer(seen_loan(admin, som))) }
    expect admin.send(Server.waiting.requests())[0].step is :ask(asked)
      and asked.loan.thing.label == "WC-1"
  })
}
