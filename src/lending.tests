import server/scenarios { TestClient }
import ./account { signed_in }
import ./equipment { add_item }
import ./households { add_household }
import ./main { play }
import ./people { invited }
import ./periods
import ./loans

with scenarios

pub fn day(text: Str) -> Date { Date.parse(text) else panic("that isn't a date") }

// A scene begins on March 1, 2027.
pub fn lend_to(volunteer: TestClient, household_id: Str, item_id: Str, on: Str = "2027-03-01") {
  _ = volunteer.send(Server.lending.lend(household_id, item_id, day(on)))
}

test "a loan is guaranteed for its kind's period, from the day that it was lent" {
  play(() => {
    (admin, (ann, _)) = (signed_in("admin"), invited("ann"))
    som = add_household(ann, "Som")
    expect ann.send(Server.lending.lend(som, add_item(admin, "WC-1"), day("2027-03-01")))
      == day("2027-05-30")
    expect ann.send(Server.lending.lend(som, add_item(admin, "WK-1", :walker), day("2026-12-01")))
      == day("2027-01-30")
  })
}

test "a new period leaves the guarantees that were already given" {
  play(() => {
    admin = signed_in("admin")
    som = add_household(admin, "Som")
    lend_to(admin, som, add_item(admin, "WC-1"))
    _ = admin.send(Server.periods.set(:wheelchair, calls.Edit.of(90, 10)))
    lend_to(admin, som, add_item(admin, "WC-2"))
    expect admin.send(Server.loans.of_household(som)).map(loan => "{loan.guaranteed_until}")
      == ["2027-05-30", "2027-03-11"]
  })
}

test "a day that hasn't come, a Buddhist year and a year of two digits are refused" {
  play(() => {
    admin = signed_in("admin")
    on = each("2027-03-02", "2570-03-01", "9999-12-31", "0027-03-01")
    expect lend_to(admin, add_household(admin, "Som"), add_item(admin, "WC-1"), on) fails e
      and e.message.contains("such as 2027")
  })
}

test "a volunteer can't lend to another's household, or lend an item that's out" {
  play(() => {
    (admin, (ann, _), (bo, _)) = (signed_in("admin"), invited("ann"), invited("bo"))
    (chair, som, dam) =
      (add_item(admin, "WC-1"), add_household(ann, "Som"), add_household(bo, "Dam"))
    expect lend_to(bo, som, chair) fails e and e.kind is :forbidden
    lend_to(ann, som, chair)
    expect lend_to(bo, dam, chair) fails e and e.message == "That item is no longer on the shelf."
  })
}
