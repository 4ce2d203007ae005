// These are on rows, since no scene can save a loan as an early release did. The scenes about
// undoing are in loans.tests, corrections.tests and swapping.tests.
import ./book { Item, RememberedDay, Swap }
import ./helpers { day }

// Kham's loan of WC-1, which came back today.
fn returned(own_day: Str) -> Loan {
  Loan {
    household_id: "kham",
    item_id: "chair",
    kind: :wheelchair,
    lent_on: day("2027-01-01"),
    period_began: day("2027-01-01"),
    own_day: day(own_day),
    returned_on: day("2027-03-01"),
  }
}

// The loan before this one was of the same item, and ran to May 30.
fn obstacle_to(second: Loan) -> Obstacle? {
  var db = State {}
  db.items.insert("chair", Item { kind: :wheelchair, label: "WC-1", note: "" })
  db.loans.insert("1", returned(own_day: "2027-05-30"))
  db.loans.insert("2", second)
  obstacle(db, "2", second, day("2027-03-01"))
}

test "a return isn't undone if an early release left its loan with less than the one before it" {
  expect obstacle_to(returned(own_day: "2027-05-29")) == :had_again
  expect obstacle_to(returned(own_day: "2027-05-30")) is none
}

test "a shorter loan's return is undone if it remembers the later day, or got its item by a swap" {
  shorter = returned(own_day: "2027-05-29")
  remembered = RememberedDay { loan_id: "1", until: day("2027-05-30") }
  expect obstacle_to(Loan { ..shorter, remembered_days: [remembered] }) is none
  expect obstacle_to(Loan { ..shorter, swaps: [Swap { id: "3", broken_id: "other" }] }) is none
}

test "of two obstacles to undoing, not suiting is the one that's told, and then being too late" {
  yesterdays = Loan { ..returned(own_day: "2027-05-29"), returned_on: day("2027-02-28") }
  expect obstacle_to(Loan { ..yesterdays, did_not_suit: true }) == :did_not_suit
  expect obstacle_to(yesterdays) == :too_late
}
