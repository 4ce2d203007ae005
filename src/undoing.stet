// Which returns can be undone. A return can be undone on the same day, while the item is still on
// the shelf, unless it didn't suit, or the household has had it again since.
import time { Date }
import ./book { Loan }
import ./borrowed
import ./equipment
import ./guarantees
import ./state { State }

// It's `too_late` once the day is over, or while the item is off the shelf.
pub type Obstacle = did_not_suit | too_late | had_again

// This is none if the loan's return can be undone.
pub fn obstacle(db: State, id: Str, loan: Loan, today: Date) -> Obstacle? {
  if loan.did_not_suit { return :did_not_suit }
  if loan.returned_on != today or not equipment.is_on_shelf(db, loan.item_id) { return :too_late }

  // Bringing this loan back would then lose what they were told on the other, and could revive an
  // offer that they took back.
  all_loans = borrowed.ever(db, loan.household_id)
  if has_had_again(all_loans, id, loan) or has_had_for_longer(db, all_loans, loan) {
    return :had_again
  }

  none
}

// Whether another loan has had this one's item since, and either ended with it or swapped it away.
fn has_had_again(all_loans: [(Text, Loan)], id: Str, loan: Loan) -> Bool {
  since = handed_over(id, loan)
  all_loans.any(((other_id, other)) => {
    (other.item_id == loan.item_id and handed_over(other_id, other) > since)
      or other.swaps.any(swap => swap.broken_id == loan.item_id and swap.id > since)
  })
}

// The id that was made when this loan got its item. A later one sorts after it.
fn handed_over(id: Str, loan: Loan) -> Text { loan.swaps.last()?.id else id }

// Whether another loan of this one's item runs past this one's stated day. That only decides
// anything for a loan that an early release saved. A newer one remembers the days of the loans
// before it, and `has_had_again` finds those after it.
fn has_had_for_longer(db: State, all_loans: [(Text, Loan)], loan: Loan) -> Bool {
  // An item that came by a swap didn't bring the days of its other loans with it.
  if not loan.swaps.is_empty() { return false }

  stated_day = guarantees.stated_day(db, loan)
  all_loans.any(((_, other)) => other.item_id == loan.item_id and other.own_day > stated_day)
}
