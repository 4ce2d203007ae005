// A swap, which gives a loan another item.
import time { Date }
import ../book { Loan }
import ../state { State }
import ./diary_rules { entries_gained, event_of, opened }
import ./readings { any_loan_change, is_out }

// The loan is otherwise as it was, apart from a spare mark. No other loan changes, so nor does any
// guarantee, and the line is left alone.
pub fn swaps_carry_loans_on(before: State, after: State) -> Bool {
  after.loans.all_changes(before.loans, (id, old_loan, new_loan) => {
    (some(was), some(loan)) = (old_loan, new_loan) else return true
    if loan.item_id == was.item_id { return true }
    Loan { item_id, swaps, revision, .. } = loan
    loan == Loan { ..was, item_id, swaps, revision, offered_on: none }
      and revision > was.revision
      and after.loans.all_changes(before.loans, (other_id, _, _) => other_id == id)
      and after.requests.all_changes(before.requests, (_, _, _) => false)
  })
}

// The new item is of the loan's kind, the broken one goes to repair, the loan remembers it, and the
// diary gains one entry that names both. Nor does either tell of a swap that wasn't made.
pub fn swaps_are_whole(before: State, after: State, today: Date) -> Bool {
  swaps_are_recorded = after.loans.all_changes(before.loans, (_, old_loan, new_loan) => {
    (some(was), some(loan)) = (old_loan, new_loan) else return true
    if loan.item_id == was.item_id { return loan.swaps == was.swaps }
    household_id = loan.household_id
    after.items.get(loan.item_id)?.kind == loan.kind
      and after.items.get(was.item_id)?.condition == :in_repair
      and loan.swaps.last() is some(latest)
      and latest.broken_id == was.item_id
      and loan.swaps == was.swaps + [latest]
      and entries_gained(before, after, household_id) == 1
      and after.diary.all_changes(before.diary, (_, _, stored) => {
        opened(stored) is some(entry)
          and entry.day == today
          and entry.event is :swapped(broken, given)
          and is_out(before, was, broken)
          and is_out(after, loan, given)
      })
  })

  entries_are_true = after.diary.all_changes(before.diary, (_, _, entry) => {
    event_of(entry) is not some(:swapped(_, _))
      or any_loan_change(before, after, (old_loan, new_loan) => {
        (some(was), some(loan)) = (old_loan, new_loan) else return false
        loan.item_id != was.item_id
      })
  })

  swaps_are_recorded and entries_are_true
}
