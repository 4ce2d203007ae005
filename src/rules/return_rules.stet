// A return, which may say that the item didn't suit.
import time { Date }
import ../state { State }
import ./diary_rules { diary_gains_entry, event_of }

// Undoing a return takes an item from the shelf whoever is waiting, so it's only for today's slip.
pub fn returns_stand(before: State, after: State, today: Date) -> Bool {
  after.loans.all_changes(before.loans, (_, old_loan, new_loan) => {
    (some(was), some(loan)) = (old_loan, new_loan) else return true
    loan.returned_on == was.returned_on
      or (was.returned_on is none and loan.returned_on == today)
      or (was.returned_on == today and loan.returned_on is none)
  })
}

// It's recorded with the return, within 7 days of the loan, and in the diary. After that the loan
// stays as it is.
pub fn unsuited_returns_are_prompt_and_final(before: State, after: State, today: Date) -> Bool {
  after.loans.all_changes(before.loans, (_, old_loan, new_loan) => {
    loan = new_loan else return true
    was = old_loan else return not loan.did_not_suit
    if was.did_not_suit and was.returned_on is not none { return false }
    if was.did_not_suit or not loan.did_not_suit { return true }
    household_id = loan.household_id
    was.returned_on is none
      and loan.returned_on == today
      and time.days_between(loan.lent_on, today) <= 7
      and diary_gains_entry(before, after, household_id)
      and after.diary.all_changes(
        before.diary,
        (_, _, entry) => event_of(entry) is some(:did_not_suit(_)),
      )
  })
}
