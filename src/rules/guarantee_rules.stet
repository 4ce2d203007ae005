// How a guarantee begins, starts again and lasts. src/guarantees.stet explains the days.
import time { Date }
import ../../share/days { period_end }
import ../book { Loan }
import ../state { State }
import ./access_rules { Author }
import ./diary_rules { diary_gains_entry, event_of }
import ./readings { is_loan_saved, loans_of }

// The loan's kind decides its period, and a spare mark would get round that.
pub fn new_loans_start_right(before: State, after: State) -> Bool {
  after.loans.all_changes(before.loans, (_, old_loan, new_loan) => {
    (none, some(loan)) = (old_loan, new_loan) else return true
    before.items.get(loan.item_id)?.kind == loan.kind and loan.offered_on is none
  })
}

// A period only starts again for a household that could have been asked. It then runs in full from
// today, and no offer is left to get round it.
pub fn periods_restart_in_full(before: State, after: State, today: Date) -> Bool {
  after.loans.all_changes(before.loans, (_, old_loan, new_loan) => {
    (some(was), some(loan)) = (old_loan, new_loan) else return true
    if (loan.period_began, loan.own_day) == (was.period_began, was.own_day) { return true }

    (was.offered_on is not none or not is_within_stated_day(before, was, today))
      and loan.period_began == today
      and loan.own_day >= period_end(today, before.periods.for_kind(loan.kind))
      and loan.offered_on is none
  })
}

// The rule about restarts only judges a loan whose dates have changed. This one starts from the
// household's answer, so it notices if nothing was done about it.
pub fn needs_restart_periods(before: State, after: State, today: Date) -> Bool {
  after.diary.all_changes(before.diary, (key, _, entry) => {
    some(:still_needed(thing, until)) = event_of(entry) else return true
    is_loan_saved(before, after, key.0, thing, loan => {
      (loan.period_began, loan.own_day) == (today, until)
        and time.days_between(today, until) >= before.periods.for_kind(loan.kind)
        and loan.offered_on is none
        and loan.was_needed == true
    })
  })
}

// Making a loan another household's would also end a guarantee. Removing one is canceling it, and
// giving it another item is a swap, each of which has rules of its own.
pub fn guarantees_stand(before: State, after: State, author: Author) -> Bool {
  after.loans.all_changes(before.loans, (_, old_loan, new_loan) => {
    was = old_loan else return true
    loan = new_loan else return author.is_coordinator
    loan.own_day >= was.own_day
      and (loan.household_id, loan.kind, loan.lent_on) == (was.household_id, was.kind, was.lent_on)
  })
}

// A guarantee isn't shed by recording a return, and then lending again.
pub fn new_loans_remember_later_days(before: State, after: State) -> Bool {
  after.loans.all_changes(before.loans, (_, old_loan, new_loan) => {
    (none, some(loan)) = (old_loan, new_loan) else return true
    loan.returned_on is not none or loans_of(before, loan.household_id).all(other => {
      other.kind != loan.kind or is_within_stated_day(before, loan, other.own_day)
    })
  })
}

// Nor is it shed by undoing the return of a shorter loan of the same item.
pub fn undoing_brings_no_shorter_loan(before: State, after: State) -> Bool {
  after.loans.all_changes(before.loans, (_, old_loan, new_loan) => {
    (some(was), some(loan)) = (old_loan, new_loan) else return true
    is_undone = was.returned_on is not none and loan.returned_on is none
    if not is_undone { return true }
    loans_of_same_item(before, loan).all(other => is_within_stated_day(before, loan, other.own_day))
  })
}

// The household's loans of the item that this one was recorded with, if it still has that. A loan
// takes on days only when it's recorded, so none comes with an item that it gets by a swap.
fn loans_of_same_item(db: State, loan: Loan) -> List<Loan> {
  if not loan.swaps.is_empty() { return [] }
  loans_of(db, loan.household_id).filter(other => other.item_id == loan.item_id)
}

// A day that's copied from another loan would still be there once that loan was canceled. Only a
// continuing need, which tells the household a day afresh, may save any but the loan's own.
pub fn loans_have_their_own_days(before: State, after: State) -> Bool {
  after.loans.all_changes(before.loans, (_, old_loan, new_loan) => {
    loan = new_loan else return true
    Loan { household_id, kind, lent_on, own_day, .. } = loan
    was = old_loan else return own_day == period_end(lent_on, before.periods.for_kind(kind))
    if own_day == was.own_day { return true }
    diary_gains_entry(before, after, household_id)
      and after.diary.all_changes(before.diary, (_, _, entry) => {
        event_of(entry) is some(:still_needed(_, told)) and told == own_day
      })
  })
}

// A loan only remembers days that the household's other loans of that kind had, and for good.
pub fn remembered_days_are_true(before: State, after: State) -> Bool {
  after.loans.all_changes(before.loans, (_, old_loan, new_loan) => {
    loan = new_loan else return true
    if old_loan is some(was) { return loan.remembered_days == was.remembered_days }
    loan.remembered_days.all(remembered => {
      before.loans.get(remembered.loan_id) is some(other)
        and (other.household_id, other.kind) == (loan.household_id, loan.kind)
        and other.own_day == remembered.until
    })
  })
}

// Whether this loan's period runs to this day, by itself or by one that it remembers from a loan
// that isn't canceled.
pub fn is_within_stated_day(db: State, loan: Loan, day: Date) -> Bool {
  day <= loan.own_day
    or loan.remembered_days.any(
      remembered => day <= remembered.until and db.loans.has(remembered.loan_id)
    )
}
