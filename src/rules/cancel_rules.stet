// Canceling a loan, which removes it.
import time { Date }
import ../state { State }
import ./access_rules { Author }
import ./diary_rules { diary_gains_entry, event_of, opened }
import ./guarantee_rules { is_within_stated_day }
import ./readings { loans_of }

pub fn only_current_loans_are_canceled(before: State, after: State, today: Date) -> Bool {
  after.loans.all_changes(before.loans, (_, old_loan, new_loan) => {
    (some(loan), none) = (old_loan, new_loan) else return true
    loan.returned_on is none or is_within_stated_day(before, loan, today)
  })
}

// A continuing need marks its loan, which then can't be canceled or lose the mark. On a loan from
// before there were marks, a period that began again shows the same.
pub fn needed_loans_stay(before: State, after: State) -> Bool {
  after.loans.all_changes(before.loans, (_, old_loan, new_loan) => {
    was = old_loan else return true
    loan = new_loan else return was.was_needed != true and was.period_began == was.lent_on
    was.was_needed != true or loan.was_needed == true
  })
}

// This goes by what the diary says that the household was told, so it holds even if a mark is
// missing.
pub fn needs_outlast_canceling(before: State, after: State) -> Bool {
  after.loans.all_changes(before.loans, (_, old_loan, new_loan) => {
    (some(canceled), none) = (old_loan, new_loan) else return true
    left = loans_of(after, canceled.household_id).filter(loan => loan.kind == canceled.kind)
    after.diary.all().under(canceled.household_id).values().all(entry => {
      some(:still_needed(thing, until)) = event_of(entry) else return true
      thing.kind != canceled.kind or left.any(loan => loan.own_day >= until)
    })
  })
}

pub fn canceling_is_explained(before: State, after: State, author: Author) -> Bool {
  after.loans.all_changes(before.loans, (_, old_loan, new_loan) => {
    (some(loan), none) = (old_loan, new_loan) else return true
    household_id = loan.household_id
    diary_gains_entry(before, after, household_id)
      and after.diary.all_changes(before.diary, (_, _, stored) => {
        opened(stored) is some(entry)
          and entry.event is :loan_canceled(thing, _)
          and after.items.get(loan.item_id)?.label == thing.label
          and entry.author_id == author.id
          and not entry.note.is_blank()
      })
  })
}

// So the household's other loans keep their own days, and an item in repair stays there.
pub fn canceling_leaves_the_rest(before: State, after: State) -> Bool {
  after.loans.all_changes(before.loans, (id, old_loan, new_loan) => {
    (some(_), none) = (old_loan, new_loan) else return true
    after.loans.all_changes(before.loans, (other_id, _, _) => other_id == id)
      and after.items.all_changes(before.items, (_, _, _) => false)
  })
}
