// A household's offer to spare an item.
import time { Date }
import ../book { Thing }
import ../state { State }
import ./diary_rules { diary_gains_entry, event_of }
import ./readings { is_loan_saved, is_out }

// The spare mark is all that lets a household be asked within its guarantee.
pub fn spare_marks_follow_offers(before: State, after: State, today: Date) -> Bool {
  marks_are_offers = after.loans.all_changes(before.loans, (_, old_loan, new_loan) => {
    loan = new_loan else return true
    is_as_before = loan.offered_on == old_loan?.offered_on and loan.item_id == old_loan?.item_id
    if loan.offered_on is none or is_as_before { return true }
    household_id = loan.household_id
    loan.offered_on == today
      and diary_gains_entry(before, after, household_id)
      and after.diary.all_changes(before.diary, (key, _, entry) => {
        key.0 != household_id
          or (event_of(entry) is some(:offered(thing)) and is_out(after, loan, thing))
      })
  })

  offers_are_marked = after.diary.all_changes(before.diary, (key, _, entry) => {
    (thing, mark): (Thing, Date?) = match event_of(entry) {
      some(:offered(thing)) => (thing, some(today))
      some(:offer_withdrawn(thing)) => (thing, none)
      else => return true
    }

    is_loan_saved(before, after, key.0, thing, loan => loan.offered_on == mark)
  })

  marks_are_offers and offers_are_marked
}
