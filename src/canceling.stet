// Canceling a loan that was a mistake, which is for the coordinator alone.
import calls { Seen }
import time { Date }
import server/backend { Now, Staff, Tx, User }
import ../share/days { village_date }
import ./access
import ./book { Event, Loan, Note, Thing }
import ./diary
import ./equipment
import ./loans { Version }
import ./promises
import ./state { State }

// What canceling a loan would do, for the coordinator to see first. `guaranteed_until` is none if
// the household has no other loan of that kind.
pub data Outcome { version: Version, guaranteed_until: Date? }

// `guaranteed_until` is the day that was saved on this loan.
pub data Choice {
  thing: Thing,
  lent_on: Date,
  guaranteed_until: Date,
  returned_on: Date?,
  was_needed: Bool,
  outcome: Outcome,
}

// The household's loans that still matter, with the newest first. One that `was_needed` is listed
// so that the page can say why it can't be canceled.
export query choices(staff: Staff, db: State, now: Now, household_id: Text) -> List<Choice> {
  user = User.of_staff(staff)
  household = access.household(db, user, household_id)
  all_loans = db.loans.all_with_key(it => it.household, household.id).to_list()
  current = all_loans.filter(((_, loan)) => not is_over(loan, village_date(now)))
  current.reversed().map(((id, loan)) => Choice {
    thing: equipment.thing(db, loan.item_id),
    lent_on: loan.lent_on,
    guaranteed_until: loan.guaranteed_until,
    returned_on: loan.returned_on,
    was_needed: was_needed(db, user, id, loan),
    outcome: outcome(db, id, loan),
  })
}

export mutation cancel(
  staff: Staff,
  edit db: State,
  edit tx: Tx,
  seen: Seen<Outcome>,
  reason: Note,
) {
  // The household is left with just the guarantee that the coordinator was shown.
  claim if succeeds {
    (old db).loans.row(seen.value.version.id) is some(loan)
      and db.loans.row(seen.value.version.id) is none
      and every day: Date {
        promises.is_guaranteed(db, loan, day)
          == (seen.value.guaranteed_until is some(last) and day <= last)
      }
  }

  (user, id) = (User.of_staff(staff), seen.value.version.id)
  loan = access.loan(db, user, id)
  if was_needed(db, user, id, loan) {
    fail calls.invalid(
      "This loan can't be canceled, since a continuing need was recorded on it. The household was visited and told a day."
    )
  }

  if is_over(loan, village_date(tx.now)) {
    fail calls.invalid(
      "This loan can't be canceled, since it has come back and its guarantee has ended."
    )
  }

  if reason.is_blank() {
    fail calls.invalid("Say why it was a mistake.", field: "reason")
  }

  seen.check_unchanged(outcome(db, id, loan))

  db.loans.remove(id)
  event: Event = :loan_canceled(equipment.thing(db, loan.item_id), loan.lent_on)
  _ = diary.write(edit db, edit tx, loan.household_id, event, note: reason)
}

fn is_over(loan: Loan, today: Date) -> Bool {
  loan.returned_on is not none and loan.guaranteed_until < today
}

fn outcome(db: State, id: Str, loan: Loan) -> Outcome {
  Outcome {
    version: Version { id, revision: loan.revision },
    guaranteed_until: others(db, id, loan)
      .max_by(((_, other)) => other.guaranteed_until)?.1.guaranteed_until,
  }
}

// The household's other loans of this kind.
fn others(db: State, id: Str, loan: Loan) -> List<(Text, Loan)> {
  all_loans = db.loans.all_with_key(it => it.household, loan.household_id).to_list()
  all_loans.filter(((other_id, other)) => other_id != id and other.kind == loan.kind)
}

// Whether a continuing need was ever recorded on this loan.
fn was_needed(db: State, user: User, id: Str, loan: Loan) -> Bool {
  loan.period_began != loan.lent_on or (loan.was_needed else has_first_day_need(db, user, id, loan))
}

// On a loan from before `was_needed` was kept, a need on the very day of lending shows only in the
// diary. That names the item by its label at the time, which is taken to be the one that it was
// lent under or the one that it has now.
fn has_first_day_need(db: State, user: User, id: Str, loan: Loan) -> Bool {
  entries = diary.since(db, user, loan.household_id, id)
  some(:lent(as_lent, _, _)) = entries.first()?.event else panic("a loan is saved with its entry")
  names = [as_lent, equipment.thing(db, loan.item_id)]
  for entry in entries[1..] {
    if entry.day != loan.lent_on { break }
    match entry.event {
      :still_needed(thing, _) if names.has(thing) => return true
      :lent(thing, _, _) if names.has(thing) => return false  // The rest is about a newer loan.
      else => {}
    }
  }

  false
}
