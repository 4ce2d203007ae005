// Canceling a loan that was a mistake, which is for the coordinator alone.
import calls { Seen }
import json { Json }
import time { Date }
import server/backend { Now, Staff, Tx, User }
import ../share/days { village_date }
import ./access
import ./book { Entry, Event, Loan, MetRequest, Note, Request, Thing }
import ./borrowed
import ./diary
import ./equipment
import ./guarantees
import ./line
import ./loans { Version }
import ./promises
import ./restoring { request_to_restore, restore }
import ./rules/line_rules
import ./state { State }

// The household's place in the line for the loan's kind, once that's canceled.
pub type Place = regained(asked_on: Date) | unchanged | not_waiting

// This and Choice are sent with their first names, so that a page that's already open still works.
pub Place is Json { unchanged as "kept" }

// What canceling a loan would do, for the coordinator to see first. `guaranteed_until` is the
// household's guarantee afterwards, and is none if it has no other loan of that kind.
pub data Outcome { version: Version, guaranteed_until: Date?, place: Place }

// `stated_day` is this one loan's, and the household's guarantee may run later.
pub data Choice {
  thing: Thing,
  lent_on: Date,
  stated_day: Date,
  returned_on: Date?,
  was_needed: Bool,
  outcome: Outcome,
}

pub Choice is Json { stated_day as "guaranteed_until" }

// The household's loans that still matter, with the newest first. One that `was_needed` is listed
// so that the page can say why it can't be canceled.
export query choices(staff: Staff, db: State, now: Now, household_id: Text) -> List<Choice> {
  user = User.of_staff(staff)
  household = access.household(db, user, household_id)
  all_loans = borrowed.ever(db, household.id)
  current = all_loans.filter(((_, loan)) => not is_over(db, loan, village_date(now)))
  current.reversed().map(((id, loan)) => Choice {
    thing: equipment.thing(db, loan.item_id),
    lent_on: loan.lent_on,
    stated_day: guarantees.stated_day(db, loan),
    returned_on: loan.returned_on,
    was_needed: was_needed(db, user, id, loan),
    outcome: outcome(db, user, id, loan),
  })
}

export mutation cancel(
  staff: Staff,
  edit db: State,
  edit tx: Tx,
  seen: Seen<Outcome>,
  reason: Note,
) {
  // The household is left with just the guarantee that the coordinator was shown.
  claim if succeeds {
    (old db).loans.row(seen.value.version.id) is some(loan)
      and db.loans.row(seen.value.version.id) is none
      and every day: Date {
        promises.is_guaranteed(db, loan, day)
          == (seen.value.guaranteed_until is some(last) and day <= last)
      }
  }

  // It's in line just if they were shown that, and from the day that they were shown.
  claim if succeeds and (old db).loans.row(seen.value.version.id) is some(loan) {
    match seen.value.place {
      :regained(asked_on) => loan.met is some(met)
        and line_rules.is_place_for(db.requests.row(met.id), loan)
        and db.requests.row(met.id)?.made_on == asked_on
      :unchanged => any id: Text { line_rules.is_place_for(db.requests.row(id), loan) }
      :not_waiting => every id: Text { not line_rules.is_place_for(db.requests.row(id), loan) }
    }
  }

  (user, id) = (User.of_staff(staff), seen.value.version.id)
  loan = access.loan(db, user, id)
  if was_needed(db, user, id, loan) {
    fail calls.invalid(
      "This loan can't be canceled, since a continuing need was recorded on it. The household was visited and told a day."
    )
  }

  if is_over(db, loan, village_date(tx.now)) {
    fail calls.invalid(
      "This loan can't be canceled, since it has come back and its guarantee has ended."
    )
  }

  if reason.is_blank() {
    fail calls.invalid("Say why it was a mistake.", field: "reason")
  }

  seen.check_unchanged(outcome(db, user, id, loan))

  if request_to_restore(db, user, id, loan) is some(met) { restore(edit db, loan, met) }
  db.loans.remove(id)
  event: Event = :loan_canceled(equipment.thing(db, loan.item_id), loan.lent_on)
  _ = diary.write(edit db, edit tx, loan.household_id, event, note: reason)
}

fn is_over(db: State, loan: Loan, today: Date) -> Bool {
  loan.returned_on is not none and guarantees.stated_day(db, loan) < today
}

fn outcome(db: State, user: User, id: Str, loan: Loan) -> Outcome {
  claim result.version.id == id
  claim every day: Date {
    (result.guaranteed_until is some(last) and day <= last) == any other_id: Text {
      other_id != id
        and db.loans.row(other_id) is some(other)
        and (other.household_id, other.kind) == (loan.household_id, loan.kind)
        and day <= other.own_day
    }
  }

  rest = borrowed.others_of_kind(db, id, loan)
  latest = rest.max_by(((_, other)) => other.own_day)
  waiting = line.request_of(db, loan.kind, loan.household_id)
  place: Place = if request_to_restore(db, user, id, loan) is some(met)
      and not (waiting is some(earlier) and earlier <= met.id) {
    :regained(met.made_on)
  } else if waiting is not none {
    :unchanged
  } else {
    :not_waiting
  }

  Outcome {
    version: Version { id, revision: loan.revision },
    guaranteed_until: latest?.1.own_day,
    place,
  }
}

// Whether a continuing need was ever recorded on this loan.
fn was_needed(db: State, user: User, id: Str, loan: Loan) -> Bool {
  if loan.period_began != loan.lent_on { return true }
  if loan.was_needed is some(mark) { return mark }
  entries = diary.since(db, user, loan.household_id, id)
  first_item_id = loan.swaps.first()?.broken_id else loan.item_id
  has_first_day_need(entries, loan.lent_on, equipment.thing(db, first_item_id))
}

// On a loan from before there were marks, a need on the very day of lending shows only in the
// diary. `entries` begins with the loan's own. They name an item by its label at the time, which is
// taken to be the one that it was lent under or the one that it has now.
fn has_first_day_need(entries: [Entry], lent_on: Date, as_now: Thing) -> Bool {
  some(:lent(as_lent, _, _)) = entries.first()?.event else panic("a loan is saved with its entry")
  names = [as_lent, as_now]
  for entry in entries[1..] {
    if entry.day != lent_on { break }
    match entry.event {
      :still_needed(thing, _) if names.has(thing) => return true
      :lent(thing, _, _) if names.has(thing) => break  // The rest is about a newer loan.
      else => {}
    }
  }

  false
}
