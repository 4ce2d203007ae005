// A household's loans, and what its volunteer records about each.
import calls { Seen }
import time { Date }
import server/backend { Now, Tx, User }
import ../share/days { period_end, village_date }
import ./access
import ./book { Event, Loan, MetRequest, Note, Thing }
import ./borrowed
import ./diary
import ./equipment
import ./guarantees
import ./promises
import ./restoring
import ./roles
import ./rules/guarantee_rules
import ./state { State }
import ./undoing

// A loan as someone saw it. A mutation takes this in place of an id, and refuses if the loan has
// changed since.
pub data Version { id: Text, revision: Int }

pub data ShownLoan {
  version: Version,
  thing: Thing,
  lent_on: Date,
  period_began: Date,
  guaranteed_until: Date,  // This is the household's guarantee, which may come from another loan.
  offered_on: Date?,
  days_left: Int,  // This is 0 on the last guaranteed day, and negative after it.
}

pub fn shown(db: State, id: Str, loan: Loan, today: Date) -> ShownLoan {
  guaranteed_until = guarantees.guaranteed_until_for(db, loan)
  ShownLoan {
    version: Version { id, revision: loan.revision },
    thing: equipment.thing(db, loan.item_id),
    lent_on: loan.lent_on,
    period_began: loan.period_began,
    guaranteed_until,
    offered_on: loan.offered_on,
    days_left: time.days_between(today, guaranteed_until),
  }
}

// What the household has now.
export query of_household(user: User, db: State, now: Now, household_id: Text) -> List<ShownLoan> {
  household = access.household(db, user, household_id)
  borrowed.still_out(db, household.id).map(((id, loan)) => shown(db, id, loan, village_date(now)))
}

// The household could spare the item. It keeps it until someone needs it, but is then asked first.
export mutation record_offer(
  user: User,
  edit db: State,
  edit tx: Tx,
  seen: Seen<Version>,
  note: Note = "",
) {
  loan = open_loan(db, user, seen)
  if loan.offered_on is not none { fail calls.invalid("That item is already marked as spare.") }
  event: Event = :offered(equipment.thing(db, loan.item_id))
  save(edit db, edit tx, seen, Loan { ..loan, offered_on: village_date(tx.now) }, event, note: note)
}

// The household has changed its mind, or the offer was a mistake. Its guarantee is as it was.
export mutation withdraw_offer(user: User, edit db: State, edit tx: Tx, seen: Seen<Version>) {
  loan = open_loan(db, user, seen)
  if loan.offered_on is none { fail calls.invalid("That item isn't marked as spare.") }
  event: Event = :offer_withdrawn(equipment.thing(db, loan.item_id))
  save(edit db, edit tx, seen, Loan { ..loan, offered_on: none }, event)
}

// The household was asked, and still needs the item. No request has to point to the loan any more,
// since a suggestion can move while the volunteer is at the door. This returns the new last
// guaranteed day.
export mutation record_need(
  user: User,
  edit db: State,
  edit tx: Tx,
  seen: Seen<Version>,
  note: Note = "",
) -> Date {
  // The household is promised a whole period from today, and that's what's saved.
  claim if succeeds {
    db.loans.row(seen.value.id) is some(saved)
      and saved.period_began == village_date(tx.now)
      and saved.own_day == result
      and time.days_between(saved.period_began, result) >= db.periods.for_kind(saved.kind)
      and saved.offered_on is none
      and saved.returned_on is none
      and saved.was_needed == true
  }

  // The day that it's told is the last that it has been promised on any loan of this kind.
  claim if succeeds {
    every id: Text {
      if (old db).loans.row(id) is some(other)
          and (old db).loans.row(seen.value.id) is some(was)
          and (other.household_id, other.kind) == (was.household_id, was.kind) {
        other.own_day <= result
      }
    }
  }

  // It's later than a whole period only if the household already had that day.
  claim if succeeds and (old db).loans.row(seen.value.id) is some(was) {
    time.days_between(village_date(tx.now), result) == db.periods.for_kind(was.kind)
      or promises.is_guaranteed(old db, was, result)
  }

  // The answer is never refused to someone who may give it, about a loan that could be asked for.
  claim if (old db).loans.row(seen.value.id) is some(was)
      and (old db).households.row(was.household_id) is some(household)
      and (household.owner == user.id or roles.is_coordinator(user.role))
      and was.revision == seen.value.revision
      and was.returned_on is none
      and (was.offered_on is not none
        or not guarantee_rules.is_within_stated_day(old db, was, village_date((old tx).now))) {
    succeeds
  }

  // This goes by the loan's stated day, so that a household that was asked about two can answer for
  // both.
  (loan, today) = (open_loan(db, user, seen), village_date(tx.now))
  if loan.offered_on is none and today <= guarantees.stated_day(db, loan) {
    fail calls.invalid("This loan is still guaranteed, so there's no need to ask about it.")
  }

  renewed = restart_period(db, loan, today)
  event: Event = :still_needed(equipment.thing(db, loan.item_id), renewed.own_day)
  save(edit db, edit tx, seen, renewed, event, note: note)
  renewed.own_day
}

// If the coordinator has shortened the period, a household that offered early may still have more
// than a whole new one left. It keeps that.
fn restart_period(db: State, loan: Loan, today: Date) -> Loan {
  claim time.days_between(today, result.own_day) >= db.periods.for_kind(loan.kind)
  claim identical(result, Loan {
    ..loan,
    period_began: today,
    own_day: result.own_day,
    offered_on: none,
    was_needed: true,
  })

  new_end = period_end(today, db.periods.for_kind(loan.kind))
  own_day = max(guarantees.guaranteed_until_for(db, loan), new_end)
  Loan { ..loan, period_began: today, own_day, offered_on: none, was_needed: true }
}

// A household may give an item back at any time, whether or not it was asked. One that
// `needs_repair` isn't lent again until the coordinator says that it's mended. If it
// `did_not_suit`, the request that it met comes back, and rules it out.
export mutation record_return(
  user: User,
  edit db: State,
  edit tx: Tx,
  seen: Seen<Version>,
  note: Note = "",
  needs_repair: Bool = false,
  did_not_suit: Bool = false,
) {
  (loan, today) = (open_loan(db, user, seen), village_date(tx.now))
  if did_not_suit {
    met = request_to_reopen(db, user, seen.value.id, loan, today) else fail calls.invalid(
      "Their request can't come back now, so only an ordinary return can be recorded."
    )
    restoring.restore(edit db, loan, met, did_not_suit: true)
  }

  thing = equipment.thing(db, loan.item_id)
  event: Event = if did_not_suit { :did_not_suit(thing) } else { :returned(thing) }
  save(edit db, edit tx, seen, Loan { ..loan, returned_on: today, did_not_suit }, event, note: note)
  if needs_repair {
    _ = db.items.update(loan.item_id, item => { item.condition = :in_repair })
  }
}

// Whether this loan's return could say that the item didn't suit. It depends on the household's
// diary, so it isn't in the ShownLoan that every volunteer is sent.
export query can_return_as_unsuited(user: User, db: State, now: Now, id: Text) -> Bool {
  request_to_reopen(db, user, id, access.loan(db, user, id), village_date(now)) is not none
}

const days_to_try_an_item = 7

// The request that would come back if this loan's item didn't suit.
fn request_to_reopen(db: State, user: User, id: Str, loan: Loan, today: Date) -> MetRequest? {
  if loan.returned_on is not none or time.days_between(loan.lent_on, today) > days_to_try_an_item {
    return none
  }

  restoring.request_to_restore(db, user, id, loan)
}

// The household's returns that can still be undone.
export query returned_today(
  user: User,
  db: State,
  now: Now,
  household_id: Text,
) -> List<ShownLoan> {
  (household, today) = (access.household(db, user, household_id), village_date(now))
  borrowed.ever(db, household.id)
    .filter(((id, loan)) => undoing.obstacle(db, id, loan, today) is none)
    .map(((id, loan)) => shown(db, id, loan, today))
}

// This is for a slip of the thumb. The loan goes on as it was, with its age and its guarantee.
export mutation undo_return(user: User, edit db: State, edit tx: Tx, seen: Seen<Version>) {
  loan = access.loan(db, user, seen.value.id)
  seen.check_unchanged(Version { id: seen.value.id, revision: loan.revision })
  match undoing.obstacle(db, seen.value.id, loan, village_date(tx.now)) {
    some(:did_not_suit) =>
      fail calls.invalid("This came back because it didn't suit, which can't be undone.")
    some(:too_late) => fail calls.invalid(
      "A return can only be undone on the same day, while the item is still on the shelf."
    )
    some(:had_again) =>
      fail calls.invalid("That item has been lent to them again since, so this can't be undone.")
    none => {}
  }

  event: Event = :return_undone(equipment.thing(db, loan.item_id))
  save(edit db, edit tx, seen, Loan { ..loan, returned_on: none }, event)
}

// Returns the loan if the user may change it, it's still out, and it's as they saw it.
pub fn open_loan(db: State, user: User, seen: Seen<Version>) -> Loan {
  claim if succeeds {
    identical(db.loans.row(seen.value.id), some(result)) and result.returned_on is none
  }

  loan = access.loan(db, user, seen.value.id)
  if loan.returned_on is not none { fail calls.invalid("That item has already come back.") }
  seen.check_unchanged(Version { id: seen.value.id, revision: loan.revision })
  loan
}

// Every change to a loan goes in its household's diary.
pub fn save(
  edit db: State,
  edit tx: Tx,
  seen: Seen<Version>,
  loan: Loan,
  event: Event,
  note: Note = "",
) {
  db.loans.put(seen.value.id, Loan { ..loan, revision: loan.revision + 1 })
  _ = diary.write(edit db, edit tx, loan.household_id, event, note: note)
}
