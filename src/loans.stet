// A household's loans, and what its volunteer records about each.
import calls { Seen }
import time { Date }
import server/backend { Now, Tx, User }
import ../share/days { village_date }
import ./access
import ./book { Loan, Note, Thing }
import ./diary
import ./equipment
import ./state { State }

// A loan as someone saw it. A mutation takes this in place of an id, and refuses if the loan has
// changed since.
pub data Version { id: Text, revision: Int }

pub data ShownLoan {
  version: Version,
  thing: Thing,
  lent_on: Date,
  period_began: Date,
  guaranteed_until: Date,
  days_left: Int,  // This is 0 on the last guaranteed day, and negative after it.
}

pub fn shown(db: State, id: Str, loan: Loan, today: Date) -> ShownLoan {
  ShownLoan {
    version: Version { id, revision: loan.revision },
    thing: equipment.thing(db, loan.item_id),
    lent_on: loan.lent_on,
    period_began: loan.period_began,
    guaranteed_until: loan.guaranteed_until,
    days_left: time.days_between(today, loan.guaranteed_until),
  }
}

// What the household has now.
export query of_household(user: User, db: State, now: Now, household_id: Text) -> List<ShownLoan> {
  household = access.household(db, user, household_id)
  out_with(db, household.id).map(((id, loan)) => shown(db, id, loan, village_date(now)))
}

pub fn out_with(db: State, household_id: Str) -> List<(Text, Loan)> {
  all_loans = db.loans.all_with_key(it => it.household, household_id).to_list()
  all_loans.filter(((_, loan)) => loan.returned_on is none)
}

// A household may give an item back at any time, whether or not it was asked.
export mutation record_return(
  user: User,
  edit db: State,
  edit tx: Tx,
  seen: Seen<Version>,
  note: Note = "",
) {
  loan = open_loan(db, user, seen)
  save(edit db, seen, Loan { ..loan, returned_on: village_date(tx.now) })
  diary.write(
    edit db,
    edit tx,
    loan.household_id,
    :returned(equipment.thing(db, loan.item_id)),
    note: note,
  )
}

// Returns the loan if the user may change it, it's still out, and it's as they saw it.
fn open_loan(db: State, user: User, seen: Seen<Version>) -> Loan {
  loan = access.loan(db, user, seen.value.id)
  if loan.returned_on is not none { fail calls.invalid("That item has already come back.") }
  seen.check_unchanged(Version { id: seen.value.id, revision: loan.revision })
  loan
}

fn save(edit db: State, seen: Seen<Version>, loan: Loan) {
  db.loans.put(seen.value.id, Loan { ..loan, revision: loan.revision + 1 })
}
