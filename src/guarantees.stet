// A household has one guaranteed period for each kind. It runs to the latest day that they were
// told on any loan of that kind, even one that has come back, since that's how a loan is corrected.
import time { Date }
import ./book { Kind, Loan }
import ./promises
import ./state { State }

// This is none if the household has never had one of this kind.
pub fn promised_until(db: State, household_id: Str, kind: Kind) -> Date? {
  claim if result is some(day) {
    any id: Text {
      db.loans.row(id) is some(loan)
        and loan.household_id == household_id
        and (loan.kind, loan.guaranteed_until) == (kind, day)
    }
  }

  claim every id: Text {
    if db.loans.row(id) is some(loan) and loan.household_id == household_id and loan.kind == kind {
      result is some(day) and loan.guaranteed_until <= day
    }
  }

  all_loans = db.loans.all_with_key(it => it.household, household_id).to_list()
  of_kind = all_loans.filter(((_, loan)) => loan.kind == kind)
  of_kind.max_by(((_, loan)) => loan.guaranteed_until)?.1.guaranteed_until
}

// The last day on which the household isn't to be asked about this loan.
pub fn last_day(db: State, loan: Loan) -> Date {
  claim result >= loan.guaranteed_until
  claim result == loan.guaranteed_until or promises.is_guaranteed(db, loan, result)
  claim every day: Date {
    if promises.is_guaranteed(db, loan, day) { day <= result }
  }

  own = loan.guaranteed_until
  max(own, promised_until(db, loan.household_id, loan.kind) else own)
}
