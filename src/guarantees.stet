// A household has one guaranteed period for each kind. It runs to the latest day on any of its
// loans of that kind, even one that has come back, since that's how a loan is corrected.
import time { Date }
import ./book { KeptDay, Kind, Loan }
import ./borrowed
import ./promises
import ./rules
import ./state { State }

// This is none if the household has never had one of this kind.
pub fn promised_until(db: State, household_id: Str, kind: Kind) -> Date? {
  claim if result is some(day) {
    any id: Text {
      db.loans.row(id) is some(loan)
        and loan.household_id == household_id
        and (loan.kind, loan.guaranteed_until) == (kind, day)
    }
  }

  claim every id: Text {
    if db.loans.row(id) is some(loan) and loan.household_id == household_id and loan.kind == kind {
      result is some(day) and loan.guaranteed_until <= day
    }
  }

  all_loans = borrowed.ever(db, household_id)
  of_kind = all_loans.filter(((_, loan)) => loan.kind == kind)
  of_kind.max_by(((_, loan)) => loan.guaranteed_until)?.1.guaranteed_until
}

// The last day on which the household isn't to be asked about this loan.
pub fn last_day(db: State, loan: Loan) -> Date {
  claim result >= loan.guaranteed_until
  claim result == loan.guaranteed_until or promises.is_guaranteed(db, loan, result)
  claim every day: Date {
    if promises.is_guaranteed(db, loan, day) { day <= result }
  }

  own = loan.guaranteed_until
  max(own, promised_until(db, loan.household_id, loan.kind) else own)
}

// The later days that the household already has, for a new loan to remember.
pub fn days_to_keep(db: State, loan: Loan) -> List<KeptDay> {
  claim every kept in result {
    db.loans.row(kept.loan_id) is some(other)
      and (other.household_id, other.kind) == (loan.household_id, loan.kind)
      and other.guaranteed_until == kept.until
  }

  claim every id: Text {
    if db.loans.row(id) is some(other)
        and (other.household_id, other.kind) == (loan.household_id, loan.kind)
        and other.guaranteed_until > loan.guaranteed_until {
      result.has(KeptDay { loan_id: id, until: other.guaranteed_until })
    }
  }

  all_loans = borrowed.ever(db, loan.household_id)
  later = all_loans.filter(((_, other)) => {
    other.kind == loan.kind and other.guaranteed_until > loan.guaranteed_until
  })

  later.map(((loan_id, other)) => KeptDay { loan_id, until: other.guaranteed_until })
}

// The day that the household was told when this loan's period began, or would have been told
// without the loans that have since been canceled.
pub fn day_told(db: State, loan: Loan) -> Date {
  claim every day: Date { (day <= result) == rules.was_told(db, loan, day) }

  standing = loan.kept_days.filter(kept => db.loans.has(kept.loan_id))
  own = loan.guaranteed_until
  max(own, standing.max_by(kept => kept.until)?.until else own)
}
