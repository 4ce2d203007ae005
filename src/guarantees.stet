// A household has one guaranteed period for each kind. Three days go into that, and each has the
// same name wherever it's used:
// - `own_day` is saved on each loan, and book.stet explains it.
// - `guaranteed_until` is the household's guarantee, which decides when it may be asked. It's the
//   latest own day among its loans of that kind, even those that have come back, since that's how a
//   loan is corrected.
// - `stated_day` is what that guarantee was when one loan's period began, leaving out loans that
//   have since been canceled. It decides whether that loan can take a continuing need, be canceled
//   once it has come back, or have its return undone.
//
// The day that a waiting request is told is a forecast, and is in forecast.stet.
import time { Date }
import ./book { RememberedDay, Kind, Loan }
import ./borrowed
import ./promises
import ./rules/guarantee_rules
import ./state { State }

// This is none if the household has never had one of this kind.
pub fn guaranteed_until(db: State, household_id: Str, kind: Kind) -> Date? {
  claim if result is some(day) {
    any id: Text {
      db.loans.row(id) is some(loan)
        and loan.household_id == household_id
        and (loan.kind, loan.own_day) == (kind, day)
    }
  }

  claim every id: Text {
    if db.loans.row(id) is some(loan) and loan.household_id == household_id and loan.kind == kind {
      result is some(day) and loan.own_day <= day
    }
  }

  all_loans = borrowed.ever(db, household_id)
  of_kind = all_loans.filter(((_, loan)) => loan.kind == kind)
  of_kind.max_by(((_, loan)) => loan.own_day)?.1.own_day
}

// The guarantee of this loan's household, for its kind.
pub fn guaranteed_until_for(db: State, loan: Loan) -> Date {
  claim result >= loan.own_day
  claim result == loan.own_day or promises.is_guaranteed(db, loan, result)
  claim every day: Date {
    if promises.is_guaranteed(db, loan, day) { day <= result }
  }

  own = loan.own_day
  max(own, guaranteed_until(db, loan.household_id, loan.kind) else own)
}

// The later days that the household already has, for a new loan to remember.
pub fn days_to_remember(db: State, loan: Loan) -> List<RememberedDay> {
  claim every remembered in result {
    db.loans.row(remembered.loan_id) is some(other)
      and (other.household_id, other.kind) == (loan.household_id, loan.kind)
      and other.own_day == remembered.until
  }

  claim every id: Text {
    if db.loans.row(id) is some(other)
        and (other.household_id, other.kind) == (loan.household_id, loan.kind)
        and other.own_day > loan.own_day {
      result.has(RememberedDay { loan_id: id, until: other.own_day })
    }
  }

  all_loans = borrowed.ever(db, loan.household_id)
  later =
    all_loans.filter(((_, other)) => { other.kind == loan.kind and other.own_day > loan.own_day })

  later.map(((loan_id, other)) => RememberedDay { loan_id, until: other.own_day })
}

// The latest of the loan's own day and those that it remembers from loans that aren't canceled.
pub fn stated_day(db: State, loan: Loan) -> Date {
  claim every day: Date {
    (day <= result) == guarantee_rules.is_within_stated_day(db, loan, day)
  }

  standing = loan.remembered_days.filter(remembered => db.loans.has(remembered.loan_id))
  own = loan.own_day
  max(own, standing.max_by(remembered => remembered.until)?.until else own)
}
