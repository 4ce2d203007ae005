// What a household has borrowed, with each loan's id, in the order that they were recorded. The
// rules read the same rows by themselves, so that a mistake here can't change them too.
import ./book { Loan }
import ./state { State }

// This includes the loans that have come back.
pub fn ever(db: State, household_id: Str) -> List<(Text, Loan)> {
  db.loans.all_with_key(it => it.household, household_id).to_list()
}

pub fn still_out(db: State, household_id: Str) -> List<(Text, Loan)> {
  ever(db, household_id).filter(((_, loan)) => loan.returned_on is none)
}

// The household's other loans of this one's kind.
pub fn others_of_kind(db: State, id: Str, loan: Loan) -> List<(Text, Loan)> {
  claim every (other_id, other) in result {
    other_id != id
      and identical(db.loans.row(other_id), some(other))
      and (other.household_id, other.kind) == (loan.household_id, loan.kind)
  }

  ever(db, loan.household_id)
    .filter(((other_id, other)) => other_id != id and other.kind == loan.kind)
}
