// The ways of reading the loans and the requests that several rules share. Like the rules, these
// call none of the code that makes a change.
import ../book { Loan, Request, Thing }
import ../state { State }

// Whether any loan that this change touches passes the test, which gets it as it was and as it is.
pub fn any_loan_change(before: State, after: State, is_it: fn(Loan?, Loan?) -> Bool) -> Bool {
  not after.loans.all_changes(
    before.loans,
    (_, old_loan, new_loan) => not is_it(old_loan, new_loan),
  )
}

// The same for requests, with the id, which is the place in line.
pub fn any_request_change(
  before: State,
  after: State,
  is_it: fn(Text, Request?, Request?) -> Bool,
) -> Bool {
  not after.requests.all_changes(before.requests, (id, old_request, new_request) => {
    not is_it(id, old_request, new_request)
  })
}

// Whether this change saves the household's loan of `thing`, in a way that passes the test.
pub fn is_loan_saved(
  before: State,
  after: State,
  household_id: Str,
  thing: Thing,
  is_right: fn(Loan) -> Bool,
) -> Bool {
  any_loan_change(before, after, (_, new_loan) => {
    loan = new_loan else return false
    loan.household_id == household_id and is_out(after, loan, thing) and is_right(loan)
  })
}

// Whether this loan is of the item that a diary calls `thing`, and hasn't come back.
pub fn is_out(db: State, loan: Loan, thing: Thing) -> Bool {
  loan.returned_on is none
    and db.items.get(loan.item_id) is some(item)
    and (item.kind, item.label) == (thing.kind, thing.label)
}

pub fn loans_of(db: State, household_id: Str) -> List<Loan> {
  claim every loan in result {
    loan.household_id == household_id and any id: Text { identical(db.loans.row(id), some(loan)) }
  }

  claim every id: Text {
    if db.loans.row(id) is some(loan) and loan.household_id == household_id { result.has(loan) }
  }

  db.loans.all_with_key(it => it.household, household_id).to_list().map(((_, loan)) => loan)
}
