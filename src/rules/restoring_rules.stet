// Giving up a loan, by canceling it or saying that its item didn't suit, brings back the request
// that it met.
import ../book { Loan, MetRequest, Request, Requests }
import ../promises
import ../state { State }
import ./diary_rules { event_of }
import ./line_rules { is_place_for }
import ./readings { any_loan_change }

// A loan's record of the request that it met is true, and stays as it is.
pub fn loans_remember_requests(before: State, after: State) -> Bool {
  after.loans.all_changes(before.loans, (_, old_loan, new_loan) => {
    loan = new_loan else return true
    if old_loan is some(was) { return loan.met == was.met }
    met = loan.met else return after.requests.all_changes(
      before.requests,
      (_, _, request) => request is not none,
    )
    before.requests.get(met.id) is some(request)
      and is_place_for(request, loan)
      and (request.made_on, request.ruled_out) == (met.made_on, met.ruled_out)
      and not after.requests.has(met.id)
  })
}

// The line is in the order of its ids, so rows that are left alone keep their order.
pub fn giving_up_moves_nobody_else(before: State, after: State) -> Bool {
  after.loans.all_changes(before.loans, (_, old_loan, new_loan) => {
    loan = given_up(old_loan, new_loan) else return true
    after.requests.all_changes(before.requests, (_, old_request, new_request) => {
      (old_request is none or is_place_for(old_request, loan))
        and (new_request is none or is_place_for(new_request, loan))
    })
  })
}

// The household is back in its place, or an earlier one, with its list and any item that didn't
// suit. If it has since withdrawn or been lent another, or the request has come back once already,
// the loan can only be canceled, and the line is left as it was.
pub fn giving_up_restores_requests(before: State, after: State) -> Bool {
  after.loans.all_changes(before.loans, (id, old_loan, new_loan) => {
    loan = given_up(old_loan, new_loan) else return true
    is_canceled = new_loan is none
    if loan.met is some(met)
        and not loan.did_not_suit
        and not is_lent_since(before, id, loan, met)
        and not has_withdrawn_since(before, id, loan) {
      is_back_in_line(before.requests, after.requests, loan, met, not is_canceled)
    } else {
      is_canceled and after.requests.all_changes(before.requests, (_, _, _) => false)
    }
  })
}

// Whether this change gives up the loan that met this very request.
pub fn is_restored(before: State, after: State, id: Text, request: Request) -> Bool {
  any_loan_change(before, after, (old_loan, new_loan) => {
    loan = given_up(old_loan, new_loan) else return false
    is_place_for(request, loan) and loan.met?.id == id and loan.met?.made_on == request.made_on
  })
}

// The loan as it was, if this change cancels it or says that its item didn't suit.
fn given_up(old_loan: Loan?, new_loan: Loan?) -> Loan? {
  was = try old_loan
  if new_loan is some(loan) and (was.did_not_suit or not loan.did_not_suit) { none } else { was }
}

fn is_back_in_line(
  before: Requests,
  after: Requests,
  loan: Loan,
  met: MetRequest,
  did_not_suit: Bool,
) -> Bool {
  claim result == promises.is_back_in_line(before, after, loan, met, did_not_suit)

  after.all().to_list().any(((place, request)) => {
    place <= met.id
      and is_place_for(request, loan)
      and met.ruled_out.all(id => request.ruled_out.has(id))
      and keeps_list(before, request)
      and (not did_not_suit or request.ruled_out.has(loan.item_id))
  })
}

// Whether this request rules out all that its household did before, in the same line.
fn keeps_list(before: Requests, request: Request) -> Bool {
  claim result == every id: Text {
    if before.row(id) is some(was)
        and (was.household_id, was.kind) == (request.household_id, request.kind) {
      every item_id in was.ruled_out { request.ruled_out.has(item_id) }
    }
  }

  before.all().to_list().all(((_, was)) => {
    (was.household_id, was.kind) != (request.household_id, request.kind)
      or was.ruled_out.all(id => request.ruled_out.has(id))
  })
}

pub fn is_lent_since(db: State, id: Text, loan: Loan, met: MetRequest) -> Bool {
  claim result == any other_id: Text {
    other_id > id
      and db.loans.row(other_id) is some(other)
      and (other.household_id, other.kind) == (loan.household_id, loan.kind)
      and met.made_on <= other.lent_on
  }

  all_loans = db.loans.all_with_key(it => it.household, loan.household_id).to_list()
  all_loans.any(
    ((other_id, other)) => other_id > id
      and other.kind == loan.kind
      and met.made_on <= other.lent_on
  )
}

pub fn has_withdrawn_since(db: State, id: Text, loan: Loan) -> Bool {
  later = db.diary.all().under(loan.household_id).after((loan.household_id, id)).values()
  later.any(entry => event_of(entry) is some(:request_withdrawn(kind)) and kind == loan.kind)
}
