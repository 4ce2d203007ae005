// How a request joins the line, changes and leaves it.
import ../book { Loan, Request }
import ../state { State }
import ./diary_rules { diary_gains_entry, event_of }
import ./readings { any_loan_change, any_request_change }
import ./restoring_rules { is_restored }

// The order of the ids is the order of the line. The one way back in is by giving up a loan.
pub fn requests_join_the_end(before: State, after: State) -> Bool {
  after.requests.all_changes(before.requests, (id, old_request, new_request) => {
    (none, some(request)) = (old_request, new_request) else return true
    before.requests.all().after(id).count() == 0 or is_restored(before, after, id, request)
  })
}

// Otherwise a request could be handed on, or moved to another line, with its place.
pub fn requests_are_fixed(before: State, after: State) -> Bool {
  after.requests.all_changes(before.requests, (_, old_request, new_request) => {
    (some(was), some(request)) = (old_request, new_request) else return true
    household_id = was.household_id
    (request.household_id, request.kind, request.made_on) == (household_id, was.kind, was.made_on)
      and (request.ruled_out == was.ruled_out or diary_gains_entry(before, after, household_id))
  })
}

// The line is in the order of its ids, so rows that are left alone keep their order.
pub fn ruling_out_moves_nobody(before: State, after: State) -> Bool {
  after.requests.all_changes(before.requests, (id, old_request, new_request) => {
    old_request is none
      or new_request is none
      or after.requests.all_changes(before.requests, (other_id, _, _) => other_id == id)
  })
}

pub fn requests_get_what_suits(before: State, after: State) -> Bool {
  after.loans.all_changes(before.loans, (_, old_loan, new_loan) => {
    (none, some(loan)) = (old_loan, new_loan) else return true
    after.requests.all_changes(before.requests, (_, old_request, _) => {
      request = old_request else return true
      not (is_met_by(request, loan) and request.ruled_out.has(loan.item_id))
    })
  })
}

// If the request stayed, someone would be asked for an item that's no longer needed.
pub fn loans_meet_requests(before: State, after: State) -> Bool {
  after.loans.all_changes(before.loans, (_, old_loan, new_loan) => {
    (none, some(loan)) = (old_loan, new_loan) else return true
    was_waiting = before.requests.all().keys().any(id => is_met_by(before.requests.get(id), loan))
    if not was_waiting { return true }
    any_request_change(before, after, (_, old_request, new_request) => {
      new_request is none and is_met_by(old_request, loan)
    })
  })
}

// A place in line is only given up for an item, by the household's wish, or for an earlier place.
pub fn requests_keep_their_place(before: State, after: State) -> Bool {
  after.requests.all_changes(before.requests, (id, old_request, new_request) => {
    (some(request), none) = (old_request, new_request) else return true
    is_met = any_loan_change(before, after, (old_loan, new_loan) => {
      (none, some(loan)) = (old_loan, new_loan) else return false
      is_met_by(request, loan)
    })

    has_earlier_place = any_request_change(before, after, (other_id, _, new_other) => {
      other = new_other else return false
      other_id < id and (other.household_id, other.kind) == (request.household_id, request.kind)
    })

    is_withdrawn(before, after, request) or is_met or has_earlier_place
  })
}

fn is_withdrawn(before: State, after: State, request: Request) -> Bool {
  household_id = request.household_id
  diary_gains_entry(before, after, household_id)
    and after.diary.all_changes(before.diary, (key, _, entry) => {
      key.0 != household_id
        or (event_of(entry) is some(:request_withdrawn(kind)) and kind == request.kind)
    })
}

pub fn households_wait_once(before: State, after: State) -> Bool {
  after.requests.all_changes(before.requests, (id, old_request, new_request) => {
    request = new_request else return true
    if old_request is some(was)
        and (was.household_id, was.kind) == (request.household_id, request.kind) {
      return true
    }

    after.requests.all().keys().all(other_id => {
      other = after.requests.get(other_id) else return true
      other_id == id or other.household_id != request.household_id or other.kind != request.kind
    })
  })
}

// A loan that's dated before the household asked is of something that it had already.
pub fn is_met_by(waiting: Request?, loan: Loan) -> Bool {
  is_place_for(waiting, loan) and waiting is some(request) and request.made_on <= loan.lent_on
}

// Whether this request is by the loan's household, for the loan's kind.
pub fn is_place_for(waiting: Request?, loan: Loan) -> Bool {
  request = waiting else return false
  (request.household_id, request.kind) == (loan.household_id, loan.kind)
}
