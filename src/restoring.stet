// Bringing back the request that a loan met, because the loan is canceled or its item didn't suit.
import server/backend { User }
import ./book { Loan, MetRequest, Request }
import ./borrowed
import ./diary
import ./line
import ./promises
import ./rules/line_rules
import ./rules/restoring_rules
import ./state { State }

// The request that this loan met, unless it has come back once already, or would have left the line
// by now anyway.
pub fn request_to_restore(db: State, user: User, id: Str, loan: Loan) -> MetRequest? {
  claim if loan.met is some(was_met)
      and not loan.did_not_suit
      and not restoring_rules.is_lent_since(db, id, loan, was_met)
      and not restoring_rules.has_withdrawn_since(db, id, loan) {
    identical(result, loan.met)
  } else {
    result is none
  }

  met = try loan.met
  if loan.did_not_suit { return none }
  is_settled = is_lent_since(db, id, loan, met) or has_withdrawn_since(db, user, id, loan)
  if is_settled { none } else { met }
}

// A loan that's dated before the household asked wouldn't have met the request, so it doesn't
// count.
fn is_lent_since(db: State, id: Str, loan: Loan, met: MetRequest) -> Bool {
  claim result == restoring_rules.is_lent_since(db, id, loan, met)

  others = borrowed.others_of_kind(db, id, loan)
  others.any(((other_id, other)) => other_id > id and other.lent_on >= met.made_on)
}

fn has_withdrawn_since(db: State, user: User, id: Str, loan: Loan) -> Bool {
  claim result == restoring_rules.has_withdrawn_since(db, id, loan)

  entries = diary.since(db, user, loan.household_id, id)
  entries.any(entry => entry.event is :request_withdrawn(kind) and kind == loan.kind)
}

// Under its old id, the request is in its old place. A household that's in line again keeps the
// earlier place, and rules out whatever either request did.
pub fn restore(edit db: State, loan: Loan, met: MetRequest, did_not_suit: Bool = false) {
  claim promises.is_back_in_line((old db).requests, db.requests, loan, met, did_not_suit)
  claim every id: Text {
    if (old db).requests.row(id) is some(was) and db.requests.row(id) is some(request) {
      identical(request, was)
        or (line_rules.is_place_for(was, loan)
          and identical(request, Request { ..was, ruled_out: request.ruled_out }))
    }
  }

  Loan { household_id, kind, .. } = loan
  var place = met.id
  var request = Request { household_id, kind, made_on: met.made_on, ruled_out: met.ruled_out }

  // After a swap, the item may be on the list already.
  if did_not_suit and not met.ruled_out.has(loan.item_id) { request.ruled_out.push(loan.item_id) }
  if line.request_of(db, kind, household_id) is some(other_id) {
    other = db.requests.get(other_id) else panic("it was just found")
    db.requests.remove(other_id)
    request.ruled_out += other.ruled_out.filter(id => not request.ruled_out.has(id))
    if other_id <= place { (place, request.made_on) = (other_id, other.made_on) }
  }

  if db.requests.has(place) { panic("a request that's met leaves the line") }
  if line.request_of(db, kind, household_id) is not none {
    panic("a household has one place in each line")
  }

  db.requests.insert(place, request)
}
