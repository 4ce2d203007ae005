// What a volunteer has to be told, given the saved book. The claims on the queries are stated in
// these terms. None of it is run, and it calls none of the code that it judges.
import time { Date }
import server/backend { User }
import ./book { Kind, Loan, MetRequest, Request, Requests }
import ./roles { Role }
import ./state { State }

// Whether this is the household's own volunteer, or the coordinator.
pub spec fn may_see(db: State, user: User, household_id: Str) -> Bool {
  db.households.row(household_id) is some(row)
    and (row.owner == user.id or user.role >= Role.coordinator.rank())
}

// What one request points to.
pub type Target = shelf | loan(id: Text) | nothing

// The requests for this kind, with their ids, and with the one that was made first at the front.
pub spec fn line_for(db: State, kind: Kind) -> [(Text, Request)] {
  db.requests.entries().filter(((_, request)) => request.kind == kind)
}

pub spec fn lists_of(waiting: [(Text, Request)]) -> [List<Text>] {
  waiting.map(((_, request)) => request.ruled_out)
}

// The ids of the items of this kind that are fit to lend, and aren't out on any loan.
pub spec fn on_shelf(db: State, kind: Kind) -> [Text] {
  free = db.items.entries().filter(((id, item)) => {
    item.kind == kind and item.condition is :usable and not is_out(db, id)
  })

  free.map(((id, _)) => id)
}

// Whether this item is one of those.
pub spec fn is_free(db: State, kind: Kind, item_id: Text) -> Bool {
  db.items.row(item_id) is some(item)
    and item.kind == kind
    and item.condition is :usable
    and not is_out(db, item_id)
}

pub spec fn is_out(db: State, item_id: Text) -> Bool {
  any id: Text {
    db.loans.row(id) is some(loan) and loan.item_id == item_id and loan.returned_on is none
  }
}

// `targets` has one for each request in the line.
pub spec fn is_fair(db: State, kind: Kind, today: Date, targets: [Target]) -> Bool {
  targets.size == line_for(db, kind).size
    and uses_shelf_first(db, kind, targets)
    and asks_only_who_may_be_asked(db, kind, today, targets)
    and asks_each_once(targets)
    and passes_nobody_over(db, kind, today, targets)
}

pub spec fn uses_shelf_first(db: State, kind: Kind, targets: [Target]) -> Bool {
  is_share_of_shelf(
    lists_of(line_for(db, kind)),
    on_shelf(db, kind),
    targets.map(it => it is :shelf),
  )
}

pub spec fn asks_only_who_may_be_asked(
  db: State,
  kind: Kind,
  today: Date,
  targets: [Target],
) -> Bool {
  every i in 0..targets.size {
    if targets[i] is :loan(id) {
      db.loans.row(id) is some(loan) and may_ask(db, kind, today, loan, i)
    }
  }
}

pub spec fn asks_each_once(targets: [Target]) -> Bool {
  every i in 0..targets.size {
    every j in 0..i {
      if targets[i] is :loan(_) { targets[j] != targets[i] }
    }
  }
}

// Any loan in the book that could be asked for on a request's behalf has gone to an earlier
// request, or else this one points to a loan that's no later in the order.
pub spec fn passes_nobody_over(db: State, kind: Kind, today: Date, targets: [Target]) -> Bool {
  every i in 0..targets.size {
    every other_id: Text {
      if targets[i] is not :shelf
          and db.loans.row(other_id) is some(other)
          and may_ask(db, kind, today, other, i) {
        (any j in 0..i { targets[j] == :loan(other_id) })
          or (targets[i] is :loan(id)
            and db.loans.row(id) is some(chosen)
            and not comes_before(other, chosen))
      }
    }
  }
}

// Whether this loan could be asked for, on behalf of the request at `place` in the line.
pub spec fn may_ask(db: State, kind: Kind, today: Date, loan: Loan, place: Int) -> Bool {
  is_open_to_asking(db, kind, today, loan)
    and line_for(db, kind).get(place) is some((_, request))
    and request.household_id != loan.household_id
    and not request.ruled_out.has(loan.item_id)
}

pub spec fn is_open_to_asking(db: State, kind: Kind, today: Date, loan: Loan) -> Bool {
  wants_a_second = any (_, request) in line_for(db, kind) {
    request.household_id == loan.household_id
  }

  loan.kind == kind
    and loan.returned_on is none
    and (loan.offered_on is not none or not (is_guaranteed(db, loan, today) or wants_a_second))
}

// Whether this loan's household has been promised this day, on any loan of the same kind that it
// has or has had.
pub spec fn is_guaranteed(db: State, loan: Loan, day: Date) -> Bool {
  any id: Text {
    db.loans.row(id) is some(other)
      and (other.household_id, other.kind) == (loan.household_id, loan.kind)
      and day <= other.own_day
  }
}

pub spec fn is_last_guaranteed_day(db: State, loan: Loan, last: Date) -> Bool {
  every day: Date { is_guaranteed(db, loan, day) == (day <= last) }
}

// Offers come first, and then the oldest loans.
pub spec fn comes_before(first: Loan, second: Loan) -> Bool {
  if (first.offered_on is none) == (second.offered_on is none) {
    first.lent_on < second.lent_on
  } else {
    first.offered_on is not none
  }
}

// The loan's household has the place of the request that it met, or an earlier one. It rules out
// all that either request did, and the loan's item if that didn't suit.
pub spec fn is_back_in_line(
  before: Requests,
  after: Requests,
  loan: Loan,
  met: MetRequest,
  did_not_suit: Bool,
) -> Bool {
  opaque
  any place: Text {
    place <= met.id
      and after.row(place) is some(request)
      and (request.household_id, request.kind) == (loan.household_id, loan.kind)
      and (not did_not_suit or request.ruled_out.has(loan.item_id))
      and (every item_id in met.ruled_out { request.ruled_out.has(item_id) })
      and every id: Text {
        if before.row(id) is some(was)
            and (was.household_id, was.kind) == (loan.household_id, loan.kind) {
          every item_id in was.ruled_out { request.ruled_out.has(item_id) }
        }
      }
  }
}

// ## The day that a request is told
// `days` has the day, if any, that each request in the line is told, and `loan_ids` has the loan
// that each of those comes from.

pub spec fn is_forecast(
  db: State,
  kind: Kind,
  today: Date,
  targets: [Target],
  days: [Date?],
) -> Bool {
  any loan_ids: List<Text?> {
    are_real_days(db, kind, loan_ids, days)
      and are_earliest_days(db, kind, today, targets, loan_ids, days)
  }
}

// No two requests are told a day from the same loan, or from one that couldn't then be asked for on
// their behalf.
pub spec fn are_real_days(db: State, kind: Kind, loan_ids: [Text?], days: [Date?]) -> Bool {
  loan_ids.size == days.size and every i in 0..days.size {
    if days[i] is some(day) {
      loan_ids[i] is some(id)
        and db.loans.row(id) is some(loan)
        and is_last_guaranteed_day(db, loan, day)
        and (every later: Date { later <= day or may_ask(db, kind, later, loan, i) })
        and every j in 0..i { loan_ids[j] != id }
    } else {
      loan_ids[i] is none
    }
  }
}

// Only a request that points to nothing takes a loan. Any other that it could wait for has gone to
// a request ahead, or else is guaranteed for at least as long.
pub spec fn are_earliest_days(
  db: State,
  kind: Kind,
  today: Date,
  targets: [Target],
  loan_ids: [Text?],
  days: [Date?],
) -> Bool {
  targets.size == days.size and every i in 0..days.size {
    (if loan_ids[i] is some(id) {
      targets[i] is :nothing
        and db.loans.row(id) is some(loan)
        and may_wait_for(db, kind, today, loan, i)
    })
      and every other_id: Text {
        if targets[i] is :nothing
            and db.loans.row(other_id) is some(other)
            and may_wait_for(db, kind, today, other, i) {
          (any j in 0..i { loan_ids[j] == other_id })
            or (days[i] is some(day) and is_guaranteed(db, other, day))
        }
      }
  }
}

// Whether the request at `place` in the line could be told the end of this loan's guarantee.
pub spec fn may_wait_for(db: State, kind: Kind, today: Date, loan: Loan, place: Int) -> Bool {
  loan.kind == kind
    and loan.returned_on is none
    and loan.offered_on is none
    and is_guaranteed(db, loan, today)
    and (every (_, waiting) in line_for(db, kind) { waiting.household_id != loan.household_id })
    and line_for(db, kind).get(place) is some((_, request))
    and not request.ruled_out.has(loan.item_id)
}

// ## The shelf
// `line` has the ids of the items that each request rules out, and `shelf` the ids of those on it.

// Whether the shelf, without this item, would still meet every request that it meets now, apart
// from one that the loan meets.
pub spec fn is_in_turn(db: State, kind: Kind, item_id: Text, met_id: Text?) -> Bool {
  opaque
  (waiting, shelf) = (line_for(db, kind), on_shelf(db, kind))
  every id: Text {
    if is_met(waiting, shelf, id) and id != met_id {
      is_met(waiting.filter(((other, _)) => other != met_id), shelf.filter(it => it != item_id), id)
    }
  }
}

pub spec fn is_met_by_shelf(db: State, kind: Kind, id: Text) -> Bool {
  opaque
  is_met(line_for(db, kind), on_shelf(db, kind), id)
}

// Whether the shelf meets the request that has this id.
pub spec fn is_met(waiting: [(Text, Request)], shelf: [Text], id: Text) -> Bool {
  opaque
  any share: List<Bool> {
    is_share_of_shelf(lists_of(waiting), shelf, share)
      and any i in 0..waiting.size { share[i] and waiting[i].0 == id }
  }
}

// Going down the line, the shelf meets a request just when it can.
pub spec fn is_share_of_shelf(line: [List<Text>], shelf: [Text], is_met: [Bool]) -> Bool {
  is_met.size == line.size
    and every i in 0..line.size { is_met[i] == can_meet(line, shelf, is_met[..i]) }
}

// Whether the next request, and all those `ahead` of it that are met, can each have a different
// item that suits, in any arrangement.
pub spec fn can_meet(line: [List<Text>], shelf: [Text], ahead: [Bool]) -> Bool {
  any holders: List<Int?> {
    is_arrangement(line, shelf, holders)
      and holders.has(some(ahead.size))
      and every i in 0..ahead.size {
        if ahead[i] { holders.has(some(i)) }
      }
  }
}

// `holders` has the place in line of the one request, if any, that each item goes to.
pub spec fn is_arrangement(line: [List<Text>], shelf: [Text], holders: [Int?]) -> Bool {
  holders.size == shelf.size and every item in 0..shelf.size {
    if holders[item] is some(i) { 0 <= i < line.size and not line[i].has(shelf[item]) }
  }
}
