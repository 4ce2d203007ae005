// The line for one kind of item: who is waiting, what's on the shelf, and what's out.
import time { Date }
import ./asking { Candidate, Need, Step }
import ./book { Kind, Loan, Request }
import ./equipment
import ./guarantees
import ./promises { Target }
import ./shelf
import ./state { State }

// These have their ids, and the one that has waited longest is first.
pub fn requests(db: State, kind: Kind) -> List<(Text, Request)> {
  claim result == promises.line_for(db, kind)

  db.requests.all().to_list().filter(((_, request)) => request.kind == kind)
}

pub fn waiting_households(db: State, kind: Kind) -> List<Text> {
  claim result == promises.line_for(db, kind).map(((_, request)) => request.household_id)

  requests(db, kind).map(((_, request)) => request.household_id)
}

// The id of this household's request, if it has one.
pub fn request_of(db: State, kind: Kind, household_id: Str) -> Text? {
  claim if result is some(id) {
    db.requests.row(id) is some(found) and (found.household_id, found.kind) == (household_id, kind)
  } else {
    every id: Text {
      if db.requests.row(id) is some(other) {
        other.household_id != household_id or other.kind != kind
      }
    }
  }

  requests(db, kind).first_where(((_, request)) => request.household_id == household_id)?.0
}

// The ids of the items that could be lent now.
fn on_shelf(db: State, kind: Kind) -> List<Text> {
  claim result == promises.on_shelf(db, kind)

  items = db.items.all().to_list()
  free = items.filter(((id, item)) => item.kind == kind and equipment.is_on_shelf(db, id))
  free.map(((id, _)) => id)
}

// One for each of `requests`.
fn needs(db: State, kind: Kind) -> List<Need> {
  spec saved = promises.line_for(db, kind)
  claim result.size == saved.size and every i in 0..saved.size {
    result[i].household_id == saved[i].1.household_id
      and result[i].ruled_out == saved[i].1.ruled_out
  }

  claim promises.is_share_of_shelf(
    promises.lists_of(saved),
    promises.on_shelf(db, kind),
    result.map(need => need.is_met_by_shelf),
  )

  waiting = requests(db, kind)
  is_met = shelf.meets(waiting.map(((_, request)) => request.ruled_out), on_shelf(db, kind))
  List.filled_by(waiting.size, i => Need {
    household_id: waiting[i].1.household_id,
    ruled_out: waiting[i].1.ruled_out,
    is_met_by_shelf: is_met[i],
  })
}

// Whether a volunteer may lend this item, on a loan that meets the request `met_id` or else none.
pub fn is_in_turn(db: State, kind: Kind, item_id: Text, met_id: Text?) -> Bool {
  claim result == promises.is_in_turn(db, kind, item_id, met_id)

  (waiting, items) = (requests(db, kind), on_shelf(db, kind))
  still_met =
    shelf.met_requests(waiting.filter(((id, _)) => id != met_id), items.filter(id => id != item_id))
  shelf.met_requests(waiting, items).all(id => id == met_id or still_met.has(id))
}

pub fn candidates(db: State, kind: Kind) -> List<Candidate> {
  claim every candidate in result {
    db.loans.row(candidate.loan_id) is some(loan)
      and loan.kind == kind
      and loan.returned_on is none
      and candidate == as_candidate(db, candidate.loan_id, loan)
      and promises.is_last_guaranteed_day(db, loan, candidate.guaranteed_until)
  }

  claim every id: Text {
    if db.loans.row(id) is some(loan) and loan.kind == kind and loan.returned_on is none {
      result.has(as_candidate(db, id, loan))
    }
  }

  out = db.loans.all()
    .to_list()
    .filter(((_, loan)) => loan.kind == kind and loan.returned_on is none)
  out.map(((id, loan)) => Candidate {
    loan_id: id,
    household_id: loan.household_id,
    item_id: loan.item_id,
    lent_on: loan.lent_on,
    guaranteed_until: guarantees.guaranteed_until_for(db, loan),
    is_offered: loan.offered_on is not none,
  })
}

// A step for each of `requests`.
pub fn steps(db: State, kind: Kind, today: Date) -> List<Step> {
  // Going by the saved loans themselves, nobody is asked for something that they've given back, for
  // the wrong kind of thing, or within their guarantee unless they offered.
  claim every step in result {
    if step is :ask(chosen) {
      db.loans.row(chosen.loan_id) is some(loan)
        and loan.kind == kind
        and loan.returned_on is none
        and (loan.offered_on is not none or not promises.is_guaranteed(db, loan, today))
    }
  }

  claim promises.is_fair(db, kind, today, result.map(target_of))

  (waiting, out) = (waiting_households(db, kind), candidates(db, kind))

  // A loan that the book leaves open to asking is also open to the plan.
  prove every id: Text {
    if db.loans.row(id) is some(loan) and promises.is_open_to_asking(db, kind, today, loan) {
      out.has(as_candidate(db, id, loan))
        and (loan.offered_on is not none
          or (guarantees.guaranteed_until_for(db, loan) < today
            and not waiting.has(loan.household_id)))
    }
  }

  in_line = needs(db, kind)
  prove in_line.map(need => need.household_id) == waiting
  planned = asking.plan(in_line, out, today)
  prove planned.map(target_of).map(it => it is :shelf) == in_line.map(need => need.is_met_by_shelf)
  prove promises.asks_only_who_may_be_asked(db, kind, today, planned.map(target_of))
  prove promises.passes_nobody_over(db, kind, today, planned.map(target_of))
  planned
}

pub spec fn target_of(step: Step) -> Target {
  match step {
    :take_from_shelf => :shelf
    :ask(chosen) => :loan(chosen.loan_id)
    :wait => :nothing
  }
}

spec fn as_candidate(db: State, id: Text, loan: Loan) -> Candidate {
  Candidate {
    loan_id: id,
    household_id: loan.household_id,
    item_id: loan.item_id,
    lent_on: loan.lent_on,
    guaranteed_until: guarantees.guaranteed_until_for(db, loan),
    is_offered: loan.offered_on is not none,
  }
}

// What's left of the line and the shelf once an item has been lent, by a loan or a swap.
pub proof fn lending_leaves(before: State, after: State, kind: Kind, item_id: Text, met_id: Text?) {
  require every id: Text {
    identical(after.requests.row(id), if id == met_id { none } else { before.requests.row(id) })
  }

  require every id: Text {
    promises.is_free(after, kind, id) == (id != item_id and promises.is_free(before, kind, id))
  }

  claim identical(
    promises.line_for(after, kind),
    promises.line_for(before, kind).filter(((id, _)) => id != met_id),
  )
  claim identical(
    promises.on_shelf(after, kind),
    promises.on_shelf(before, kind).filter(id => id != item_id),
  )

  same_members_sorted(
    promises.line_for(after, kind),
    promises.line_for(before, kind).filter(((id, _)) => id != met_id),
    (a, b) => a.0 < b.0,
  )

  prove every id: Text {
    promises.on_shelf(before, kind).has(id) == promises.is_free(before, kind, id)
  }

  prove every id: Text {
    promises.on_shelf(after, kind).has(id) == promises.is_free(after, kind, id)
  }

  same_members_sorted(
    promises.on_shelf(after, kind),
    promises.on_shelf(before, kind).filter(id => id != item_id),
    (a, b) => a < b,
  )
}
