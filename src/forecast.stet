// The day that's told to each request that has nothing on the shelf and nobody to ask. This has no
// say in who is asked.
import time { Date }
import ./asking { Candidate, Step }
import ./book { Kind, Request }
import ./line
import ./promises
import ./state { State }

// Returns the last day of the guarantee that each request waits for, given the line's `steps`.
pub fn days(db: State, kind: Kind, steps: [Step], today: Date) -> List<Date?> {
  proved require steps.size == promises.line_for(db, kind).size
  claim promises.is_forecast(db, kind, today, steps.map(line.target_of), result)

  waiting = line.waiting_households(db, kind)
  running = line.candidates(db, kind).filter(loan => {
    not loan.is_offered and today <= loan.guaranteed_until and not waiting.has(loan.household_id)
  })

  // A loan that the book lets a request wait for is among those.
  prove every id: Text {
    every place in 0..steps.size {
      if db.loans.row(id) is some(loan) and promises.may_wait_for(db, kind, today, loan, place) {
        any candidate in running {
          (candidate.loan_id, candidate.item_id) == (id, loan.item_id)
            and promises.is_last_guaranteed_day(db, loan, candidate.guaranteed_until)
        }
      }
    }
  }

  taken = share_out(line.requests(db, kind), steps, running)
  told = taken.map(loan => loan?.guaranteed_until)
  spec loan_ids = taken.map(loan => loan?.loan_id)
  prove promises.are_real_days(db, kind, loan_ids, told)
  prove every i in 0..steps.size {
    every other in running {
      if steps[i] is :wait and not promises.line_for(db, kind)[i].1.ruled_out.has(other.item_id) {
        (any j in 0..i { loan_ids[j] == other.loan_id })
          or (told[i] is some(day) and day <= other.guaranteed_until)
      }
    }
  }

  prove promises.are_earliest_days(db, kind, today, steps.map(line.target_of), loan_ids, told)
  told
}

// Going down the line, each request that waits takes the loan that ends first among those left that
// suit it, and the older of two that end together.
fn share_out(requests: [(Text, Request)], steps: [Step], running: [Candidate]) -> List<Candidate?> {
  proved require steps.size == requests.size
  claim result.size == steps.size and every i in 0..steps.size {
    is_first_to_end(result[i], result[..i], requests[i].1, steps[i], running)
  }

  var left: List<Candidate> = running, taken = List<Candidate?>()
  for position, (_, request) in requests {
    invariant taken.size == position
    invariant every loan: Candidate {
      left.has(loan) == (running.has(loan) and not is_taken(loan, taken))
    }

    invariant every i in 0..position {
      is_first_to_end(taken[i], taken[..i], requests[i].1, steps[i], running)
    }

    suiting =
      left.filter(loan => steps[position] is :wait and not request.ruled_out.has(loan.item_id))
    first: Candidate? = suiting.min_by(loan => (loan.guaranteed_until, loan.lent_on))
    if first is some(chosen) { left.retain(loan => loan.loan_id != chosen.loan_id) }
    taken.push(first)
  }

  taken
}

spec fn is_first_to_end(
  first: Candidate?,
  earlier: [Candidate?],
  request: Request,
  step: Step,
  running: [Candidate],
) -> Bool {
  (if first is some(chosen) {
    step is :wait
      and running.has(chosen)
      and not request.ruled_out.has(chosen.item_id)
      and not is_taken(chosen, earlier)
  })
    and every other in running {
      if step is :wait
          and not request.ruled_out.has(other.item_id)
          and not is_taken(other, earlier) {
        first is some(chosen) and chosen.guaranteed_until <= other.guaranteed_until
      }
    }
}

spec fn is_taken(loan: Candidate, taken: [Candidate?]) -> Bool {
  any other in taken { other?.loan_id == loan.loan_id }
}
