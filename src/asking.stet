// Whom to ask first. This is worked out afresh whenever it's shown, for one kind of item, so it's
// right as soon as a guarantee ends or an item comes back.
import time { Date }

// An item that's out, with all that the choice depends on.
pub data Candidate {
  loan_id: Text,
  household_id: Text,
  item_id: Text,
  lent_on: Date,
  guaranteed_until: Date,  // This is the household's guarantee, which may come from another loan.
  is_offered: Bool,
}

// A waiting request, with the ids of the items that don't suit it.
pub data Need { household_id: Text, ruled_out: List<Text>, is_met_by_shelf: Bool }

// What's to be done for one waiting request.
pub type Step = take_from_shelf | ask(Candidate) | wait

// Whether a household may be asked for an item, and why. One that's `also_waiting` has asked for a
// second of the same kind, so it plainly needs the first.
pub type Standing = offered | unguaranteed | also_waiting | guaranteed

// `waiting` has the household of each request, with the one that has waited longest first.
pub fn standing(loan: Candidate, waiting: [Text], today: Date) -> Standing {
  if loan.is_offered { return :offered }
  if today <= loan.guaranteed_until { return :guaranteed }
  if waiting.has(loan.household_id) { :also_waiting } else { :unguaranteed }
}

pub fn Standing.may_be_asked(self) -> Bool { self is :offered | :unguaranteed }

// Every loan, with those that may be asked about first, in the order that `plan` takes them. The
// guaranteed ones are last, in the order that their guarantees end.
pub fn in_order(loans: [Candidate], waiting: [Text], today: Date) -> List<Candidate> {
  claim is_permutation(result, loans)
  claim every i in 0..result.size {
    every j in 0..i {
      if standing(result[i], waiting, today).may_be_asked() {
        standing(result[j], waiting, today).may_be_asked()
          and not comes_before(result[i], result[j])
      }
    }
  }

  loans.sorted_by(loan => {
    place = standing(loan, waiting, today)
    (Int(place), if place is :guaranteed { loan.guaranteed_until } else { loan.lent_on })
  })
}

// Returns a step for each request in `line`, in the same order.
pub fn plan(line: [Need], loans: [Candidate], today: Date) -> List<Step> {
  claim result.size == line.size

  // A household is never asked within its guaranteed period, unless it offered.
  claim every step in result {
    if step is :ask(loan) {
      loans.has(loan) and (loan.is_offered or loan.guaranteed_until < today)
    }
  }

  // Two requests never point to the same loan.
  claim every i in 0..result.size {
    every j in 0..i {
      if result[i] is :ask(later) and result[j] is :ask(earlier) {
        later.loan_id != earlier.loan_id
      }
    }
  }

  // Nobody is asked on behalf of a request that the shelf meets.
  claim every i in 0..result.size { (result[i] is :take_from_shelf) == line[i].is_met_by_shelf }

  // Each of the others gets the loan that comes first among those left that suit it, and waits only
  // if none is.
  claim every i in 0..result.size {
    line[i].is_met_by_shelf
      or is_first_choice(result[i], result[..i], line[i], households(line), loans, today)
  }

  waiting = line.map(need => need.household_id)
  var steps = List<Step>()
  for position, need in line {
    // The claims about the shelf and the order hold of the requests so far.
    invariant steps.size == position
    invariant every i in 0..position { (steps[i] is :take_from_shelf) == line[i].is_met_by_shelf }
    invariant every i in 0..position {
      line[i].is_met_by_shelf
        or is_first_choice(steps[i], steps[..i], line[i], waiting, loans, today)
    }

    steps.push(
      if need.is_met_by_shelf {
        :take_from_shelf
      } else {
        choose(steps, need, waiting, loans, today)
      }
    )
  }

  steps
}

// Chooses among the loans that suit, and that no `earlier` step has, whatever that leaves for those
// behind. A request never points to its own household's loan.
fn choose(earlier: [Step], need: Need, waiting: [Text], loans: [Candidate], today: Date) -> Step {
  claim is_first_choice(result, earlier, need, waiting, loans, today)

  left = loans.filter(loan => {
    standing(loan, waiting, today).may_be_asked()
      and loan.household_id != need.household_id
      and not need.ruled_out.has(loan.item_id)
      and not earlier.any(step => step is :ask(taken) and taken.loan_id == loan.loan_id)
  })

  :ask(left.min_by(loan => (not loan.is_offered, loan.lent_on)) else return :wait)
}

// ## The order, as the claims state it

spec fn is_first_choice(
  step: Step,
  earlier: [Step],
  need: Need,
  waiting: [Text],
  loans: [Candidate],
  today: Date,
) -> Bool {
  match step {
    :take_from_shelf => false
    :wait => every other in loans {
      not could_ask(other, need, waiting, today) or is_taken(other, earlier)
    }
    :ask(chosen) => loans.has(chosen)
      and could_ask(chosen, need, waiting, today)
      and not is_taken(chosen, earlier)
      and every other in loans {
        not could_ask(other, need, waiting, today)
          or is_taken(other, earlier)
          or not comes_before(other, chosen)
      }
  }
}

spec fn households(line: [Need]) -> [Text] { line.map(need => need.household_id) }

spec fn could_ask(loan: Candidate, need: Need, waiting: [Text], today: Date) -> Bool {
  loan.household_id != need.household_id
    and not need.ruled_out.has(loan.item_id)
    and (loan.is_offered or (loan.guaranteed_until < today and not waiting.has(loan.household_id)))
}

spec fn is_taken(loan: Candidate, steps: [Step]) -> Bool {
  any step in steps { step is :ask(chosen) and chosen.loan_id == loan.loan_id }
}

spec fn comes_before(first: Candidate, second: Candidate) -> Bool {
  if first.is_offered == second.is_offered {
    first.lent_on < second.lent_on
  } else {
    first.is_offered
  }
}
