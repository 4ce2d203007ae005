// The waiting list as a volunteer sees it, with what's to be done for each request.
import time { Date }
import server/backend { Now, User }
import ../share/days { village_date }
import ./access { ShownHousehold }
import ./asking { Candidate, Standing, Step }
import ./book { Kind }
import ./diary
import ./line
import ./loans { ShownLoan }
import ./state { State }

pub data Borrowing { household: ShownHousehold, loan: ShownLoan }

// `wait` has the day on which the next guarantee ends, if one is running.
pub type ShownStep = take_from_shelf | ask(Borrowing) | wait(until: Date?)

// `note` is blank if it's another volunteer's household.
pub data ShownRequest {
  key id: Text,
  kind: Kind,
  position: Int,  // The first in line is 1.
  household: ShownHousehold,
  days_waited: Int,
  note: Text,
  step: ShownStep,
}

// Each kind's requests are in the order of its line.
export query requests(user: User, db: State, now: Now) -> List<ShownRequest> {
  Kind.all.flat_map(kind => requests_for(db, user, kind, village_date(now)))
}

fn requests_for(db: State, user: User, kind: Kind, today: Date) -> List<ShownRequest> {
  steps = line.steps(db, kind, today)
  var shown = List<ShownRequest>()
  for index, (id, request) in line.requests(db, kind) {
    shown.push(ShownRequest {
      id,
      kind,
      position: index + 1,
      household: access.shown_household(db, user, request.household_id),
      days_waited: time.days_between(request.made_on, today),
      note: diary.note_of(db, user, request.household_id, id),
      step: shown_step(db, user, kind, steps[index], today),
    })
  }

  shown
}

fn shown_step(db: State, user: User, kind: Kind, step: Step, today: Date) -> ShownStep {
  match step {
    :take_from_shelf => :take_from_shelf
    :ask(chosen) => :ask(borrowing(db, user, chosen, today))
    :wait => :wait(next_guarantee_to_end(db, kind, today))
  }
}

pub data Place { borrowing: Borrowing, standing: Standing }

// Everything that's lent, so that anyone can see who would be asked next, and why.
export query order_of_asking(user: User, db: State, now: Now) -> List<Place> {
  today = village_date(now)
  Kind.all.flat_map(kind => {
    households = line.waiting_households(db, kind)
    asking.in_order(line.candidates(db, kind), households, today).map(loan => Place {
      borrowing: borrowing(db, user, loan, today),
      standing: asking.standing(loan, households, today),
    })
  })
}

fn borrowing(db: State, user: User, candidate: Candidate, today: Date) -> Borrowing {
  loan = db.loans.get(candidate.loan_id) else panic("a candidate is a saved loan")
  Borrowing {
    household: access.shown_household(db, user, loan.household_id),
    loan: loans.shown(db, candidate.loan_id, loan, today),
  }
}

fn next_guarantee_to_end(db: State, kind: Kind, today: Date) -> Date? {
  running =
    line.candidates(db, kind).filter(loan => not loan.is_offered and today <= loan.guaranteed_until)
  running.map(loan => loan.guaranteed_until).min()
}
