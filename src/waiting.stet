// The waiting list as a volunteer sees it, with what's to be done for each request.
import time { Date }
import server/backend { Now, User }
import ../share/days { village_date }
import ./access { ShownHousehold }
import ./asking { Candidate, Standing, Step }
import ./book { Kind, Request }
import ./diary
import ./equipment
import ./forecast
import ./line
import ./loans { ShownLoan }
import ./promises { Target }
import ./state { State }

pub data Borrowing { household: ShownHousehold, loan: ShownLoan }

// `wait` has the last day of the guarantee that this request waits for, if one is left for it.
pub type ShownStep = take_from_shelf | ask(Borrowing) | wait(until: Date?) | nothing_suits

pub data RuledOut { key id: Text, label: Text }

// `note` is blank, and `ruled_out` is empty, if it's another volunteer's household.
pub data ShownRequest {
  key id: Text,
  kind: Kind,
  position: Int,  // The first in line is 1.
  household: ShownHousehold,
  days_waited: Int,
  note: Text,
  ruled_out: List<RuledOut>,
  step: ShownStep,
}

// Each kind's requests are in the order of its line.
export query requests(user: User, db: State, now: Now) -> List<ShownRequest> {
  claim succeeds and every kind: Kind {
    is_line_of(db, user, kind, village_date(now), only(kind, result))
  }

  claim succeeds and does_no_harm(db, village_date(now), result)

  today = village_date(now)
  wheelchairs = requests_for(db, user, :wheelchair, today)
  walkers = requests_for(db, user, :walker, today)
  beds = requests_for(db, user, :bed, today)
  proof lines_stay_apart(wheelchairs, walkers, beds)
  wheelchairs + walkers + beds
}

fn requests_for(db: State, user: User, kind: Kind, today: Date) -> List<ShownRequest> {
  claim is_line_of(db, user, kind, today, result)
  claim does_no_harm(db, today, result)
  claim every request in result {
    request.kind == kind
      and if request.step is :ask(asked) { db.loans.row(asked.loan.version.id)?.kind == kind }
  }

  steps = line.steps(db, kind, today)
  days = forecast.days(db, kind, steps, today)
  var shown = List<ShownRequest>()
  for index, (id, request) in line.requests(db, kind) {
    invariant shown.size == index
    invariant every i in 0..index {
      shows_request(db, user, kind, i, shown[i])
        and target_of(shown[i]) == line.target_of(steps[i])
        and day_of(shown[i]) == days[i]
    }

    shown.push(ShownRequest {
      id,
      kind,
      position: index + 1,
      household: access.shown_household(db, user, request.household_id),
      days_waited: time.days_between(request.made_on, today),
      note: diary.note_of(db, user, request.household_id, id),
      ruled_out: shown_list(db, user, request),
      step: shown_step(db, user, request, steps[index], days[index], today),
    })
  }

  prove shown.map(target_of) == steps.map(line.target_of) and shown.map(day_of) == days
  shown
}

fn shown_list(db: State, user: User, request: Request) -> List<RuledOut> {
  claim result.is_empty() or promises.may_see(db, user, request.household_id)

  item_ids = access.ruled_out_by(db, user, request)
  item_ids.map(id => RuledOut { id, label: equipment.thing(db, id).label })
}

fn shown_step(
  db: State,
  user: User,
  request: Request,
  step: Step,
  until: Date?,
  today: Date,
) -> ShownStep {
  match step {
    :take_from_shelf => :take_from_shelf
    :ask(chosen) => :ask(borrowing(db, user, chosen, today))
    :wait if until is none and rules_out_everything(db, request) => :nothing_suits
    :wait => :wait(until)
  }
}

// A request that rules nothing out is simply waiting, even if the village has none of its kind.
fn rules_out_everything(db: State, request: Request) -> Bool {
  not request.ruled_out.is_empty()
    and equipment.in_use(db, request.kind).all(id => request.ruled_out.has(id))
}

pub data Place { borrowing: Borrowing, standing: Standing }

// Everything that's lent, so that anyone can see who would be asked next, and why.
export query order_of_asking(user: User, db: State, now: Now) -> List<Place> {
  today = village_date(now)
  Kind.all.flat_map(kind => places_for(db, user, kind, today))
}

fn places_for(db: State, user: User, kind: Kind, today: Date) -> List<Place> {
  // A loan is marked as one to ask about just when the book allows that.
  claim every place in result {
    shows_loan(db, user, place.borrowing)
      and db.loans.row(place.borrowing.loan.version.id) is some(loan)
      and place.standing.may_be_asked() == promises.is_open_to_asking(db, kind, today, loan)
  }

  // Those come before the rest, with offers first and then the oldest.
  claim every i in 0..result.size {
    every j in 0..i {
      if result[i].standing.may_be_asked()
          and db.loans.row(result[i].borrowing.loan.version.id) is some(later)
          and db.loans.row(result[j].borrowing.loan.version.id) is some(earlier) {
        result[j].standing.may_be_asked() and not promises.comes_before(later, earlier)
      }
    }
  }

  // No loan that's out is missing.
  claim every id: Text {
    if db.loans.row(id) is some(loan) and loan.kind == kind and loan.returned_on is none {
      any place in result { place.borrowing.loan.version.id == id }
    }
  }

  households = line.waiting_households(db, kind)
  asking.in_order(line.candidates(db, kind), households, today).map(loan => Place {
    borrowing: borrowing(db, user, loan, today),
    standing: asking.standing(loan, households, today),
  })
}

fn borrowing(db: State, user: User, candidate: Candidate, today: Date) -> Borrowing {
  claim result.loan.version.id == candidate.loan_id and shows_loan(db, user, result)

  loan = db.loans.get(candidate.loan_id) else panic("a candidate is a saved loan")
  Borrowing {
    household: access.shown_household(db, user, loan.household_id),
    loan: loans.shown(db, candidate.loan_id, loan, today),
  }
}

// ## What's sent, as the claims state it

// No household is asked twice about one loan, within its guarantee without having offered, or for
// an item that the request rules out. This leaves out the order of asking, so that it still holds
// if that's wrong.
spec fn does_no_harm(db: State, today: Date, shown: [ShownRequest]) -> Bool {
  every i in 0..shown.size {
    if target_of(shown[i]) is :loan(id) {
      db.loans.row(id) is some(loan)
        and (loan.offered_on is not none or not promises.is_guaranteed(db, loan, today))
        and db.requests.row(shown[i].id) is some(request)
        and not request.ruled_out.has(loan.item_id)
        and every j in 0..i { target_of(shown[j]) != :loan(id) }
    }
  }
}

spec fn is_line_of(db: State, user: User, kind: Kind, today: Date, shown: [ShownRequest]) -> Bool {
  promises.is_fair(db, kind, today, shown.map(target_of))
    and promises.is_forecast(db, kind, today, shown.map(target_of), shown.map(day_of))
    and every i in 0..shown.size { shows_request(db, user, kind, i, shown[i]) }
}

spec fn target_of(request: ShownRequest) -> Target {
  match request.step {
    :take_from_shelf => :shelf
    :ask(asked) => :loan(asked.loan.version.id)
    :wait(_) | :nothing_suits => :nothing
  }
}

spec fn day_of(request: ShownRequest) -> Date? {
  if request.step is :wait(day) { day } else { none }
}

spec fn shows_request(db: State, user: User, kind: Kind, place: Int, shown: ShownRequest) -> Bool {
  promises.line_for(db, kind).get(place) is some((id, request))
    and (shown.id, shown.kind, shown.position) == (id, kind, place + 1)
    and shows_household(db, user, request.household_id, shown.household)
    and ((shown.note == "" and shown.ruled_out.is_empty())
      or promises.may_see(db, user, request.household_id))
    and if shown.step is :ask(asked) { shows_loan(db, user, asked) }
}

// The volunteer is sent to the household that has the item, with the label and the dates that are
// in the book.
spec fn shows_loan(db: State, user: User, shown: Borrowing) -> Bool {
  db.loans.row(shown.loan.version.id) is some(loan)
    and shows_household(db, user, loan.household_id, shown.household)
    and (shown.loan.lent_on, shown.loan.offered_on) == (loan.lent_on, loan.offered_on)
    and db.items.row(loan.item_id)?.label == shown.loan.thing.label
    and promises.is_last_guaranteed_day(db, loan, shown.loan.guaranteed_until)
}

// Its details are there if the user may see them, and not otherwise.
spec fn shows_household(db: State, user: User, id: Text, shown: ShownHousehold) -> Bool {
  if promises.may_see(db, user, id) { shown.own?.id == id } else { shown.own is none }
}

spec fn only(kind: Kind, shown: [ShownRequest]) -> [ShownRequest] {
  shown.filter(request => request.kind == kind)
}

proof fn lines_stay_apart(
  wheelchairs: [ShownRequest],
  walkers: [ShownRequest],
  beds: [ShownRequest],
) {
  require every request in wheelchairs { request.kind is :wheelchair }
  require every request in walkers { request.kind is :walker }
  require every request in beds { request.kind is :bed }
  claim identical(only(:wheelchair, wheelchairs + walkers + beds), wheelchairs)
  claim identical(only(:walker, wheelchairs + walkers + beds), walkers)
  claim identical(only(:bed, wheelchairs + walkers + beds), beds)

  // The walkers are in the middle, so their filter has to drop what comes before and after.
  filter_none(wheelchairs, request => request.kind == :walker)
  filter_all(walkers, request => request.kind == :walker)
  filter_none(beds, request => request.kind == :walker)
}
