// Recording that an item has gone to a household.
import calls
import json { Json }
import time { Date }
import server/backend { Tx, User }
import ../share/days { period_end, village_date }
import ./access
import ./book { Event, Kind, Loan, MetRequest, Note, Thing }
import ./diary
import ./equipment
import ./guarantees
import ./line
import ./promises
import ./roles
import ./rules/line_rules
import ./state { State }

// Whether an item may go to a household. One that's `kept` for the line takes the coordinator.
pub type Verdict = may_go | kept | ruled_out

// - `asked_on` is when the household asked for one of this kind, if it's waiting. A loan that's
//   dated earlier doesn't meet the request, and has a verdict of its own.
// - `guaranteed_until` is the guarantee that the household already has, from its earlier loans.
pub data Choice {
  key id: Text,
  thing: Thing,
  note: Text,
  verdict: Verdict,
  asked_on: Date?,
  verdict_if_earlier: Verdict,
  guaranteed_until: Date?,
}

// This is sent with its first name, so that a page that's already open still works.
pub Choice is Json { guaranteed_until as "promised_until" }

// Everything on the shelf, and whether this household may have it.
export query choices(user: User, db: State, household_id: Text) -> List<Choice> {
  household = access.household(db, user, household_id)
  shelf = db.items.all().to_list().filter(((id, _)) => equipment.is_on_shelf(db, id))
  shelf.map(((id, item)) => {
    request_id = line.request_of(db, item.kind, household.id)
    if_unmet = verdict(db, item.kind, id, none)
    Choice {
      id,
      thing: Thing { kind: item.kind, label: item.label },
      note: item.note,
      verdict: if request_id is none { if_unmet } else { verdict(db, item.kind, id, request_id) },
      asked_on: if request_id is some(place) { db.requests.get(place)?.made_on } else { none },
      verdict_if_earlier: if_unmet,
      guaranteed_until: guarantees.guaranteed_until(db, household.id, item.kind),
    }
  })
}

// `met_id` is the request that the loan would meet, if any.
fn verdict(db: State, kind: Kind, item_id: Text, met_id: Text?) -> Verdict {
  if met_id is some(id)
      and db.requests.get(id) is some(request)
      and request.ruled_out.has(item_id) {
    return :ruled_out
  }

  if line.is_in_turn(db, kind, item_id, met_id) { :may_go } else { :kept }
}

// - `lent_on` may be in the past, for a loan that's copied from the paper book.
// - `request_id` is the request that the volunteer means to meet, if any. Someone else may have
//   just met it, and the household shouldn't then get two.
pub data NewLoan {
  household_id: Text,
  item_id: Text,
  lent_on: Date,
  note: Note = "",
  request_id: Text? = none,
  is_out_of_turn: Bool = false,
}

// What the volunteer has to tell the household.
pub data Lent { guaranteed_until: Date, is_still_waiting: Bool }

export mutation lend(user: User, edit db: State, edit tx: Tx, wanted: NewLoan) -> Lent {
  claim if succeeds {
    result.is_still_waiting == any id: Text {
      db.requests.row(id) is some(request)
        and request.household_id == wanted.household_id
        and db.items.row(wanted.item_id)?.kind == request.kind
    }
  }

  // A volunteer's loan never costs a request that's still waiting its item from the shelf.
  claim if succeeds
      and not roles.is_coordinator(user.role)
      and (old db).items.row(wanted.item_id) is some(item) {
    every id: Text {
      if promises.is_met_by_shelf(old db, item.kind, id) and db.requests.row(id) is not none {
        promises.is_met_by_shelf(db, item.kind, id)
      }
    }
  }

  NewLoan { household_id, item_id, lent_on, note, .. } = wanted
  kind = check_loan(db, user, wanted, village_date(tx.now))
  var loan = Loan {
    household_id,
    item_id,
    kind,
    lent_on,
    period_began: lent_on,
    own_day: period_end(lent_on, db.periods.for_kind(kind)),
    was_needed: false,
  }

  loan.remembered_days = guarantees.days_to_remember(db, loan)
  loan.met = request_met_by(db, loan)
  met_id = loan.met?.id
  match verdict(db, kind, item_id, met_id) {
    :may_go => {}
    :kept => access.check_may_lend_out_of_turn(user, wanted.is_out_of_turn)
    :ruled_out =>
      fail calls.invalid("This household has ruled that item out, so it can't meet their request.")
  }

  if met_id is some(id) { db.requests.remove(id) }
  db.loans.insert(tx.new_id(), loan)

  guaranteed_until = guarantees.guaranteed_until_for(db, loan)
  event: Event = :lent(equipment.thing(db, item_id), lent_on, guaranteed_until)
  _ = diary.write(edit db, edit tx, household_id, event, note: note)
  proof line.lending_leaves(old db, db, kind, item_id, met_id)
  Lent { guaranteed_until, is_still_waiting: line.request_of(db, kind, household_id) is not none }
}

// The request that a new loan meets, if any. One that's dated before the household asked corrects
// the book or catches it up, so they're still waiting.
fn request_met_by(db: State, loan: Loan) -> MetRequest? {
  claim if result is some(met) {
    line_rules.is_met_by(db.requests.row(met.id), loan)
      and db.requests.row(met.id)?.made_on == met.made_on
      and db.requests.row(met.id)?.ruled_out == met.ruled_out
  } else {
    every id: Text { not line_rules.is_met_by(db.requests.row(id), loan) }
  }

  (id, request) = try line.requests(db, loan.kind).first_where(((_, waiting)) => {
    waiting.household_id == loan.household_id and waiting.made_on <= loan.lent_on
  })

  MetRequest { id, made_on: request.made_on, ruled_out: request.ruled_out }
}

// Returns the item's kind, if the loan may be made as far as the household, the day and the item
// go.
fn check_loan(db: State, user: User, wanted: NewLoan, today: Date) -> Kind {
  claim if succeeds {
    db.items.row(wanted.item_id) is some(found)
      and (found.kind, found.condition) == (result, :usable)
      and db.loans.count_by(it => it.item_out, wanted.item_id) == 0
  }

  _ = access.household(db, user, wanted.household_id)
  check_date(wanted.lent_on, today)
  if wanted.request_id is some(id) { _ = access.request(db, user, id) }

  item = db.items.get(wanted.item_id) else fail calls.not_found("That item isn't in the book.")
  if not equipment.is_on_shelf(db, wanted.item_id) {
    fail calls.invalid("That item is no longer on the shelf.")
  }

  item.kind
}

// Thai calendars count 543 years ahead, and people often write just two digits of the year. Either
// slip would give the household the wrong guarantee.
fn check_date(lent_on: Date, today: Date) {
  if lent_on > today {
    fail calls.invalid(
      "That day hasn't come yet. The year is the Western one, such as 2027.",
      field: "lent_on",
    )
  }

  if lent_on.year < 1980 {
    fail calls.invalid("That's too long ago. Write the whole year, such as 2027.", field: "lent_on")
  }
}
