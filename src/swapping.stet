// Swapping a broken item for another from the shelf, on the same loan.
import calls { Seen }
import time { Date }
import server/backend { Tx, User }
import ./access
import ./book { Event, Loan, Note, Swap, Thing }
import ./equipment
import ./line
import ./loans { Version }
import ./promises
import ./roles
import ./state { State }

// An item that `is_kept` for the line takes the coordinator. `is_ruled_out` is only a warning.
pub data Choice { key id: Text, thing: Thing, note: Text, is_kept: Bool, is_ruled_out: Bool }

// What's on the shelf for this loan's item to be swapped for.
export query choices(user: User, db: State, loan_id: Text) -> List<Choice> {
  loan = access.loan(db, user, loan_id)
  var ruled_out: List<Text> = loan.met?.ruled_out else []
  for (_, request) in line.requests(db, loan.kind) {
    if request.household_id == loan.household_id {
      ruled_out += access.ruled_out_by(db, user, request)
    }
  }

  items = db.items.all().to_list()
  shelf = items.filter(((id, item)) => item.kind == loan.kind and equipment.is_on_shelf(db, id))
  shelf.map(((id, item)) => Choice {
    id,
    thing: Thing { kind: item.kind, label: item.label },
    note: item.note,
    is_kept: not line.is_in_turn(db, loan.kind, id, none),
    is_ruled_out: ruled_out.has(id),
  })
}

// The broken item goes to repair, and the loan carries on with `item_id`.
export mutation swap(
  user: User,
  edit db: State,
  edit tx: Tx,
  seen: Seen<Version>,
  item_id: Text,
  note: Note = "",
  is_out_of_turn: Bool = false,
) {
  // No household gains or loses a guaranteed day, and no loan gets any younger.
  claim if succeeds {
    every id: Text {
      db.loans.row(id)?.lent_on == (old db).loans.row(id)?.lent_on
        and if db.loans.row(id) is some(loan) {
          every day: Date {
            promises.is_guaranteed(db, loan, day) == promises.is_guaranteed(old db, loan, day)
          }
        }
    }
  }

  // The loan is as it was seen, and the household has the chosen item in place of the broken one.
  claim if succeeds {
    (old db).loans.row(seen.value.id) is some(was)
      and db.loans.row(seen.value.id) is some(saved)
      and was.revision == seen.value.revision
      and (saved.household_id, saved.item_id) == (was.household_id, item_id)
      and saved.returned_on is none
      and was.item_id != item_id
      and db.items.row(was.item_id)?.condition == :in_repair
  }

  // It's never refused to someone who may make it, for an item of that kind that they may take.
  claim if (old db).loans.row(seen.value.id) is some(was)
      and promises.may_see(old db, user, was.household_id)
      and was.revision == seen.value.revision
      and was.returned_on is none
      and promises.on_shelf(old db, was.kind).has(item_id)
      and (promises.is_in_turn(old db, was.kind, item_id, none)
        or (is_out_of_turn and roles.is_coordinator(user.role))) {
    succeeds
  }

  // A volunteer's swap never costs a request its item from the shelf.
  claim if succeeds
      and not roles.is_coordinator(user.role)
      and (old db).loans.row(seen.value.id) is some(was) {
    every id: Text {
      if promises.is_met_by_shelf(old db, was.kind, id) {
        promises.is_met_by_shelf(db, was.kind, id)
      }
    }
  }

  loan = loans.open_loan(db, user, seen)
  item = db.items.get(item_id) else fail calls.not_found("That item isn't in the book.")
  if item.kind != loan.kind { fail calls.invalid("Choose another item of the same kind.") }
  if not equipment.is_on_shelf(db, item_id) {
    fail calls.invalid("That item is no longer on the shelf.")
  }

  // A swap meets no request, so even the household's own is among those that the item is kept for.
  if not line.is_in_turn(db, loan.kind, item_id, none) {
    access.check_may_lend_out_of_turn(user, is_out_of_turn)
  }

  // Any offer was of the broken item, and mustn't get the household asked for the new one.
  var swapped = Loan { ..loan, item_id, offered_on: none }
  swapped.swaps.push(Swap { id: tx.new_id(), broken_id: loan.item_id })
  event: Event = :swapped(equipment.thing(db, loan.item_id), equipment.thing(db, item_id))
  loans.save(edit db, edit tx, seen, swapped, event, note: note)
  _ = db.items.update(loan.item_id, broken => { broken.condition = :in_repair })
  proof line.lending_leaves(old db, db, item.kind, item_id, none)
}
