// Recording that an item has gone to a household.
import calls
import time { Date }
import server/backend { Tx, User }
import ../share/days { period_end, village_date }
import ./access
import ./book { Loan, Note }
import ./diary
import ./equipment
import ./state { State }

// `lent_on` may be in the past, for a loan that's copied from the paper book. This returns the last
// guaranteed day, for the volunteer to tell the household.
export mutation lend(
  user: User,
  edit db: State,
  edit tx: Tx,
  household_id: Text,
  item_id: Text,
  lent_on: Date,
  note: Note = "",
) -> Date {
  household = access.household(db, user, household_id)
  check_date(lent_on, village_date(tx.now))
  item = db.items.get(item_id) else fail calls.not_found("That item isn't in the book.")
  if not equipment.is_on_shelf(db, item_id) {
    fail calls.invalid("That item is no longer on the shelf.")
  }

  guaranteed_until = period_end(lent_on, db.periods.for_kind(item.kind))
  loan = Loan {
    household_id: household.id,
    item_id,
    kind: item.kind,
    lent_on,
    period_began: lent_on,
    guaranteed_until,
  }

  db.loans.insert(tx.new_id(), loan)
  diary.write(
    edit db,
    edit tx,
    household.id,
    :lent(equipment.thing(db, item_id), lent_on, guaranteed_until),
    note: note,
  )
  guaranteed_until
}

// Thai calendars count 543 years ahead, and people often write just two digits of the year. Either
// slip would give the household the wrong guarantee.
fn check_date(lent_on: Date, today: Date) {
  if lent_on > today {
    fail calls.invalid(
      "That day hasn't come yet. The year is the Western one, such as 2027.",
      field: "lent_on",
    )
  }

  if lent_on.year < 1980 {
    fail calls.invalid("That's too long ago. Write the whole year, such as 2027.", field: "lent_on")
  }
}
