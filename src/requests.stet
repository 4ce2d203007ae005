// Putting a household on the waiting list, and taking it off.
import calls
import server/backend { Tx, User }
import ../share/days { village_date }
import ./access
import ./book { Kind, Note, Request }
import ./diary
import ./line
import ./state { State }

// A request has the same id as its entry in the diary, which is where its note is kept private.
export mutation add(
  user: User,
  edit db: State,
  edit tx: Tx,
  household_id: Text,
  kind: Kind,
  note: Note = "",
) -> Text {
  household = access.household(db, user, household_id)
  if line.request_of(db, kind, household.id) is not none {
    fail calls.invalid("This household is already waiting for one of those.")
  }

  id = diary.write(edit db, edit tx, household.id, :requested(kind), note: note)
  db.requests.insert(id, Request { household_id, kind, made_on: village_date(tx.now) })
  id
}

export mutation withdraw(user: User, edit db: State, edit tx: Tx, id: Text) {
  request = access.request(db, user, id)
  db.requests.remove(id)
  _ = diary.write(edit db, edit tx, request.household_id, :request_withdrawn(request.kind))
}
