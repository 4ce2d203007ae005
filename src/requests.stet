// Putting a household on the waiting list, saying which items don't suit it, and taking it off.
import calls { Edit }
import server/backend { Tx, User }
import ../share/days { village_date }
import ./access
import ./book { Event, Kind, Note, Request }
import ./diary
import ./equipment
import ./line
import ./state { State }

// A request has the same id as its entry in the diary, which is where its note is kept private.
export mutation add(
  user: User,
  edit db: State,
  edit tx: Tx,
  household_id: Text,
  kind: Kind,
  note: Note = "",
  ruled_out: List<Text> = [],
) -> Text {
  household = access.household(db, user, household_id)
  if line.request_of(db, kind, household.id) is not none {
    fail calls.invalid("This household is already waiting for one of those.")
  }

  id = diary.write(edit db, edit tx, household.id, :requested(kind), note: note)
  var request = Request { household_id, kind, made_on: village_date(tx.now) }
  request.ruled_out = change_list(edit db, edit tx, request, ruled_out)
  db.requests.insert(id, request)
  id
}

// The request keeps its id, and so its place and its note.
export mutation rule_out(
  user: User,
  edit db: State,
  edit tx: Tx,
  id: Text,
  change: Edit<List<Text>>,
) -> List<Text> {
  request = access.request(db, user, id)
  ruled_out = change_list(edit db, edit tx, request, change.over(request.ruled_out))
  db.requests.put(id, Request { ..request, ruled_out })
  ruled_out
}

// Writes any change in the diary, and returns the list to save, which has each item once. A retired
// item stays as it was, in case it's put back in use.
fn change_list(edit db: State, edit tx: Tx, request: Request, wanted: [Text]) -> List<Text> {
  claim if succeeds {
    every id: Text { result.has(id) == wanted.has(id) }
  }

  was = request.ruled_out
  choices = equipment.in_use(db, request.kind)
  if (wanted + was).any(id => wanted.has(id) != was.has(id) and not choices.has(id)) {
    fail calls.invalid("Choose among the items of that kind that aren't retired.")
  }

  added = choices.filter(id => wanted.has(id) and not was.has(id))
  allowed = was.filter(id => not wanted.has(id))
  if added.is_empty() and allowed.is_empty() { return was }

  event: Event = :list_changed(
    added.map(id => equipment.thing(db, id)),
    allowed.map(id => equipment.thing(db, id)),
  )
  _ = diary.write(edit db, edit tx, request.household_id, event)
  was.filter(id => wanted.has(id)) + added
}

export mutation withdraw(user: User, edit db: State, edit tx: Tx, id: Text) {
  request = access.request(db, user, id)
  db.requests.remove(id)
  _ = diary.write(edit db, edit tx, request.household_id, :request_withdrawn(request.kind))
}
