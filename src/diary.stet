// Each household's diary has all that was recorded about it, with the volunteers' own notes.
import calls
import time { Date }
import server/backend { Tx, User }
import server/private_rows { Private }
import ../share/days { village_date }
import ./access
import ./account
import ./book { Entry, Event, Note }
import ./promises
import ./rules/diary_rules
import ./state { State }

// Returns the entry's id.
pub fn write(
  edit db: State,
  edit tx: Tx,
  household_id: Str,
  event: Event,
  note: Note = "",
) -> Text {
  claim (old db).diary.row((household_id, result)) is none
  claim db.diary.differs_only_at((old db).diary, (household_id, result))
  claim db.diary.row((household_id, result)) is some(stored)
    and stored.owner == household_id
    and identical(
      diary_rules.opened(stored),
      some(Entry { day: village_date(tx.now), author_id: tx.user_id, event, note }),
    )

  id = tx.new_id()
  entry = Entry { day: village_date(tx.now), author_id: tx.user_id, event, note }
  db.diary.insert((household_id, id), Private(household_id, entry))
  id
}

// This is blank if the user may not see the household.
pub fn note_of(db: State, user: User, household_id: Str, id: Str) -> Text {
  claim result == "" or promises.may_see(db, user, household_id)

  stored = db.diary.get((household_id, id)) else panic("an entry is never removed")
  if stored.owner != household_id { panic("an entry is filed under its own household") }
  access.read_entry(db, user, stored)?.note else ""
}

// The entries that were written after this id was made, with the oldest first. It's for a household
// that the user may see.
pub fn since(db: State, user: User, household_id: Str, id: Str) -> List<Entry> {
  later = db.diary.all().under(household_id).after((household_id, id)).values()
  later.map(stored => access.read_entry(db, user, stored) else panic("the user may see this diary"))
}

pub data ShownEntry { key id: Text, day: Date, author: Text, event: Event, note: Text }

// The newest comes first.
export query entries(user: User, db: State, household_id: Text) -> List<ShownEntry> {
  claim succeeds == promises.may_see(db, user, household_id)

  household = access.household(db, user, household_id)
  var shown = List<ShownEntry>()
  for row in db.diary.all().under(household.id).reversed() {
    Entry { day, author_id, event, note } = access.read_entry(db, user, row.value()) else continue
    shown.push(ShownEntry {
      id: row.key().1,
      day,
      author: account.name_of(db, author_id),
      event,
      note,
    })
  }

  shown
}

export mutation add_note(user: User, edit db: State, edit tx: Tx, household_id: Text, note: Note) {
  household = access.household(db, user, household_id)
  if note.is_blank() { fail calls.invalid("Write the note first.", field: "note") }
  _ = write(edit db, edit tx, household.id, :noted, note: note)
}
