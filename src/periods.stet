// How long a household is guaranteed each kind of item.
import calls { Edit }
import server/backend { Staff, User }
import ./book { Days, Kind }
import ./state { State }

export query days(_: User, db: State, kind: Kind) -> Days { db.periods.for_kind(kind) }

// Each loan has its own last day, so this doesn't touch a period that has already begun.
export mutation set(_: Staff, edit db: State, kind: Kind, change: Edit<Days>) -> Days {
  length = change.over(db.periods.for_kind(kind))
  db.periods.set(kind, length)
  length
}
