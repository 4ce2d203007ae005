// The village's wheelchairs, walkers and beds.
import calls
import unicode
import server/backend { Now, Staff, Tx, User }
import ../share/days { village_date }
import ./access { ShownHousehold }
import ./book { Item, Kind, Label, Note, Thing }
import ./loans { ShownLoan }
import ./state { State }

pub data ItemDetails { label: Label, note: Note }
pub type Whereabouts = on_shelf | lent(household: ShownHousehold, loan: ShownLoan)
pub data ListedItem { key id: Text, kind: Kind, details: ItemDetails, whereabouts: Whereabouts }

export query list(user: User, db: State, now: Now) -> List<ListedItem> {
  db.items.all().to_list().map(((id, item)) => ListedItem {
    id,
    kind: item.kind,
    details: ItemDetails { label: item.label, note: item.note },
    whereabouts: whereabouts(db, user, id, now),
  })
}

fn whereabouts(db: State, user: User, item_id: Str, now: Moment) -> Whereabouts {
  [(id, loan)] = db.loans.all_with_key(it => it.item_out, item_id).to_list() else return :on_shelf
  :lent(
    access.shown_household(db, user, loan.household_id),
    loans.shown(db, id, loan, village_date(now)),
  )
}

export mutation add(
  _: Staff,
  edit db: State,
  edit tx: Tx,
  kind: Kind,
  details: ItemDetails,
) -> Text {
  id = tx.new_id()
  check_label_is_free(db, id, details.label)
  db.items.insert(id, Item { kind, label: details.label, note: details.note })
  id
}

fn check_label_is_free(db: State, id: Str, label: Str) {
  if db.items.find(it => it.label, unicode.name_key(label)) is some((other, _)) and other != id {
    fail calls.invalid("Another item already has that label.", field: "label")
  }
}

pub fn is_on_shelf(db: State, item_id: Str) -> Bool {
  db.loans.count_by(it => it.item_out, item_id) == 0
}

pub fn thing(db: State, item_id: Str) -> Thing {
  item = db.items.get(item_id) else panic("an item is never removed")
  Thing { kind: item.kind, label: item.label }
}
