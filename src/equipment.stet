// The village's wheelchairs, walkers and beds.
import calls
import unicode
import server/backend { Staff, Tx, User }
import ./book { Item, Kind, Label, Note, Thing }
import ./state { State }

pub data ItemDetails { label: Label, note: Note }
pub data ListedItem { key id: Text, kind: Kind, details: ItemDetails }

export query list(_: User, db: State) -> List<ListedItem> {
  db.items.all().map(row => listed(row.key(), row.value()))
}

fn listed(id: Str, item: Item) -> ListedItem {
  ListedItem { id, kind: item.kind, details: ItemDetails { label: item.label, note: item.note } }
}

export mutation add(
  _: Staff,
  edit db: State,
  edit tx: Tx,
  kind: Kind,
  details: ItemDetails,
) -> Text {
  id = tx.new_id()
  check_label_is_free(db, id, details.label)
  db.items.insert(id, Item { kind, label: details.label, note: details.note })
  id
}

fn check_label_is_free(db: State, id: Str, label: Str) {
  if db.items.find(it => it.label, unicode.name_key(label)) is some((other, _)) and other != id {
    fail calls.invalid("Another item already has that label.", field: "label")
  }
}

pub fn is_on_shelf(db: State, item_id: Str) -> Bool {
  db.loans.count_by(it => it.item_out, item_id) == 0
}

pub fn thing(db: State, item_id: Str) -> Thing {
  item = db.items.get(item_id) else panic("an item is never removed")
  Thing { kind: item.kind, label: item.label }
}
