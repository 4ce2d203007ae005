// The village's wheelchairs, walkers and beds.
import calls { Edit }
import unicode
import server/backend { Now, Staff, Tx, User }
import ../share/days { village_date }
import ./access { ShownHousehold }
import ./book { Condition, Item, Kind, Label, Note, Thing, label_key }
import ./loans { ShownLoan }
import ./state { State }

pub data ItemDetails { label: Label, note: Note, condition: Condition = :usable }
pub type Whereabouts = on_shelf | set_aside | lent(household: ShownHousehold, loan: ShownLoan)
pub data ListedItem { key id: Text, kind: Kind, details: ItemDetails, whereabouts: Whereabouts }

export query list(user: User, db: State, now: Now) -> List<ListedItem> {
  db.items.all().to_list().map(((id, item)) => ListedItem {
    id,
    kind: item.kind,
    details: details_of(item),
    whereabouts: whereabouts(db, user, id, now),
  })
}

fn details_of(item: Item) -> ItemDetails {
  ItemDetails { label: item.label, note: item.note, condition: item.condition }
}

fn whereabouts(db: State, user: User, item_id: Str, now: Moment) -> Whereabouts {
  if is_on_shelf(db, item_id) { return :on_shelf }
  [(id, loan)] = db.loans.all_with_key(it => it.item_out, item_id).to_list() else return :set_aside
  :lent(
    access.shown_household(db, user, loan.household_id),
    loans.shown(db, id, loan, village_date(now)),
  )
}

export mutation add(
  _: Staff,
  edit db: State,
  edit tx: Tx,
  kind: Kind,
  details: ItemDetails,
) -> Text {
  id = tx.new_id()
  item = checked_item(db, id, kind, details)
  db.items.insert(id, item)
  id
}

export mutation update(
  _: Staff,
  edit db: State,
  id: Text,
  change: Edit<ItemDetails>,
) -> ItemDetails {
  item = db.items.get(id) else fail calls.not_found("That item isn't in the book.")
  details = change.over(details_of(item))
  if details.condition != :usable and is_lent(db, id) {
    fail calls.invalid("This is with a household. Record its return first.")
  }

  edited = checked_item(db, id, item.kind, details)
  db.items.put(id, edited)
  details
}

fn checked_item(db: State, id: Str, kind: Kind, details: ItemDetails) -> Item {
  ItemDetails { label, note, condition } = details

  // An item whose label stays the same isn't refused for a look-alike that an earlier release let
  // in.
  has_same_label =
    db.items.get(id) is some(was) and unicode.name_key(was.label) == unicode.name_key(label)
  alike = db.items.all_with_key(it => it.label, label_key(label)).keys()
  if not has_same_label and alike.any(other_id => other_id != id) {
    fail calls.invalid("Another item already has that label.", field: "label")
  }

  Item { kind, label, note, condition }
}

fn is_lent(db: State, item_id: Str) -> Bool {
  // The rules count by this index too, so a mistake in it would get past them.
  claim result == any id: Text {
    db.loans.row(id) is some(loan) and loan.item_id == item_id and loan.returned_on is none
  }

  db.loans.count_by(it => it.item_out, item_id) > 0
}

pub fn is_on_shelf(db: State, item_id: Str) -> Bool {
  db.items.get(item_id)?.condition == :usable and not is_lent(db, item_id)
}

// The ids of the items of this kind that aren't retired, wherever they are.
pub fn in_use(db: State, kind: Kind) -> List<Text> {
  items = db.items.all().to_list()
  items.filter(((_, item)) => item.kind == kind and item.condition != :retired).map(((id, _)) => id)
}

pub fn thing(db: State, item_id: Str) -> Thing {
  claim db.items.row(item_id) is some(saved)
    and (saved.kind, saved.label) == (result.kind, result.label)

  item = db.items.get(item_id) else panic("an item is never removed")
  Thing { kind: item.kind, label: item.label }
}
