// What's true of the items, whoever makes the change.
import unicode
import ../book { label_key }
import ../state { State }

// An earlier release may have saved two labels that read the same. Those can stay as they are.
pub fn labels_stay_apart(before: State, after: State) -> Bool {
  after.items.all_changes(before.items, (id, old_item, new_item) => {
    item = new_item else return true
    if old_item is some(was) and unicode.name_key(was.label) == unicode.name_key(item.label) {
      return true
    }

    key = label_key(item.label)
    after.items.all()
      .to_list()
      .all(((other_id, other)) => { other_id == id or label_key(other.label) != key })
  })
}

pub fn items_have_one_borrower(before: State, after: State) -> Bool {
  after.loans.all_new_values(
    before.loans,
    loan => (loan.item_id, loan.returned_on is none),
    ((item_id, is_out)) => not is_out or after.loans.count_by(it => it.item_out, item_id) <= 1,
  )
}

// This can be broken from either side, by lending an item or by setting it aside.
pub fn lent_items_are_usable(before: State, after: State) -> Bool {
  lends_usable_items = after.loans.all_new_values(
    before.loans,
    loan => (loan.item_id, loan.returned_on is none),
    ((item_id, is_out)) => not is_out or after.items.get(item_id)?.condition == :usable,
  )

  sets_aside_free_items = after.items.all_changes(before.items, (id, old_item, item) => {
    if old_item?.condition != :usable or item?.condition == :usable { return true }

    // The rule above means that it can't have had two borrowers, but a proof starts from any rows.
    after.loans.count_by(it => it.item_out, id) == 0
      or before.loans.count_by(it => it.item_out, id) > 1
  })

  lends_usable_items and sets_aside_free_items
}
