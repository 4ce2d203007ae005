// Who may change what.
import ../book { Item, Kind }
import ../promises
import ../shelf
import ../state { State }

// Whoever is making the change.
pub data Author { id: Text, is_coordinator: Bool }

pub fn may_change_names(before: State, after: State, author: Author) -> Bool {
  author.is_coordinator or after.names.all_old_rows(before.names, _ => false)
}

pub fn may_add_names(before: State, after: State, author: Author) -> Bool {
  author.is_coordinator or after.names.all_changes(before.names, (_, was, _) => was is not none)
}

pub fn may_set_periods(before: State, after: State, author: Author) -> Bool {
  author.is_coordinator or after.periods == before.periods
}

// All that a volunteer can do to an item is say that it needs repair.
pub fn may_change_items(before: State, after: State, author: Author) -> Bool {
  author.is_coordinator or after.items.all_changes(before.items, (_, old_item, new_item) => {
    old_item is some(was) and new_item == Item { ..was, condition: :in_repair }
  })
}

pub fn may_change_households(before: State, after: State, author: Author) -> Bool {
  author.is_coordinator
    or after.households.all_changes(before.households, (_, old_row, new_row) => {
      (old_row?.owner else author.id) == author.id and (new_row?.owner else author.id) == author.id
    })
}

pub fn may_record(before: State, after: State, author: Author) -> Bool {
  own_loans = after.loans.all_changes(before.loans, (_, old_loan, new_loan) => {
    acts_for(before, author, old_loan?.household_id)
      and acts_for(before, author, new_loan?.household_id)
  })

  own_requests = after.requests.all_changes(before.requests, (_, old_request, new_request) => {
    acts_for(before, author, old_request?.household_id)
      and acts_for(before, author, new_request?.household_id)
  })

  own_diaries = after.diary.all_changes(before.diary, (key, _, entry) => {
    entry?.owner == key.0 and acts_for(before, author, key.0)
  })

  own_loans and own_requests and own_diaries
}

// The id is none for a row before it's added and after it's removed.
fn acts_for(db: State, author: Author, household_id: Text?) -> Bool {
  id = household_id else return true
  author.is_coordinator or db.households.get(id)?.owner == author.id
}

// A volunteer's loan or swap never costs a request that's still waiting its item from the shelf.
pub fn may_lend(before: State, after: State, author: Author) -> Bool {
  author.is_coordinator or after.loans.all_changes(before.loans, (_, old_loan, new_loan) => {
    loan = new_loan else return true
    if old_loan?.item_id == loan.item_id { return true }
    still_met = met_by_shelf(after, loan.kind)
    met_by_shelf(before, loan.kind).all(id => still_met.has(id) or not after.requests.has(id))
  })
}

// This reads the rows itself, so that a mistake in line.stet can't change the rule too. It does
// share shelf.stet, which is proved to do what promises.stet says.
fn met_by_shelf(db: State, kind: Kind) -> List<Text> {
  claim every id: Text { result.has(id) == promises.is_met_by_shelf(db, kind, id) }

  waiting = db.requests.all().to_list().filter(((_, request)) => request.kind == kind)
  free = db.items.all().to_list().filter(((id, item)) => {
    item.kind == kind and item.condition is :usable and not is_lent(db, id)
  })

  item_ids = free.map(((id, _)) => id)
  prove identical(item_ids, promises.on_shelf(db, kind))
  shelf.met_requests(waiting, item_ids)
}

fn is_lent(db: State, item_id: Text) -> Bool {
  claim result == promises.is_out(db, item_id)

  db.loans.count_by(it => it.item_out, item_id) > 0
}
