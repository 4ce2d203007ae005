// A diary only grows. The other rules read it through this file.
import server/private_rows { Private }
import ../book { Entry, Event }
import ../state { State }

pub fn diaries_only_grow(before: State, after: State) -> Bool {
  after.diary.all_old_rows(before.diary, _ => false)
}

pub fn diary_gains_entry(before: State, after: State, household_id: Text) -> Bool {
  entries_gained(before, after, household_id) > 0
}

pub fn entries_gained(before: State, after: State, household_id: Text) -> Int {
  after.diary.count_under(household_id) - before.diary.count_under(household_id)
}

pub fn event_of(stored: Private<Entry>?) -> Event? { opened(stored)?.event }

// Outside the rules, only a claim may use this. main.stet has the claim that ensures that.
pub fn opened(stored: Private<Entry>?) -> Entry? {
  entry = try stored
  entry.read(private_rows.read_as(entry.owner))
}
