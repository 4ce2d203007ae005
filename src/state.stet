// What the server saves. Rows are held in memory, and each change is synced to a log on disk before
// the reply is sent.
import server/members
import server/private_rows { Private }
import server/saved_state
import server/store
import ./book { Entry, Household, Item, ItemIndexes, Periods, UserName }
import ./roles { Role }

pub type State {
  pub names: store.Table<Text, UserName> = store.Table(),  // by user id
  pub periods: Periods = Periods {},
  pub items: store.Table<Text, Item, store.InMemory, ItemIndexes> = store.Table(),

  // A household's owner is the volunteer who looks after it.
  pub households: store.Table<Text, Private<Household>> = store.Table(),

  // The key is the household's id and the entry's, and the owner is the household.
  pub diary: store.Table<(Text, Text), Private<Entry>> = store.Table(),
}

pub State is store.Tables

pub fn State.looks_after(self, user_id: Str, household_id: Str) -> Bool {
  @households.get(household_id) is some(household) and household.owner == user_id
}

pub const database = saved_state.Database<State>.new()

// Users sign in with an email address that they've shown is theirs. Their session is in a cookie.
pub const store_options: saved_state.Options = saved_state.Options {
  members: members.Options {
    token_transport: :cookie,
    names: :confirmed_emails,
    // This lets one coordinator demote or disable another who has left.
    top_role: Role.coordinator.rank(),
  },
}

pub State is saved_state.Stored {
  keeps_members = true
  keeps_jobs = true
  staff_role = Role.coordinator.rank()

  // This runs after every change, and nothing is saved if a rule is broken. Each `proved require`
  // also has `stet prove` show that no mutation can break its rule.
  fn rules(before: State, after: State, edit tx: saved_state.Tx) {
    State { names, periods, items, households, diary } = after
    is_coordinator = roles.is_coordinator(tx.role)

    only_own_name = names.all_changes(before.names, (id, _, _) => id == tx.user_id)
    tx.guard_rule("only the coordinator sets someone else's name", is_coordinator or only_own_name)

    same_periods = periods == before.periods
    kept_periods =
      tx.keeps_rule("only the coordinator sets the periods", is_coordinator or same_periods)
    proved require kept_periods

    same_items = items.all_changes(before.items, (_, _, _) => false)
    kept_items = tx.keeps_rule(
      "only the coordinator keeps the list of equipment",
      is_coordinator or same_items,
    )
    proved require kept_items

    only_own_households = households.all_old_rows(before.households, row => row.owner == tx.user_id)
      and households.all_new_values(before.households, row => row.owner, id => id == tx.user_id)
    kept_households = tx.keeps_rule(
      "a volunteer changes only their own households, and can't give one away",
      is_coordinator or only_own_households,
    )
    proved require kept_households

    only_own_diaries = diary.all_changes(before.diary, (key, _, entry) => {
      entry?.owner == key.0 and (is_coordinator or before.looks_after(tx.user_id, key.0))
    })

    kept_diaries = tx.keeps_rule(
      "only its volunteer or the coordinator writes in a household's diary",
      only_own_diaries,
    )
    proved require kept_diaries

    kept_entries = tx.keeps_rule(
      "a diary's entries are never changed",
      diary.all_old_rows(before.diary, _ => false),
    )
    proved require kept_entries
  }
}
