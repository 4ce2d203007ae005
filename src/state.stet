// What the server saves. Rows are held in memory, and each change is synced to a log on disk before
// the reply is sent.
import server/members
import server/private_rows { Private }
import server/saved_state
import server/store
import ./book { Household, Item, ItemIndexes, Periods, UserName }
import ./roles { Role }

pub type State {
  pub names: store.Table<Text, UserName> = store.Table(),  // by user id
  pub periods: Periods = Periods {},
  pub items: store.Table<Text, Item, store.InMemory, ItemIndexes> = store.Table(),

  // A household's owner is the volunteer who looks after it.
  pub households: store.Table<Text, Private<Household>> = store.Table(),
}

pub State is store.Tables

pub const database = saved_state.Database<State>.new()

// Users sign in with an email address that they've shown is theirs. Their session is in a cookie.
pub const store_options: saved_state.Options = saved_state.Options {
  members: members.Options {
    token_transport: :cookie,
    names: :confirmed_emails,
    // This lets one coordinator demote or disable another who has left.
    top_role: Role.coordinator.rank(),
  },
}

pub State is saved_state.Stored {
  keeps_members = true
  keeps_jobs = true
  staff_role = Role.coordinator.rank()

  // This runs after every change, and nothing is saved if a rule is broken. Each `proved require`
  // also has `stet prove` show that no mutation can break its rule.
  fn rules(before: State, after: State, edit tx: saved_state.Tx) {
    State { names, periods, items, households } = after
    is_coordinator = roles.is_coordinator(tx.role)

    only_own_name = names.all_changes(before.names, (id, _, _) => id == tx.user_id)
    tx.guard_rule("only the coordinator sets someone else's name", is_coordinator or only_own_name)

    same_periods = periods == before.periods
    kept_periods =
      tx.keeps_rule("only the coordinator sets the periods", is_coordinator or same_periods)
    proved require kept_periods

    same_items = items.all_changes(before.items, (_, _, _) => false)
    kept_items = tx.keeps_rule(
      "only the coordinator keeps the list of equipment",
      is_coordinator or same_items,
    )
    proved require kept_items

    only_own_households = households.all_old_rows(before.households, row => row.owner == tx.user_id)
      and households.all_new_values(before.households, row => row.owner, id => id == tx.user_id)
    kept_households = tx.keeps_rule(
      "a volunteer changes only their own households, and can't give one away",
      is_coordinator or only_own_households,
    )
    proved require kept_households
  }
}
