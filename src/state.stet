// What the server saves. Rows are held in memory, and each change is synced to a log on disk before
// the reply is sent.
import server/members
import server/private_rows { Private }
import server/saved_state
import server/store
import ../share/days { village_date }
import ./book { Entry, Household, Item, ItemIndexes, Loan, LoanIndexes, Periods, Request, UserName }
import ./roles { Role }
import ./rules/access_rules
import ./rules/cancel_rules
import ./rules/diary_rules
import ./rules/equipment_rules
import ./rules/guarantee_rules
import ./rules/line_rules
import ./rules/offer_rules
import ./rules/restoring_rules
import ./rules/return_rules
import ./rules/swap_rules

pub type State {
  pub names: store.Table<Text, UserName> = store.Table(),  // by user id
  pub periods: Periods = Periods {},
  pub items: store.Table<Text, Item, store.InMemory, ItemIndexes> = store.Table(),
  pub loans: store.Table<Text, Loan, store.InMemory, LoanIndexes> = store.Table(),
  pub requests: store.Table<Text, Request> = store.Table(),  // A later request has a later id.

  // A household's owner is the volunteer who looks after it.
  pub households: store.Table<Text, Private<Household>> = store.Table(),

  // The key is the household's id and the entry's, and the owner is the household.
  pub diary: store.Table<(Text, Text), Private<Entry>> = store.Table(),
}

pub State is store.Tables

pub const database = saved_state.Database<State>.new()

// Users sign in with an email address that they've shown is theirs. Their session is in a cookie.
pub const store_options: saved_state.Options = saved_state.Options {
  members: members.Options {
    token_transport: :cookie,
    names: :confirmed_emails,
    // This lets one coordinator demote or disable another who has left.
    top_role: Role.coordinator.rank(),
  },
}

pub State is saved_state.Stored {
  keeps_members = true
  keeps_jobs = true
  staff_role = Role.coordinator.rank()

  // This runs after every change, and nothing is saved if a rule is broken. Each `proved require`
  // also has `stet prove` show that no mutation can break its rule. Each subject has a file in
  // rules/ that spells its rules out, in this same order, by comparing the State before and after.
  fn rules(before: State, after: State, edit tx: saved_state.Tx) {
    // A new table won't compile until it's listed here, which is a reminder to give it a rule.
    State { names: _, periods: _, items: _, loans: _, requests: _, households: _, diary: _ } = after
    author = access_rules.Author { id: tx.user_id, is_coordinator: roles.is_coordinator(tx.role) }

    // ## Who may change what

    kept_names = tx.keeps_rule(
      "only the coordinator changes a name",
      access_rules.may_change_names(before, after, author),
    )
    proved require kept_names

    // A proof doesn't know who adds the first coordinator, so this one is only checked.
    tx.guard_rule(
      "only the coordinator names a new account",
      access_rules.may_add_names(before, after, author),
    )

    kept_periods = tx.keeps_rule(
      "only the coordinator sets the periods",
      access_rules.may_set_periods(before, after, author),
    )
    proved require kept_periods

    kept_items = tx.keeps_rule(
      "only the coordinator keeps the list of equipment",
      access_rules.may_change_items(before, after, author),
    )
    proved require kept_items

    kept_households = tx.keeps_rule(
      "a volunteer changes only their own households, and can't give one away",
      access_rules.may_change_households(before, after, author),
    )
    proved require kept_households

    kept_records = tx.keeps_rule(
      "only its volunteer or the coordinator records anything about a household",
      access_rules.may_record(before, after, author),
    )
    proved require kept_records

    kept_turns = tx.keeps_rule(
      "only the coordinator lends out of turn",
      access_rules.may_lend(before, after, author),
    )
    proved require kept_turns

    // ## Diaries

    kept_diaries = tx.keeps_rule(
      "a diary's entries are never changed",
      diary_rules.diaries_only_grow(before, after),
    )
    proved require kept_diaries

    // ## Equipment

    kept_labels = tx.keeps_rule(
      "no item is given a label that reads like another's",
      equipment_rules.labels_stay_apart(before, after),
    )
    proved require kept_labels

    // ## Guarantees

    kept_new_loans = tx.keeps_rule(
      "a new loan is of its item's kind, and isn't marked spare",
      guarantee_rules.new_loans_start_right(before, after),
    )
    proved require kept_new_loans

    kept_restarts = tx.keeps_rule(
      "a period that starts again runs in full from today",
      guarantee_rules.periods_restart_in_full(before, after, village_date(tx.now)),
    )
    proved require kept_restarts

    kept_needs = tx.keeps_rule(
      "a continuing need starts the period again",
      guarantee_rules.needs_restart_periods(before, after, village_date(tx.now)),
    )
    proved require kept_needs

    kept_guarantees = tx.keeps_rule(
      "a guarantee is only cut short by a coordinator who cancels a loan",
      guarantee_rules.guarantees_stand(before, after, author),
    )
    proved require kept_guarantees

    kept_after_lending = tx.keeps_rule(
      "a guarantee outlasts a return and a new loan",
      guarantee_rules.new_loans_remember_later_days(before, after),
    )
    proved require kept_after_lending

    kept_after_undoing = tx.keeps_rule(
      "a guarantee outlasts the undoing of a return",
      guarantee_rules.undoing_brings_no_shorter_loan(before, after),
    )
    proved require kept_after_undoing

    kept_own_days = tx.keeps_rule(
      "a loan is saved with its own day, which only a continuing need moves",
      guarantee_rules.loans_have_their_own_days(before, after),
    )
    proved require kept_own_days

    kept_remembered_days = tx.keeps_rule(
      "a loan remembers only the days that the household had",
      guarantee_rules.remembered_days_are_true(before, after),
    )
    proved require kept_remembered_days

    // ## Offers

    kept_marks = tx.keeps_rule(
      "a loan is marked spare when its household offers it, and only then",
      offer_rules.spare_marks_follow_offers(before, after, village_date(tx.now)),
    )
    proved require kept_marks

    // ## Swaps

    kept_swapped_loans = tx.keeps_rule(
      "a swap changes no guarantee, no loan's date and no request",
      swap_rules.swaps_carry_loans_on(before, after),
    )
    proved require kept_swapped_loans

    kept_whole_swaps = tx.keeps_rule(
      "a swap is saved whole or not at all",
      swap_rules.swaps_are_whole(before, after, village_date(tx.now)),
    )
    proved require kept_whole_swaps

    // ## Returns

    kept_returns = tx.keeps_rule(
      "a return is dated today, and can only be undone today",
      return_rules.returns_stand(before, after, village_date(tx.now)),
    )
    proved require kept_returns

    kept_unsuited = tx.keeps_rule(
      "an item only comes back as not suiting within 7 days, in the diary, and for good",
      return_rules.unsuited_returns_are_prompt_and_final(before, after, village_date(tx.now)),
    )
    proved require kept_unsuited

    // ## Canceling

    kept_past_loans = tx.keeps_rule(
      "a loan that has come back is only canceled within its guarantee",
      cancel_rules.only_current_loans_are_canceled(before, after, village_date(tx.now)),
    )
    proved require kept_past_loans

    kept_needed_loans = tx.keeps_rule(
      "a loan with a continuing need is never canceled",
      cancel_rules.needed_loans_stay(before, after),
    )
    proved require kept_needed_loans

    // A proof starts from any diary at all, so this one is only checked. Its message is the same as
    // the mutation's, which has a translation.
    tx.guard_rule(
      "a guarantee never falls below a day that a continuing need gave",
      cancel_rules.needs_outlast_canceling(before, after),
      message: "This loan can't be canceled, since a continuing need was recorded on it. The household was visited and told a day.",
    )

    kept_reasons = tx.keeps_rule(
      "the diary says who canceled a loan, and why",
      cancel_rules.canceling_is_explained(before, after, author),
    )
    proved require kept_reasons

    kept_the_rest = tx.keeps_rule(
      "canceling a loan changes no other loan, and no item",
      cancel_rules.canceling_leaves_the_rest(before, after),
    )
    proved require kept_the_rest

    // ## The line

    // A proof doesn't know that new ids come in order, so this one is only checked.
    tx.guard_rule(
      "a request joins the end of the line",
      line_rules.requests_join_the_end(before, after),
    )

    kept_requests = tx.keeps_rule(
      "a request only changes in what it rules out, with an entry in the diary",
      line_rules.requests_are_fixed(before, after),
    )
    proved require kept_requests

    kept_line = tx.keeps_rule(
      "ruling items out moves nobody in line",
      line_rules.ruling_out_moves_nobody(before, after),
    )
    proved require kept_line

    kept_suited = tx.keeps_rule(
      "a request is never met by an item that it rules out",
      line_rules.requests_get_what_suits(before, after),
    )
    proved require kept_suited

    kept_met_requests = tx.keeps_rule(
      "a request that's met leaves the line",
      line_rules.loans_meet_requests(before, after),
    )
    proved require kept_met_requests

    kept_places = tx.keeps_rule(
      "a request keeps its place until it's met or withdrawn",
      line_rules.requests_keep_their_place(before, after),
    )
    proved require kept_places

    // ## Requests that come back

    kept_memories = tx.keeps_rule(
      "a loan remembers the request that it met",
      restoring_rules.loans_remember_requests(before, after),
    )
    proved require kept_memories

    kept_order = tx.keeps_rule(
      "a loan that's canceled or didn't suit moves nobody else in line",
      restoring_rules.giving_up_moves_nobody_else(before, after),
    )
    proved require kept_order

    kept_restored = tx.keeps_rule(
      "a loan that's canceled or didn't suit brings back the request that it met",
      restoring_rules.giving_up_restores_requests(before, after),
    )
    proved require kept_restored
  }

  // These are enforced and proved in the same way. A new release also tests them on the rows that
  // it starts with.
  fn invariants(before: State, after: State, edit checks: saved_state.Checks) {
    kept_one_borrower = checks.keeps_rule(
      "an item is with one household at a time",
      equipment_rules.items_have_one_borrower(before, after),
    )
    proved require kept_one_borrower

    kept_usable = checks.keeps_rule(
      "an item that's retired or in repair isn't lent",
      equipment_rules.lent_items_are_usable(before, after),
    )
    proved require kept_usable

    kept_one_place = checks.keeps_rule(
      "a household has one place in each line",
      line_rules.households_wait_once(before, after),
    )
    proved require kept_one_place
  }
}
