// Who may see and do what. Queries and mutations get a household's rows from these functions, and
// don't test the user themselves. What's only for the coordinator takes `Staff` instead.
import calls
import server/backend { User }
import server/private_rows { Private }
import ./account
import ./book { Contact, Entry, Household, Loan, Request }
import ./roles
import ./state { State }

// Whether the user may see, and record things for, the households that this volunteer looks after.
pub fn may_act_for(user: User, volunteer_id: Str) -> Bool {
  user.id == volunteer_id or roles.is_coordinator(user.role)
}

// Returns none if it's another volunteer's household.
pub fn read_contact(user: User, stored: Private<Household>) -> Contact? {
  claim (result is not none)
    == (user.id == stored.owner or user.role >= roles.Role.coordinator.rank())

  if not may_act_for(user, stored.owner) { return none }
  stored.read(private_rows.read_as(stored.owner))?.contact
}

// Returns none if it's from the diary of another volunteer's household.
pub fn read_entry(db: State, user: User, stored: Private<Entry>) -> Entry? {
  claim (result is not none)
    == (db.households.row(stored.owner) is some(row)
      and (user.id == row.owner or user.role >= roles.Role.coordinator.rank()))

  if not may_act_for(user, (try db.households.get(stored.owner)).owner) { return none }
  stored.read(private_rows.read_as(stored.owner))
}

// A household that the user may see and record things for.
pub data OwnHousehold { id: Text, volunteer_id: Text, contact: Contact }

pub fn find_household(db: State, user: User, id: Str) -> OwnHousehold? {
  stored = try db.households.get(id)
  OwnHousehold { id, volunteer_id: stored.owner, contact: try read_contact(user, stored) }
}

pub fn household(db: State, user: User, id: Str) -> OwnHousehold {
  if not db.households.has(id) { fail calls.not_found("That household isn't in the book.") }
  find_household(db, user, id)
    else fail calls.forbidden("That's only for the household's own volunteer or the coordinator.")
}

pub fn households(db: State, user: User) -> List<OwnHousehold> {
  db.households.all().keys().filter_map(id => find_household(db, user, id))
}

// A household as any volunteer may see it. `own` is none if it's someone else's, which leaves only
// the name of its volunteer.
pub data ShownHousehold { volunteer: Text, own: OwnHousehold? }

pub fn shown_household(db: State, user: User, id: Str) -> ShownHousehold {
  stored = db.households.get(id) else panic("a household is never removed")
  ShownHousehold { volunteer: account.name_of(db, stored.owner), own: find_household(db, user, id) }
}

pub fn check_may_add_for(user: User, volunteer_id: Str) {
  if not may_act_for(user, volunteer_id) {
    fail calls.forbidden("Only the coordinator can add a household for another volunteer.")
  }
}

// Returns a loan that the user may record a swap, an offer, a return or a continuing need for.
pub fn loan(db: State, user: User, id: Str) -> Loan {
  saved = db.loans.get(id)
    else fail calls.not_found("That loan isn't in the book. It may have been canceled.")
  _ = household(db, user, saved.household_id)
  saved
}

// This is empty if it's the request of another volunteer's household.
pub fn ruled_out_by(db: State, user: User, waiting: Request) -> List<Text> {
  if find_household(db, user, waiting.household_id) is none { [] } else { waiting.ruled_out }
}

// Returns a request that the user may change, withdraw, or meet with a loan.
pub fn request(db: State, user: User, id: Str) -> Request {
  saved = db.requests.get(id)
    else fail calls.invalid("That request is no longer waiting. It has been met or withdrawn.")
  _ = household(db, user, saved.household_id)
  saved
}

// `is_intended` keeps the coordinator from passing someone over on a screen that's out of date.
pub fn check_may_lend_out_of_turn(user: User, is_intended: Bool) {
  if not (is_intended and roles.is_coordinator(user.role)) {
    fail calls.forbidden(
      "That item is kept for someone who is waiting. Only the coordinator can lend out of turn."
    )
  }
}
