// The households that borrow, each of which has a volunteer who looks after it.
import calls { Edit }
import fields
import server/backend { Staff, Tx, User }
import server/private_rows { Private }
import ./access
import ./account
import ./book { Contact, Household, Kind }
import ./borrowed
import ./diary
import ./line
import ./people
import ./promises
import ./state { State }

pub data ListedHousehold {
  id: Text,
  name: Text,
  address: Text,
  phone: Text,
  volunteer: Text,
  borrowing: List<Kind>,
  waiting_for: List<Kind>,
}

pub ListedHousehold is fields.Fields

export query list(user: User, db: State) -> List<ListedHousehold> {
  claim succeeds and every listed in result { promises.may_see(db, user, listed.id) }
  claim succeeds and every id: Text {
    if promises.may_see(db, user, id) {
      any listed in result { listed.id == id }
    }
  }

  access.households(db, user).map(household => ListedHousehold {
    id: household.id,
    name: household.contact.name,
    address: household.contact.address,
    phone: household.contact.phone,
    volunteer: account.name_of(db, household.volunteer_id),
    borrowing: borrowed.still_out(db, household.id).map(((_, loan)) => loan.kind),
    waiting_for: Kind.all.filter(kind => line.request_of(db, kind, household.id) is not none),
  })
}

pub data HouseholdPage { id: Text, contact: Contact, volunteer_id: Text, volunteer: Text }

export query page(user: User, db: State, id: Text) -> HouseholdPage {
  household = access.household(db, user, id)
  HouseholdPage {
    id,
    contact: household.contact,
    volunteer_id: household.volunteer_id,
    volunteer: account.name_of(db, household.volunteer_id),
  }
}

// With no `volunteer_id`, the household is the user's own.
export mutation add(
  user: User,
  edit db: State,
  edit tx: Tx,
  contact: Contact,
  volunteer_id: Text? = none,
) -> Text {
  owner = volunteer_id else user.id
  access.check_may_add_for(user, owner)
  people.check_is_active(tx, owner)
  id = tx.new_id()
  db.households.insert(id, Private(owner, Household { contact }))
  id
}

export mutation update(user: User, edit db: State, id: Text, change: Edit<Contact>) -> Contact {
  household = access.household(db, user, id)
  contact = change.over(household.contact)
  db.households.put(id, Private(household.volunteer_id, Household { contact }))
  contact
}

// The household's loans, requests and diary all go with it.
export mutation reassign(
  staff: Staff,
  edit db: State,
  edit tx: Tx,
  id: Text,
  change: Edit<Text>,
) -> Text {
  household = access.household(db, User.of_staff(staff), id)
  volunteer_id = change.over(household.volunteer_id)
  if volunteer_id == household.volunteer_id { return volunteer_id }

  people.check_is_active(tx, volunteer_id)
  db.households.put(id, Private(volunteer_id, Household { contact: household.contact }))
  _ = diary.write(edit db, edit tx, id, :reassigned(account.name_of(db, volunteer_id)))
  volunteer_id
}
