// The forms that add a household, edit it and give it to another volunteer.
import editing { Draft }
import messages
import router
import ../../src/account { Me }
import ../../src/households { HouseholdPage }
import ../../src/people
import ./layout { Field, FormButtons, FormDialog }

pub view NewHouseholdDialog(me: Me, on.close) {
  <FormDialog title={say(:new_household)} on.close={on.close()}>
    // allow(unchecked-edit): It adds a household, and only suggests the user as its volunteer.
    <form
      on.submit={
        id = await Server.households.add(form)
        router.push("/households/{id}")
      }
    >
      <Field
        label={say(:name)}
        name="name"
        placeholder={say(:name_hint)}
        required
        autocomplete="off"
      />
      <Field
        label={say(:address)}
        name="address"
        placeholder={say(:address_hint)}
        autocomplete="off"
      />
      <Field label={say(:phone)} name="phone" type="tel" autocomplete="off"/>
      if me.is_coordinator { <VolunteerField first={me.id}/> }
      <FormButtons on.cancel={on.close()}/>
    </form>
  </FormDialog>
}

view VolunteerField(first: Str) {
  live everyone = Server.people.list()

  if @everyone is some(everyone) {
    <label>
      {say(:volunteer)}
      <select name="volunteer_id" value={first} required>
        for person in everyone if not person.is_disabled {
          <option value={person.id}>{person.name}</option>
        }
      </select>
    </label>
  }
}

pub view ContactDialog(household: HouseholdPage, on.close) {
  var draft = Draft.of(household.contact)

  <FormDialog title={say(:details)} on.close={on.close()}>
    <form
      edits={edit @draft}
      key={household.id}
      on.submit={
        await Server.households.update(household.id, form)
        await on.close()
      }
    >
      <Field label={say(:name)} value={edit @draft.name} required autocomplete="off"/>
      <Field label={say(:address)} value={edit @draft.address} autocomplete="off"/>
      <Field label={say(:phone)} value={edit @draft.phone} type="tel" autocomplete="off"/>
      <FormButtons on.cancel={on.close()}/>
    </form>
  </FormDialog>
}

pub view ReassignDialog(household: HouseholdPage, on.close) {
  live everyone = Server.people.list()
  var draft = Draft.of(household.volunteer_id)

  <FormDialog title={say(:reassign)} on.close={on.close()}>
    <form
      edits={edit @draft}
      key={household.id}
      on.submit={
        await Server.households.reassign(household.id, form)
        await on.close()
      }
    >
      if @everyone is some(everyone) {
        <label>
          {say(:volunteer)}
          <select value={edit @draft}>
            for person in everyone
                if not person.is_disabled or person.id == household.volunteer_id {
              <option value={person.id}>{person.name}</option>
            }
          </select>
        </label>
      }
      <p class="muted">{say(:reassign_hint)}</p>
      <FormButtons on.cancel={on.close()}/>
    </form>
  </FormDialog>
}

table Say       | text: Literal? {
  new_household | `A new household`
  details       | `The household's details`
  name          | `Name`
  name_hint     | `What the village calls them`
  address       | `Address`
  address_hint  | `House number, moo and a landmark`
  phone         | `Phone`
  volunteer     | `Volunteer`
  reassign      | `Who looks after them?`
  reassign_hint | `Their loans, requests and diary go to this volunteer too.`
}

Say is translated
