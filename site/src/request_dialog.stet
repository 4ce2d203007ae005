// Putting a household on the waiting list.
import locale
import messages
import widgets/toasts
import ../../src/book { Kind }
import ../../src/households { ListedHousehold }
import ../../src/requests
import ./kinds { Picture }
import ./layout { FormButtons, FormDialog, NoteField }
import ./ruling_out { NewList }

// With no `household_id`, the form asks which household it is.
pub view RequestDialog(household_id: Text? = none, on.close) {
  var chosen: Kind? = none

  <FormDialog title={say(:title)} on.close={on.close()}>
    // allow(unchecked-edit): It adds a request, and replaces nothing.
    <form
      on.submit={
        _ = await Server.requests.add(form)
        toasts.show(say(:added), kind: :success)
        await on.close()
      }
    >
      match household_id {
        some(id) => <input type="hidden" name="household_id" value={id}/>
        none => <HouseholdField/>
      }
      <fieldset class="kind-choice" name="kind">
        <legend>{say(:kind)}</legend>
        for kind in Kind.all {
          <label class="kind-{kind.name}">
            <input type="radio" name="kind" value={kind.name} required on.change={@chosen = kind}/>
            <Picture kind={kind}/>
            {kinds.singular(kind)}
          </label>
        }
      </fieldset>
      if @chosen is some(kind) { <NewList key={kind} kind={kind}/> }
      <NoteField label={say(:reason)}/>
      <FormButtons action={say(:add)} on.cancel={on.close()}/>
    </form>
  </FormDialog>
}

view HouseholdField() {
  live own = Server.households.list()

  <div>
    <label>
      {say(:household)}
      <select name="household_id" required>
        <option value="">{say(:choose)}</option>
        for household in by_name(@own else []) key household.id {
          <option value={household.id}>{describe(household)}</option>
        }
      </select>
    </label>
  </div>
  <a href="/households?is_adding=true">{say(:new_household)}</a>
}

fn by_name(listed: [ListedHousehold]) -> List<ListedHousehold> {
  var sorted: List<ListedHousehold> = listed
  locale.sort_by(edit sorted, household => household.name)
  sorted
}

// A village has many people of the same name.
fn describe(household: ListedHousehold) -> Text {
  if household.address.is_blank() {
    household.name
  } else {
    "{household.name}, {household.address}"
  }
}

table Say       | text: Literal? {
  title         | `Someone needs an item`
  household     | `Household`
  choose        | `Choose one…`
  new_household | `They aren't in the book yet`
  kind          | `What do they need?`
  reason        | `Who is it for, and why? (optional)`
  add           | `Add to the list`
  added         | `They're on the waiting list.`
}

Say is translated
