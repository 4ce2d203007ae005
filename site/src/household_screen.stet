// One household's page of the book.
import icons { Icon }
import messages
import ../../src/households
import ./contact { ContactLines }
import ./household_forms { ContactDialog }
import ./layout { Shell }

view HouseholdScreen(id: Text) at "/households/{id}" in Shell {
  live household = await Server.households.page(id)
  var is_editing = false

  <title>{@household.contact.name}</title>
  <header>
    <div class="stack tight">
      <h1>{@household.contact.name}</h1>
      <ContactLines contact={@household.contact} volunteer={@household.volunteer}/>
    </div>
    <button on.click={@is_editing = true}><Icon name={icons.pencil}/>{say(:edit_details)}</button>
  </header>
  if @is_editing {
    <ContactDialog household={@household} on.close={@is_editing = false}/>
  }
}

table Say      | text: Literal? {
  edit_details | `Edit details`
}

Say is translated
