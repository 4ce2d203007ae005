// One household's page of the book.
import icons { Icon }
import messages
import ../../src/account
import ../../src/diary
import ../../src/households
import ./contact { ContactLines }
import ./diary_section { DiarySection }
import ./household_forms { ContactDialog, ReassignDialog }
import ./layout { Shell }

type OpenDialog = contact | reassign

view HouseholdScreen(id: Text) at "/households/{id}" in Shell {
  live me = await Server.account.me()
  live household = await Server.households.page(id)
  live entries = await Server.diary.entries(id)
  var open: OpenDialog? = none

  <title>{@household.contact.name}</title>
  <header>
    <div class="stack tight">
      <h1>{@household.contact.name}</h1>
      <ContactLines contact={@household.contact} volunteer={@household.volunteer}/>
    </div>
    <div class="row">
      <button class="ghost" on.click={@open = :contact}>
        <Icon name={icons.pencil}/>{say(:edit_details)}
      </button>
      if @me.is_coordinator {
        <button class="ghost" on.click={@open = :reassign}>
          <Icon name={icons.users}/>{say(:reassign)}
        </button>
      }
    </div>
  </header>
  <DiarySection household_id={id} entries={@entries}/>
  match @open {
    some(:contact) => <ContactDialog household={@household} on.close={@open = none}/>
    some(:reassign) => <ReassignDialog household={@household} on.close={@open = none}/>
    none => {}
  }
}

table Say      | text: Literal? {
  edit_details | `Edit details`
  reassign     | `Change volunteer`
}

Say is translated
