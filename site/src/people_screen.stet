// The coordinator's list of accounts. For a volunteer the query is refused, and they get the error
// page.
import editing { Draft }
import icons { Icon }
import messages
import extra/data_table
import widgets/dialog
import widgets/menus
import ../../src/book { UserName }
import ../../src/people { Person }
import ./invite_dialog { InviteDialog, role_name }
import ./layout { Field, FormButtons, FormDialog, Shell }

view PeopleScreen() at "/people" in Shell {
  live everyone = await Server.people.list()
  live columns = [
    data_table.column("name", say(:name)),
    data_table.column("role", say(:role)),
    data_table.column("household_count", say(:households)),
    data_table.actions_column(say(:actions)),
  ]
  live table = data_table.table(@everyone, person => person.id, @columns, default_sort: "name")
  var is_inviting = false
  var renaming_id: Text? = none

  <title>{say(:title)}</title>
  <header>
    <hgroup><h1>{say(:title)}</h1><p>{say(:introduction)}</p></hgroup>
    <button class="primary" on.click={@is_inviting = true}>
      <Icon name={icons.plus}/>{say(:invite)}
    </button>
  </header>
  for person in @everyone if person.is_disabled and person.household_count > 0 {
    <p class="alert warning">
      <a href="/households">{say(:left_behind(person.name, person.household_count))}</a>
    </p>
  }
  <data_table.Table table={@table} label={say(:title)}>
    view cell(person, field) {
      match field {
        "name" => <div>{person.name} <small class="email muted">{person.email}</small></div>
        "role" => <RoleBadges person={person}/>
        "actions" => <PersonMenu person={person} on.rename={@renaming_id = person.id}/>
        else => "{@table.cell_text(person, field)}"
      }
    }
  </data_table.Table>
  if @table.page_count > 1 { <data_table.Footer table={@table}/> }
  if @is_inviting { <InviteDialog on.close={@is_inviting = false}/> }
  if @everyone.first_where(person => person.id == @renaming_id) is some(person) {
    <NameDialog person={person} on.close={@renaming_id = none}/>
  }
}

view NameDialog(person: Person, on.close) {
  var draft = Draft<UserName>.of(person.name)

  <FormDialog title={say(:rename)} on.close={on.close()}>
    <form
      edits={edit @draft}
      key={person.id}
      on.submit={
        await Server.people.rename(person.id, form)
        await on.close()
      }
    >
      <Field label={say(:name)} value={edit @draft} required autocomplete="off"/>
      <p class="muted">{say(:rename_hint(person.email))}</p>
      <FormButtons on.cancel={on.close()}/>
    </form>
  </FormDialog>
}

view RoleBadges(person: Person) {
  <span class="row">
    <span class="badge" class.primary={person.role is :coordinator}>{role_name(person.role)}</span>
    if person.is_invited { <span class="badge warning">{say(:invited)}</span> }
    if person.is_disabled { <span class="badge danger">{say(:disabled)}</span> }
  </span>
}

view PersonMenu(person: Person, on.rename) {
  fn promote() {
    if await dialog.confirm(
      say(:promote_question(person.name)),
      detail: say(:promote_detail),
      accept: say(:promote),
    ) {
      await Server.people.set_role(person.id, :coordinator)
    }
  }

  <menus.Menu class="ghost icon" aria-label={say(:menu(person.name))}>
    view label() { <Icon name={icons.ellipsis}/> }
    <menus.MenuItem on.click={on.rename()}>{say(:rename)}</menus.MenuItem>
    if person.may_change {
      if person.role is :volunteer {
        <menus.MenuItem on.click={await promote()}>{say(:promote)}</menus.MenuItem>
      } else {
        <menus.MenuItem on.click={await Server.people.set_role(person.id, :volunteer)}>
          {say(:demote)}
        </menus.MenuItem>
      }
      <menus.MenuItem
        on.click={await Server.people.set_disabled(person.id, not person.is_disabled)}
      >
        {if person.is_disabled { say(:enable) } else { say(:disable) }}
      </menus.MenuItem>
    }
    if person.is_invited {
      <menus.MenuItem on.click={await Server.people.withdraw(person.id)}>
        {say(:withdraw)}
      </menus.MenuItem>
    }
  </menus.Menu>
}

table Say                             | text: Literal? {
  title                               | `Volunteers`
  introduction                        | `Nobody can open the book without an invitation.`
  invite                              | `Invite someone`
  left_behind(name: Text, count: Int) | `{name} has left. Choose another volunteer for {count, plural, one {their household} other {their # households}}.`
  name                                | `Name`
  role                                | `Role`
  households                          | `Households`
  actions                             | `Actions`
  invited                             | `Invited`
  disabled                            | `Has left`
  menu(name: Text)                    | `Change {name}’s account`
  rename                              | `Change name`
  rename_hint(email: Text)            | `The diaries will show this name on all that {email} has recorded.`
  promote                             | `Make a coordinator`
  promote_question(name: Text)        | `Make {name} a coordinator?`
  promote_detail                      | `They'll see every household, and can change anyone's account, including yours.`
  demote                              | `Make a volunteer`
  disable                             | `Close the account`
  enable                              | `Open the account again`
  withdraw                            | `Withdraw the invitation`
}

Say is translated
