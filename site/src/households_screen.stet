// A volunteer's households, or all of them for the coordinator.
import icons { Icon }
import messages
import extra/data_table
import ../../src/account
import ../../src/book { Kind }
import ../../src/households
import ./household_forms { NewHouseholdDialog }
import ./kinds { Picture }
import ./layout { Shell }

view HouseholdsScreen(edit is_adding: Bool = false) at "/households" in Shell {
  live me = await Server.account.me()
  live rows = await Server.households.list()
  live columns = columns_for(@me.is_coordinator)
  live table = data_table.table(@rows, row => row.id, @columns, default_sort: "name")

  <title>{say(:title)}</title>
  <header>
    <hgroup>
      <h1>{say(:title)}</h1>
      <p>
        {if @me.is_coordinator { say(:for_coordinator) } else { say(:for_volunteer) }}
      </p>
    </hgroup>
    <button class="primary" on.click={@is_adding = true}>
      <Icon name={icons.plus}/>{say(:add)}
    </button>
  </header>
  <div class="row">
    <data_table.Search table={@table}/>
    if @me.is_coordinator { <data_table.Filter table={@table} field="volunteer"/> }
  </div>
  <data_table.Table table={@table} label={say(:title)} empty={say(:no_households)}>
    view cell(row, field) {
      match field {
        "name" => <a class="row-link" href="/households/{row.id}">{row.name}</a>
        "borrowing" => <KindChips listed={row.borrowing}/>
        "waiting_for" => <KindChips listed={row.waiting_for}/>
        else => "{@table.cell_text(row, field)}"
      }
    }
  </data_table.Table>
  if @table.page_count > 1 { <data_table.Footer table={@table}/> }
  if @is_adding {
    <NewHouseholdDialog me={@me} on.close={@is_adding = false}/>
  }
}

view KindChips(listed: [Kind]) {
  for i, kind in listed key i {
    <span class="kind-chip kind-{kind.name}"><Picture kind={kind}/>{kinds.singular(kind)}</span>
  }
}

fn columns_for(is_coordinator: Bool) -> List<data_table.Column> {
  [
    data_table.column("name", say(:name), cell_class: "wrap"),
    data_table.column("address", say(:address), cell_class: "wrap"),
    data_table.column("phone", say(:phone), sortable: false),
    data_table.column("borrowing", say(:borrowing), has_data: false),
    data_table.column("waiting_for", say(:waiting_for), has_data: false),
    data_table.column("volunteer", say(:volunteer), filter: true, hidden: not is_coordinator),
  ]
}

table Say         | text: Literal? {
  title           | `Households`
  for_volunteer   | `The ones that you look after. Only you and the coordinator can see them.`
  for_coordinator | `The whole village's. A volunteer sees only their own.`
  add             | `Add a household`
  no_households   | `Add a household when it asks to borrow something.`
  name            | `Name`
  address         | `Address`
  phone           | `Phone`
  volunteer       | `Volunteer`
  borrowing       | `Borrowing`
  waiting_for     | `Waiting for`
}

Say is translated
