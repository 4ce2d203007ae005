// Lending a household something from the shelf.
import locale
import messages
import time { Date }
import widgets/toasts
import ../../share/days { village_date }
import ../../src/book { Thing }
import ../../src/equipment { ListedItem }
import ../../src/lending
import ./dates { day_text }
import ./guarantee { Promise }
import ./kinds { name_of }
import ./layout { Field, FormButtons, FormDialog, NoteField }

pub view LendDialog(household_id: Str, on.close) {
  live items = Server.equipment.list()
  live shelf = on_shelf(@items else [])

  <FormDialog title={say(:title)} on.close={on.close()}>
    if @shelf.first() is some(first) {
      <LendForm
        household_id={household_id}
        key={household_id}
        shelf={@shelf}
        first={first}
        on.close={on.close()}
      />
    } else if @items is not none {
      <p>{say(:empty_shelf)}</p>
      <footer><button on.click={on.close()}>{say(:close)}</button></footer>
    }
  </FormDialog>
}

fn on_shelf(items: [ListedItem]) -> List<ListedItem> {
  var shelf = items.filter(item => item.whereabouts is :on_shelf)
  locale.sort_by(edit shelf, item => item.details.label)
  shelf.sorted_by(item => Int(item.kind))
}

view LendForm(household_id: Str, shelf: [ListedItem], first: ListedItem, on.close) {
  var item_id = first.id
  var lent_on: Date? = village_date(Clock.now())
  live chosen = shelf.first_where(item => item.id == @item_id)

  // allow(unchecked-edit): It adds a loan, and only suggests an item and today's date.
  <form
    on.submit={
      until = await Server.lending.lend(form)
      toasts.show(say(:recorded(day_text(until))), kind: :success)
      await on.close()
    }
  >
    <input type="hidden" name="household_id" value={household_id}/>
    <label>
      {say(:item)}
      <select name="item_id" value={edit @item_id} required>
        for item in shelf {
          <option value={item.id}>
            {name_of(Thing { kind: item.kind, label: item.details.label })}
          </option>
        }
      </select>
    </label>
    <Field label={say(:lent_on)} name="lent_on" type="date" value={edit @lent_on} required/>
    <NoteField/>
    if @chosen is some(item) and @lent_on is some(day) { <Promise kind={item.kind} began={day}/> }
    <FormButtons action={say(:record)} on.cancel={on.close()}/>
  </form>
}

table Say               | text: Literal? {
  title                 | `Lend an item`
  empty_shelf           | `There's nothing on the shelf just now. Put them on the waiting list instead.`
  close                 | `Close`
  item                  | `Item`
  lent_on               | `Lent on`
  record                | `Record the loan`
  recorded(until: Text) | `The loan is in the book, and guaranteed until {until}.`
}

Say is translated
