// Lending a household something from the shelf.
import locale
import messages
import time { Date }
import widgets/toasts
import ../../share/days { village_date }
import ../../src/account
import ../../src/book { Note }
import ../../src/lending { Choice, NewLoan }
import ../../src/waiting { ShownRequest }
import ./dates { day_text }
import ./guarantee { Promise }
import ./kinds { name_of }
import ./layout { Field, FormButtons, FormDialog, NoteField }

// With a `request`, this offers only the kind that was asked for.
pub view LendDialog(household_id: Str, request: ShownRequest? = none, on.close) {
  live shelf = Server.lending.choices(household_id)
  live choices =
    in_order(@shelf else []).filter(it => it.thing.kind == (request?.kind else it.thing.kind))

  <FormDialog title={say(:title)} on.close={on.close()}>
    if @choices.first() is some(first) {
      <LendForm
        key={household_id}
        household_id={household_id}
        request_id={request?.id}
        choices={@choices}
        first={first}
        on.close={on.close()}
      />
    } else if @shelf is not none {
      <p>{say(:empty_shelf)}</p>
      <footer><button on.click={on.close()}>{say(:close)}</button></footer>
    }
  </FormDialog>
}

// Those that are kept for someone else go last.
fn in_order(shelf: [Choice]) -> List<Choice> {
  var choices: List<Choice> = shelf
  locale.sort_by(edit choices, choice => choice.thing.label)
  choices.sorted_by(choice => (not choice.is_their_turn, Int(choice.thing.kind)))
}

view LendForm(household_id: Str, request_id: Text?, choices: [Choice], first: Choice, on.close) {
  var item_id = first.id
  var day: Date? = village_date(Clock.now())
  live chosen = choices.first_where(choice => choice.id == @item_id)

  fn lend(lent_on: Date, note: Note, is_out_of_turn: Bool = false) {
    lent = await Server.lending.lend(NewLoan {
      household_id,
      item_id: @item_id,
      lent_on,
      note,
      request_id,
      is_out_of_turn,
    })

    toasts.show(say(:recorded(day_text(lent.guaranteed_until))), kind: :success)

    // This stays until it's dismissed, since they may have meant to meet the request.
    if lent.is_still_waiting {
      toasts.show(say(:still_waiting), kind: :warning, duration: 0s)
    }

    await on.close()
  }

  <form on.submit={await lend(form)}>
    <label>
      {say(:item)}
      <select value={edit @item_id} required>
        for choice in choices { <option value={choice.id}>{describe(choice)}</option> }
      </select>
    </label>
    if @chosen?.is_their_turn == false { <OutOfTurn/> }
    <Field label={say(:lent_on)} name="lent_on" type="date" value={edit @day} required/>
    <NoteField/>
    if @chosen is some(choice) and @day is some(day) {
      <Promise kind={choice.thing.kind} began={day} already={choice.promised_until}/>
    }
    <FormButtons action={say(:record)} on.cancel={on.close()}/>
  </form>
}

fn describe(choice: Choice) -> Text {
  if choice.note.is_blank() {
    name_of(choice.thing)
  } else {
    "{name_of(choice.thing)} · {choice.note}"
  }
}

view OutOfTurn() {
  live me = Server.account.me()

  <p class="alert warning">{say(:kept)}</p>
  if @me?.is_coordinator == true {
    <label><input type="checkbox" name="is_out_of_turn"/>{say(:out_of_turn)}</label>
  }
}

table Say               | text: Literal? {
  title                 | `Lend an item`
  empty_shelf           | `There's nothing on the shelf just now. Put them on the waiting list instead.`
  close                 | `Close`
  item                  | `Item`
  kept                  | `This is kept for someone who has waited longer.`
  out_of_turn           | `Lend it out of turn`
  lent_on               | `Lent on`
  record                | `Record the loan`
  recorded(until: Text) | `The loan is in the book, and guaranteed until {until}.`
  still_waiting         | `They're still on the waiting list, since this loan is dated before the day that they asked.`
}

Say is translated
