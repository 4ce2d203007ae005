// Lending a household something from the shelf.
import locale
import messages
import time { Date }
import widgets/toasts
import ../../share/days { village_date }
import ../../src/book { Note }
import ../../src/lending { Choice, NewLoan, Verdict }
import ../../src/waiting { ShownRequest }
import ./dates { day_text }
import ./guarantee { Promise }
import ./kinds { name_and_note, name_of }
import ./layout { Field, FormButtons, FormDialog, NoteField }
import ./shelf_parts { NoChoices, OutOfTurn }

// With a `request`, this offers only the kind that was asked for.
pub view LendDialog(household_id: Str, request: read ShownRequest? = none, on.close) {
  live shelf = Server.lending.choices(household_id)
  live choices =
    in_order(@shelf else []).filter(it => it.thing.kind == (request?.kind else it.thing.kind))

  <FormDialog title={say(:title)} on.close={on.close()}>
    if @choices.first() is some(first) {
      <LendForm
        key={household_id}
        household_id={household_id}
        request_id={request?.id}
        choices={@choices}
        first={first}
        on.close={on.close()}
      />
    } else {
      <NoChoices is_waiting={@shelf is none} if_empty={say(:empty_shelf)} on.close={on.close()}/>
    }
  </FormDialog>
}

// Those that may go today come first.
fn in_order(shelf: [Choice]) -> List<Choice> {
  var choices: List<Choice> = shelf
  locale.sort_by(edit choices, choice => choice.thing.label)
  choices.sorted_by(choice => (Int(choice.verdict), Int(choice.thing.kind)))
}

fn is_before_asking(choice: Choice, lent_on: Date?) -> Bool {
  lent_on is some(day) and choice.asked_on is some(asked_on) and day < asked_on
}

fn verdict_on(choice: Choice, lent_on: Date?) -> Verdict {
  if is_before_asking(choice, lent_on) { choice.verdict_if_earlier } else { choice.verdict }
}

view LendForm(household_id: Str, request_id: Text?, choices: [Choice], first: Choice, on.close) {
  var item_id = first.id
  var day: Date? = village_date(Clock.now())
  live chosen = choices.first_where(choice => choice.id == @item_id)

  fn lend(lent_on: Date, note: Note, is_out_of_turn: Bool = false) {
    lent = await Server.lending.lend(NewLoan {
      household_id,
      item_id: @item_id,
      lent_on,
      note,
      request_id,
      is_out_of_turn,
    })

    toasts.show(say(:recorded(day_text(lent.guaranteed_until))), kind: :success)

    // This stays until it's dismissed, since they may have meant to meet the request.
    if lent.is_still_waiting {
      toasts.show(say(:still_waiting), kind: :warning, duration: 0s)
    }

    await on.close()
  }

  // allow(unchecked-edit): it adds a new loan, and only suggests an item and today's date.
  <form on.submit={await lend(form)}>
    <label>
      {say(:item)}
      <select value={edit @item_id} required>
        for choice in choices {
          <option value={choice.id}>{name_and_note(choice.thing, choice.note)}</option>
        }
      </select>
    </label>
    if choices.any(choice => verdict_on(choice, @day) != :may_go) {
      <Verdicts choices={choices} lent_on={@day}/>
    }
    if @chosen is some(choice) {
      match verdict_on(choice, @day) {
        :may_go => {}
        :kept => <OutOfTurn is_earlier={is_before_asking(choice, @day)}/>
        :ruled_out => <p class="alert danger">{say(:ruled_out)}</p>
      }
    }
    <Field label={say(:lent_on)} name="lent_on" type="date" value={edit @day} required/>
    <NoteField/>
    if @chosen is some(choice) and @day is some(day) {
      <Promise kind={choice.thing.kind} began={day} already={choice.guaranteed_until}/>
    }
    <FormButtons action={say(:record)} on.cancel={on.close()}/>
  </form>
}

view Verdicts(choices: [Choice], lent_on: Date?) {
  <ul class="verdicts">
    for choice in choices {
      verdict = verdict_on(choice, lent_on)
      <li>
        <span>{name_of(choice.thing)}</span>
        <span
          class="badge"
          class.success={verdict is :may_go}
          class.warning={verdict is :kept}
          class.danger={verdict is :ruled_out}
        >
          {say(:verdict(verdict))}
        </span>
      </li>
    }
  </ul>
}

table Say                   | text: Literal? {
  title                     | `Lend an item`
  empty_shelf               | `There's nothing on the shelf just now. Put them on the waiting list instead.`
  item                      | `Item`
  ruled_out                 | `This doesn't suit them, so it can't meet their request.`
  verdict(verdict: Verdict) | `{verdict, select, may_go {May go} kept {Kept for the line} other {Ruled out}}`
  lent_on                   | `Lent on`
  record                    | `Record the loan`
  recorded(until: Text)     | `The loan is in the book, and guaranteed until {until}.`
  still_waiting             | `They're still on the waiting list, since this loan is dated before the day that they asked.`
}

Say is translated
