// The part of a household's page where the coordinator cancels a loan that was a mistake.
import calls
import messages
import time { Date }
import widgets/toasts
import ../../share/days { village_date }
import ../../src/book { Kind }
import ../../src/canceling { Choice, Place }
import ./dates { day_text }
import ./kinds { name_of }
import ./layout { FormDialog }

pub view Mistakes(household_id: Str) {
  live choices = Server.canceling.choices(household_id)

  if @choices is some(choices) and not choices.is_empty() {
    <details class="mistakes">
      <summary>{say(:title)}</summary>
      <ul class="list">
        for choice in choices key choice.outcome.version.id { <MistakeRow choice={choice}/> }
      </ul>
    </details>
  }
}

view MistakeRow(choice: Choice) {
  var is_canceling = false

  <li>
    <div>
      {name_of(choice.thing)}
      <small>{describe(choice)}</small>
      if choice.was_needed { <small>{say(:was_needed)}</small> }
    </div>
    if not choice.was_needed {
      <button on.click={@is_canceling = true}>{say(:open)}</button>
    }
    if @is_canceling {
      <CancelDialog choice={choice} on.close={@is_canceling = false}/>
    }
  </li>
}

fn describe(choice: Choice) -> Text {
  (lent_on, until) = (day_text(choice.lent_on), day_text(choice.stated_day))
  match choice.returned_on {
    some(day) => say(:came_back(lent_on, until, day_text(day)))
    none => say(:still_out(lent_on, until))
  }
}

// The decision is made here and not in the row, since this is where the outcome is shown.
view CancelDialog(choice: Choice, on.close) {
  live decision = calls.deciding_on(choice.outcome)
  var today = village_date(Clock.now())

  <FormDialog title={say(:question(name_of(choice.thing)))} on.close={on.close()}>
    <form
      on.submit={
        await Server.canceling.cancel(@decision.seen, form)
        toasts.show(say(:canceled), kind: :success)
        await on.close()
      }
    >
      <p>{describe(choice)}</p>
      <div class="outcome alert warning">
        <p>{describe_guarantee(choice.thing.kind, choice.outcome.guaranteed_until, @today)}</p>
        <p>{describe_place(choice.outcome.place)}</p>
      </div>
      <div><label>{say(:reason)} <textarea name="reason" rows="2" required></textarea></label></div>
      <p class="muted">{say(:for_good)}</p>
      <footer>
        <button type="button" on.click={on.close()}>{say(:keep)}</button>
        <button class="danger">{say(:confirm)}</button>
      </footer>
    </form>
  </FormDialog>
}

fn describe_guarantee(kind: Kind, until: Date?, today: Date) -> Text {
  day = until else return say(:none_left(kind))
  if day < today { say(:ended(kind, day_text(day))) } else { say(:until(kind, day_text(day))) }
}

fn describe_place(place: Place) -> Text {
  match place {
    :regained(asked_on) => say(:regained(day_text(asked_on)))
    :unchanged => say(:unchanged)
    :not_waiting => say(:not_waiting)
  }
}

table Say                           | text: Literal? {
  title                             | `Was a loan recorded by mistake?`
  still_out(day: Text, until: Text) | `Lent on {day}, guaranteed until {until}, and still out.`
  came_back(day: Text, until: Text, back: Text) | `Lent on {day}, guaranteed until {until}, and back on {back}.`
  was_needed                        | `This can't be canceled, since a continuing need was recorded on it.`
  open                              | `Cancel this loan`
  question(thing: Text)             | `Cancel the loan of {thing}?`
  until(kind: Kind, day: Text)      | `Their guarantee for {kind, select, wheelchair {a wheelchair} walker {a walker} other {a folding bed}} will run until {day}.`
  ended(kind: Kind, day: Text)      | `Their guarantee for {kind, select, wheelchair {a wheelchair} walker {a walker} other {a folding bed}} will have ended on {day}.`
  none_left(kind: Kind)             | `They'll have no guarantee left for {kind, select, wheelchair {a wheelchair} walker {a walker} other {a folding bed}}.`
  regained(day: Text)               | `They go back in line, in the place that they had from asking on {day}.`
  unchanged                         | `They stay where they are in line.`
  not_waiting                       | `They don't go back in line.`
  reason                            | `Why was it a mistake?`
  for_good                          | `This can't be undone. The reason goes in their diary.`
  keep                              | `Keep the loan`
  confirm                           | `Cancel the loan`
  canceled                          | `The loan has been canceled.`
}

Say is translated
