// The coordinator's forms for the equipment.
import editing { Draft }
import messages
import ../../src/book { Condition, Days, Kind }
import ../../src/equipment { ListedItem }
import ../../src/periods
import ./kinds
import ./layout { Field, FormButtons, FormDialog }

pub view NewItemDialog(kind: Kind, on.close) {
  <FormDialog title={kinds.singular(kind)} on.close={on.close()}>
    <form
      on.submit={
        _ = await Server.equipment.add(kind, form)
        await on.close()
      }
    >
      <Field
        label={say(:label)}
        name="label"
        placeholder={say(:label_hint)}
        required
        autocomplete="off"
      />
      <Field label={say(:note)} name="note" placeholder={say(:note_hint)} autocomplete="off"/>
      <FormButtons on.cancel={on.close()}/>
    </form>
  </FormDialog>
}

pub view ItemDialog(item: ListedItem, on.close) {
  var draft = Draft.of(item.details)

  <FormDialog title={kinds.singular(item.kind)} on.close={on.close()}>
    <form
      edits={edit @draft}
      key={item.id}
      on.submit={
        await Server.equipment.update(item.id, form)
        await on.close()
      }
    >
      <Field label={say(:label)} value={edit @draft.label} required autocomplete="off"/>
      <Field label={say(:note)} value={edit @draft.note} autocomplete="off"/>
      <label>
        {say(:condition)}
        <select value={edit @draft.condition}>
          for condition in Condition.all {
            <option value={condition.name}>{condition_name(condition)}</option>
          }
        </select>
      </label>
      <FormButtons on.cancel={on.close()}/>
    </form>
  </FormDialog>
}

pub fn condition_name(condition: Condition) -> Text { say(:condition_name(condition)) }

pub view PeriodDialog(kind: Kind, days: Days, on.close) {
  var draft = Draft.of(days)

  <FormDialog title={kinds.plural(kind)} on.close={on.close()}>
    <form
      edits={edit @draft}
      key={kind}
      on.submit={
        await Server.periods.set(kind, form)
        await on.close()
      }
    >
      <Field label={say(:days)} value={edit @draft} inputmode="numeric" required/>
      <p class="muted">{say(:days_hint)}</p>
      <FormButtons on.cancel={on.close()}/>
    </form>
  </FormDialog>
}

table Say                              | text: Literal? {
  label                                | `Label`
  label_hint                           | `What's painted on it`
  note                                 | `Description`
  note_hint                            | `Its size, its color or who gave it`
  condition                            | `Condition`
  condition_name(condition: Condition) | `{condition, select, usable {Fit to lend} in_repair {Needs repair} other {Retired}}`
  days                                 | `Guaranteed period, in days`
  days_hint                            | `This is for new loans, and for periods that start again. Each household keeps the date that it was told.`
}

Say is translated
