// The coordinator's forms for the equipment.
import editing { Draft }
import messages
import ../../src/book { Days, Kind }
import ../../src/equipment
import ../../src/periods
import ./kinds
import ./layout { Field, FormButtons, FormDialog }

pub view NewItemDialog(kind: Kind, on.close) {
  <FormDialog title={kinds.singular(kind)} on.close={on.close()}>
    <form
      on.submit={
        _ = await Server.equipment.add(kind, form)
        await on.close()
      }
    >
      <Field
        label={say(:label)}
        name="label"
        placeholder={say(:label_hint)}
        required
        autocomplete="off"
      />
      <Field label={say(:note)} name="note" placeholder={say(:note_hint)} autocomplete="off"/>
      <FormButtons on.cancel={on.close()}/>
    </form>
  </FormDialog>
}

pub view PeriodDialog(kind: Kind, days: Days, on.close) {
  var draft = Draft.of(days)

  <FormDialog title={kinds.plural(kind)} on.close={on.close()}>
    <form
      edits={edit @draft}
      key={kind}
      on.submit={
        await Server.periods.set(kind, form)
        await on.close()
      }
    >
      <Field label={say(:days)} value={edit @draft} inputmode="numeric" required/>
      <p class="muted">{say(:days_hint)}</p>
      <FormButtons on.cancel={on.close()}/>
    </form>
  </FormDialog>
}

table Say    | text: Literal? {
  label      | `Label`
  label_hint | `What's painted on it`
  note       | `Description`
  note_hint  | `Its size, its color or who gave it`
  days       | `Guaranteed period, in days`
  days_hint  | `This is for new loans, and for periods that start again. Each household keeps the date that it was told.`
}

Say is translated
