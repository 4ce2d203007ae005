// The coordinator's forms for the equipment.
import messages
import ../../src/book { Kind }
import ../../src/equipment
import ./kinds
import ./layout { Field, FormButtons, FormDialog }

pub view NewItemDialog(kind: Kind, on.close) {
  <FormDialog title={kinds.singular(kind)} on.close={on.close()}>
    <form
      on.submit={
        _ = await Server.equipment.add(kind, form)
        await on.close()
      }
    >
      <Field
        label={say(:label)}
        name="label"
        placeholder={say(:label_hint)}
        required
        autocomplete="off"
      />
      <Field label={say(:note)} name="note" placeholder={say(:note_hint)} autocomplete="off"/>
      <FormButtons on.cancel={on.close()}/>
    </form>
  </FormDialog>
}

table Say    | text: Literal? {
  label      | `Label`
  label_hint | `What's painted on it`
  note       | `Description`
  note_hint  | `Its size, its color or who gave it`
}

Say is translated
