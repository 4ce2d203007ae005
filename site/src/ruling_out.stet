// Choosing the items that don't suit a request.
import editing { Draft }
import locale
import messages
import ../../src/book { Kind }
import ../../src/equipment { ListedItem }
import ../../src/requests
import ../../src/waiting { ShownRequest }
import ./layout { FormButtons, FormDialog }

// This is for the form that adds a request.
pub view NewList(kind: Kind) {
  <ItemBoxes kind={kind}>
    view box(id) { <input type="checkbox" name="ruled_out" value={id}/> }
  </ItemBoxes>
}

pub view ListDialog(request: ShownRequest, on.close) {
  var draft = Draft.of(request.ruled_out.map(item => item.id))

  <FormDialog title={say(:title)} on.close={on.close()}>
    <form
      edits={edit @draft}
      key={request.id}
      on.submit={
        await Server.requests.rule_out(request.id, form)
        await on.close()
      }
    >
      <ItemBoxes kind={request.kind}>
        view box(id) {
          <input type="checkbox" value={id} checked={edit @draft}/>
        }
      </ItemBoxes>
      <p class="muted">{say(:keeps_place)}</p>
      <FormButtons on.cancel={on.close()}/>
    </form>
  </FormDialog>
}

view ItemBoxes(kind: Kind, box: view(Text)) {
  live items = Server.equipment.list()
  live choices = in_use(@items else [], kind)

  if not @choices.is_empty() {
    <fieldset class="item-boxes">
      <legend>{say(:legend)}</legend>
      for item in @choices {
        <label>
          box(item.id)
          <span>
            {item.details.label}
            if not item.details.note.is_blank() {
              <span class="muted">" · {item.details.note}"</span>
            }
          </span>
        </label>
      }
    </fieldset>
  } else if @items is not none {
    <p class="muted">{say(:no_items)}</p>
  }
}

fn in_use(items: [ListedItem], kind: Kind) -> List<ListedItem> {
  var choices = items.filter(item => item.kind == kind and item.details.condition != :retired)
  locale.sort_by(edit choices, item => item.details.label)
  choices
}

table Say     | text: Literal? {
  title       | `What doesn't suit them?`
  legend      | `Tick any that won't suit`
  no_items    | `The village has none of these to rule out.`
  keeps_place | `They keep their place in line. Any item that's added later counts as suiting them.`
}

Say is translated
