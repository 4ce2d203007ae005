// Swapping a loan's broken item for another from the shelf.
import calls
import locale
import messages
import widgets/toasts
import ../../src/book { Note }
import ../../src/loans { ShownLoan, Version }
import ../../src/swapping { Choice }
import ./kinds { name_and_note, name_of }
import ./layout { FormButtons, FormDialog, NoteField }
import ./shelf_parts { NoChoices, OutOfTurn }

pub view SwapDialog(loan: ShownLoan, decision: calls.deciding_on<Version>, on.close) {
  live shelf = Server.swapping.choices(loan.version.id)
  live choices = in_order(@shelf else [])

  fn swap(item_id: Text, note: Note, is_out_of_turn: Bool = false) {
    await Server.swapping.swap(decision.seen, item_id, note, is_out_of_turn)
    toasts.show(say(:recorded), kind: :success)
    await on.close()
  }

  <FormDialog title={say(:title(name_of(loan.thing)))} on.close={on.close()}>
    if @choices.first() is some(first) {
      // allow(unchecked-edit): it only suggests an item, and `decision` refuses a changed loan.
      <form on.submit={await swap(form)}>
        <Replacement key={loan.version.id} choices={@choices} first={first}/>
        <NoteField/>
        <p>{say(:carries_on(name_of(loan.thing)))}</p>
        if loan.offered_on is not none { <p>{say(:not_spare)}</p> }
        <p class="alert warning">{say(:for_good)}</p>
        <FormButtons action={say(:record)} on.cancel={on.close()}/>
      </form>
    } else {
      <NoChoices is_waiting={@shelf is none} if_empty={say(:empty_shelf)} on.close={on.close()}/>
    }
  </FormDialog>
}

// Those with nothing against them come first.
fn in_order(shelf: [Choice]) -> List<Choice> {
  var choices: List<Choice> = shelf
  locale.sort_by(edit choices, choice => choice.thing.label)
  choices.sorted_by(choice => (choice.is_ruled_out, choice.is_kept))
}

// If the chosen item leaves the shelf, the field goes blank, so that no other is recorded unseen.
view Replacement(choices: [Choice], first: Choice) {
  var item_id = first.id
  live chosen = choices.first_where(choice => choice.id == @item_id)

  <label>
    {say(:item)}
    <select name="item_id" value={edit @item_id} required>
      for choice in choices {
        <option value={choice.id}>{name_and_note(choice.thing, choice.note)}</option>
      }
    </select>
  </label>
  if @chosen is some(choice) {
    if choice.is_ruled_out { <p class="alert danger">{say(:ruled_out)}</p> }
    if choice.is_kept { <OutOfTurn/> }
  }
}

table Say                 | text: Literal? {
  title(thing: Text)      | `Swap {thing}`
  empty_shelf             | `There's nothing on the shelf to swap it for.`
  item                    | `Swap it for`
  ruled_out               | `They ruled this one out when they asked, so it may not suit them.`
  carries_on(thing: Text) | `{thing} goes to repair. The loan keeps its date and its guarantee.`
  not_spare               | `The new one won't be marked as spare, unless they offer it too.`
  for_good                | `A swap can't be undone.`
  record                  | `Record the swap`
  recorded                | `The swap is in the book.`
}

Say is translated
