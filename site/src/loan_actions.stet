// The buttons with which a volunteer records what has happened to a loan, and their dialogs.
import calls
import messages
import widgets/toasts
import ../../src/loans { ShownLoan, Version }
import ./kinds { name_of }
import ./layout { FormButtons, FormDialog, NoteField }

type Answer = returned

// If someone else changes the loan while this is on the screen, the next answer is stopped once.
pub view LoanActions(loan: ShownLoan) {
  live decision = calls.deciding_on(loan.version)
  var answer: Answer? = none

  <div class="actions">
    <button on.click={@answer = :returned}>{say(:came_back)}</button>
  </div>
  match @answer {
    some(:returned) => <ReturnDialog loan={loan} decision={@decision} on.close={@answer = none}/>
    none => {}
  }
}

view ReturnDialog(loan: ShownLoan, decision: calls.deciding_on<Version>, on.close) {
  <FormDialog title={say(:returned(name_of(loan.thing)))} on.close={on.close()}>
    <form
      on.submit={
        await Server.loans.record_return(decision.seen, form)
        toasts.show(say(:return_recorded), kind: :success)
        await on.close()
      }
    >
      <NoteField/>
      <FormButtons action={say(:record_return)} on.cancel={on.close()}/>
    </form>
  </FormDialog>
}

table Say               | text: Literal? {
  came_back             | `It came back`
  returned(thing: Text) | `{thing} came back`
  record_return         | `Record the return`
  return_recorded       | `The return is in the book. Please thank them.`
}

Say is translated
