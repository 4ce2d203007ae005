// The buttons with which a volunteer records what has happened to a loan, and their dialogs.
import calls
import messages
import widgets/toasts
import ../../share/days { village_date }
import ../../src/loans { ShownLoan, Version }
import ./dates { day_text }
import ./followed_loan { FollowedLoan, News }
import ./guarantee { Promise }
import ./kinds { name_of }
import ./layout { FormButtons, FormDialog, NoteField }
import ./swap_dialog { SwapDialog }

type Answer = returned | still_needed | spare | broken

// If someone else changes the loan while this is on the screen, the next answer is stopped once.
// A visit has just the two answers. `on.answering` says whether a dialog is open.
pub view LoanActions(followed: FollowedLoan, is_visit: Bool = false, on.answering: Bool) {
  live loan = followed.last_seen()
  live decision = calls.deciding_on(@loan.version)
  var answer: Answer? = none

  fn choose(chosen: Answer?) {
    @answer = chosen
    on.answering(chosen is not none)
  }

  <div class="actions">
    <button on.click={choose(:returned)}>{say(:came_back)}</button>
    if @loan.offered_on is not none or @loan.days_left < 0 {
      <button on.click={choose(:still_needed)}>{say(:still_needed)}</button>
    }
    if not is_visit and @loan.offered_on is none {
      <button on.click={choose(:spare)}>{say(:could_spare)}</button>
    } else if not is_visit {
      <button on.click={await Server.loans.withdraw_offer(@decision.seen)}>
        {say(:not_spare)}
      </button>
    }
    if not is_visit { <button on.click={choose(:broken)}>{say(:swap)}</button> }
  </div>
  match @answer {
    some(:returned) => <ReturnDialog loan={@loan} decision={@decision} on.close={choose(none)}>
      <News followed={followed}/>
    </ReturnDialog>
    some(:still_needed) => <NeedDialog loan={@loan} decision={@decision} on.close={choose(none)}>
      <News followed={followed}/>
    </NeedDialog>
    some(:spare) => <OfferDialog loan={@loan} decision={@decision} on.close={choose(none)}/>
    some(:broken) => <SwapDialog loan={@loan} decision={@decision} on.close={choose(none)}/>
    none => {}
  }
}

view ReturnDialog(
  loan: ShownLoan,
  decision: calls.deciding_on<Version>,
  on.close,
  children: view(),
) {
  live can_be_unsuited = Server.loans.can_return_as_unsuited(loan.version.id)
  var did_not_suit = false

  <FormDialog title={say(:returned(name_of(loan.thing)))} on.close={on.close()}>
    <form
      on.submit={
        await Server.loans.record_return(decision.seen, form)
        toasts.show(
          if @did_not_suit { say(:back_in_line) } else { say(:return_recorded) },
          kind: :success,
        )
        await on.close()
      }
    >
      children()
      <NoteField/>
      <label><input type="checkbox" name="needs_repair"/>{say(:needs_repair)}</label>

      // A box that's ticked stays, so that it's refused and doesn't become an ordinary return
      // unseen.
      if @can_be_unsuited == true or @did_not_suit {
        <label>
          <input type="checkbox" name="did_not_suit" checked={edit @did_not_suit}/>
          {say(:did_not_suit)}
        </label>
      }
      if @did_not_suit { <p class="alert warning">{say(:for_good)}</p> }
      <FormButtons action={say(:record_return)} on.cancel={on.close()}/>
    </form>
  </FormDialog>
}

pub view UndoReturn(loan: ShownLoan) {
  live decision = calls.deciding_on(loan.version)

  <div class="undo">
    <p>{say(:returned_today(name_of(loan.thing)))}</p>
    <button class="link" on.click={await Server.loans.undo_return(@decision.seen)}>
      {say(:undo)}
    </button>
  </div>
}

view NeedDialog(loan: ShownLoan, decision: calls.deciding_on<Version>, on.close, children: view()) {
  var today = village_date(Clock.now())

  <FormDialog title={say(:needed(name_of(loan.thing)))} on.close={on.close()}>
    <form
      on.submit={
        until = await Server.loans.record_need(decision.seen, form)
        toasts.show(say(:need_recorded(day_text(until))), kind: :success)
        await on.close()
      }
    >
      children()
      <NoteField/>
      <Promise kind={loan.thing.kind} began={@today} already={loan.guaranteed_until}/>
      <FormButtons action={say(:record_need)} on.cancel={on.close()}/>
    </form>
  </FormDialog>
}

view OfferDialog(loan: ShownLoan, decision: calls.deciding_on<Version>, on.close) {
  <FormDialog title={say(:spare(name_of(loan.thing)))} on.close={on.close()}>
    <form
      on.submit={
        await Server.loans.record_offer(decision.seen, form)
        await on.close()
      }
    >
      <p>{say(:offer_hint)}</p>
      <NoteField/>
      <FormButtons action={say(:record_offer)} on.cancel={on.close()}/>
    </form>
  </FormDialog>
}

table Say                     | text: Literal? {
  came_back                   | `It came back`
  returned(thing: Text)       | `{thing} came back`
  needs_repair                | `It needs repair before it's lent again`
  did_not_suit                | `It didn't suit, and they still need one`
  for_good                    | `They go back to their place in line, with this item ruled out. This return can't be undone.`
  back_in_line                | `The return is in the book, and they're back in their place in line.`
  record_return               | `Record the return`
  return_recorded             | `The return is in the book. Please thank them.`
  returned_today(thing: Text) | `{thing} came back today.`
  undo                        | `That was a mistake`
  still_needed                | `Still needed`
  needed(thing: Text)         | `{thing} is still needed`
  record_need                 | `Record the need`
  need_recorded(until: Text)  | `They keep it, and it's guaranteed until {until}.`
  could_spare                 | `Could spare it`
  not_spare                   | `Not spare after all`
  spare(thing: Text)          | `{thing} could be spared`
  offer_hint                  | `They keep it for now. When someone needs one, they'll be asked first, even within their guaranteed period.`
  record_offer                | `Mark as spare`
  swap                        | `Swap it`
}

Say is translated
