// The parts that are shared by the dialogs that take an item from the shelf, to lend it or swap it.
import messages
import ../../src/account

// This takes the place of a form while it has nothing from the shelf to offer.
pub view NoChoices(is_waiting: Bool, if_empty: Str, on.close) {
  <p role="status">
    {if is_waiting { say(:waiting) } else { if_empty }}
  </p>
  <footer><button on.click={on.close()}>{say(:close)}</button></footer>
}

// This warns that an item is kept for the line, and lets the coordinator take it anyway.
// `is_earlier` is for a loan that's dated before the household asked.
pub view OutOfTurn(is_earlier: Bool = false) {
  live me = Server.account.me()

  <p class="alert warning">
    {if is_earlier { say(:kept_if_earlier) } else { say(:kept) }}
  </p>
  if @me?.is_coordinator == true {
    <label><input type="checkbox" name="is_out_of_turn"/>{say(:out_of_turn)}</label>
  }
}

table Say         | text: Literal? {
  waiting         | `Waiting to hear what's on the shelf. This will fill in when there's a signal.`
  close           | `Close`
  kept            | `This is kept for someone who is waiting.`
  kept_if_earlier | `A loan that's dated before they asked doesn't meet their request, and this is kept for those who are waiting.`
  out_of_turn     | `Lend it out of turn`
}

Say is translated
