// One household's page of the book.
import icons { Icon }
import messages
import ../../src/account
import ../../src/diary
import ../../src/households
import ../../src/loans { ShownLoan }
import ../../src/waiting { ShownRequest }
import ./contact { ContactLines }
import ./diary_section { DiarySection }
import ./household_forms { ContactDialog, ReassignDialog }
import ./guarantee { Guarantee }
import ./kinds { Tile }
import ./layout { Shell }
import ./lend_dialog { LendDialog }
import ./loan_actions { LoanActions, UndoReturn }
import ./mistakes { Mistakes }
import ./request_card { RequestCard }
import ./request_dialog { RequestDialog }

type OpenDialog = contact | reassign | lend | request

view HouseholdScreen(id: Text) at "/households/{id}" in Shell {
  live me = await Server.account.me()
  live household = await Server.households.page(id)
  live borrowed = await Server.loans.of_household(id)
  live returned = await Server.loans.returned_today(id)
  live all_requests = await Server.waiting.requests()
  live requests = @all_requests.filter(request => request.household.own?.id == id)
  live entries = await Server.diary.entries(id)
  var open: OpenDialog? = none

  <title>{@household.contact.name}</title>
  <header>
    <div class="stack tight">
      <h1>{@household.contact.name}</h1>
      <ContactLines contact={@household.contact} volunteer={@household.volunteer}/>
    </div>
    <div class="row">
      <button class="ghost" on.click={@open = :contact}>
        <Icon name={icons.pencil}/>{say(:edit_details)}
      </button>
      if @me.is_coordinator {
        <button class="ghost" on.click={@open = :reassign}>
          <Icon name={icons.users}/>{say(:reassign)}
        </button>
      }
    </div>
  </header>
  <div class="columns">
    <section class="stack">
      <header>
        <h2>{say(:borrowing)}</h2>
        <div class="row">
          <button on.click={@open = :lend}>{say(:lend)}</button>
          <button on.click={@open = :request}>{say(:request)}</button>
        </div>
      </header>
      if @borrowed.is_empty() and @requests.is_empty() { <p class="empty">{say(:nothing_out)}</p> }
      for loan in @returned key loan.version.id { <UndoReturn loan={loan}/> }
      <ul class="cards single">
        for loan in @borrowed key loan.version.id {
          <LoanCard loan={loan} is_wanted={@all_requests.any(request => points_to(request, loan))}/>
        }
        for request in @requests {
          <RequestCard request={request} title={:kind}/>
        }
      </ul>
      if @me.is_coordinator { <Mistakes household_id={id}/> }
    </section>
    <DiarySection household_id={id} entries={@entries}/>
  </div>
  match @open {
    some(:contact) => <ContactDialog household={@household} on.close={@open = none}/>
    some(:reassign) => <ReassignDialog household={@household} on.close={@open = none}/>
    some(:lend) => <LendDialog household_id={id} on.close={@open = none}/>
    some(:request) => <RequestDialog household_id={id} on.close={@open = none}/>
    none => {}
  }
}

fn points_to(request: ShownRequest, loan: ShownLoan) -> Bool {
  request.step is :ask(borrowing) and borrowing.loan.version.id == loan.version.id
}

view LoanCard(loan: ShownLoan, is_wanted: Bool) {
  <li class="loan card kind-{loan.thing.kind.name}">
    <header class="titled">
      <Tile kind={loan.thing.kind}/>
      <hgroup><h3>{kinds.name_of(loan.thing)}</h3></hgroup>
      if is_wanted { <span class="badge primary">{say(:wanted)}</span> }
    </header>
    <Guarantee loan={loan}/>
    <LoanActions followed={:out(loan)}/>
  </li>
}

table Say      | text: Literal? {
  edit_details | `Edit details`
  reassign     | `Change volunteer`
  borrowing    | `Borrowing`
  lend         | `Lend an item`
  nothing_out  | `They have nothing on loan.`
  request      | `Add to the waiting list`
  wanted       | `To be asked about`
}

Say is translated
