// The first screen: the visits that this volunteer has to make, and how the village is doing.
import icons { Icon }
import messages
import ../../src/account
import ../../src/book { Kind }
import ../../src/equipment { ListedItem }
import ../../src/loans { ShownLoan }
import ../../src/waiting { ShownRequest }
import ./followed_loan { FollowedLoan }
import ./layout { Shell }
import ./request_card { RequestCard }
import ./request_dialog { RequestDialog }
import ./stock { Stock }
import ./visit_card { Visit, VisitCard }

view TodayScreen() at "/" in Shell {
  live me = await Server.account.me()
  live items = await Server.equipment.list()
  live requests = await Server.waiting.requests()
  live visits = @requests.filter_map(own_visit)
  live ready = @requests.filter(
    request => request.step is :take_from_shelf and request.household.own is not none
  )
  live unsuited = @requests.filter(request => @me.is_coordinator and request.step is :nothing_suits)
  var is_adding = false
  var answering: Visit? = none

  <header>
    <hgroup>
      <h1>{say(:greeting(@me.name))}</h1>
      <p class="summary">{say(:summary(@visits.size, @ready.size))}</p>
    </hgroup>
    <button class="primary" on.click={@is_adding = true}>
      <Icon name={icons.plus}/>{say(:add)}
    </button>
  </header>
  if @items.is_empty() and @me.is_coordinator { <FirstSteps/> }
  <section id="visits" class="stack">
    <h2>{say(:visits)}</h2>
    if @visits.is_empty() { <p class="empty">{say(:no_visits)}</p> }
    <ul class="cards roomy">
      for visit in with_open_answer(@visits, @answering, @items) key visit.loan_id() {
        <VisitCard
          visit={visit}
          on.answering={@answering = if value { some(visit) } else { none }}
        />
      }
    </ul>
  </section>
  if not @ready.is_empty() {
    <section id="ready" class="stack">
      <h2>{say(:ready)}</h2>
      <ul class="cards roomy">
        for request in @ready { <RequestCard request={request} title={:both}/> }
      </ul>
    </section>
  }
  <section class="stack">
    <h2>{say(:stock)}</h2>
    <ul class="stocks">
      for kind in Kind.all {
        <Stock
          kind={kind}
          items={@items.filter(item => item.kind == kind)}
          waiting={@requests.count(request => request.kind == kind)}
          unsuited={@unsuited.count(request => request.kind == kind)}
        />
      }
    </ul>
  </section>
  if @is_adding { <RequestDialog on.close={@is_adding = false}/> }
}

// Returns none unless the request points to a household that the person may see.
fn own_visit(request: ShownRequest) -> Visit? {
  :ask(borrowing) = request.step else return none
  Visit {
    household: try borrowing.household.own,
    volunteer: borrowing.household.volunteer,
    loan: :out(borrowing.loan),
    days_waited: request.days_waited,
  }
}

// The suggested visits, and then the one that's being answered if it's no longer among them. Its
// card holds the dialog, so dropping it would lose what's being typed.
fn with_open_answer(suggested: [Visit], answering: Visit?, items: [ListedItem]) -> List<Visit> {
  var shown: List<Visit> = suggested
  if answering is some(open) and not suggested.any(visit => visit.loan_id() == open.loan_id()) {
    shown.push(Visit { ..open, loan: follow(open.loan.last_seen(), items) })
  }

  shown
}

// An answer is only taken about the loan as it is now, which the list of equipment has if it's out.
fn follow(last_seen: ShownLoan, items: [ListedItem]) -> FollowedLoan {
  for item in items {
    if item.whereabouts is :lent(_, loan) and loan.version.id == last_seen.version.id {
      return :out(loan)
    }
  }

  :gone(last_seen)
}

view FirstSteps() {
  <div class="card stack">
    <h2>{say(:first_steps)}</h2>
    <ol>
      <li><a href="/equipment">{say(:step_equipment)}</a></li>
      <li><a href="/people">{say(:step_volunteers)}</a></li>
      <li><a href="/households">{say(:step_households)}</a></li>
    </ol>
  </div>
}

table Say                          | text: Literal? {
  greeting(name: Text)             | `Hello, {name}`
  summary(visits: Int, ready: Int) | `{visits, plural, =0 {No visits} one {# visit} other {# visits}} to make, and {ready, plural, =0 {nothing} one {# item} other {# items}} to hand over.`
  add                              | `Someone needs an item`
  ready                            | `Ready to hand over`
  visits                           | `Whom to ask`
  no_visits                        | `There's nobody for you to ask today.`
  stock                            | `Across the village`
  first_steps                      | `Starting the book`
  step_equipment                   | `Set the guaranteed periods, and add the equipment`
  step_volunteers                  | `Invite the volunteers`
  step_households                  | `Add each household that has something already, and the day that it was lent`
}

Say is translated
