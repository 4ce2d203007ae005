// One request on the waiting list, and what's being done about it.
import icons { Icon }
import locale
import messages
import widgets/dialog
import ../../src/book { Kind }
import ../../src/requests
import ../../src/waiting { Borrowing, ShownRequest, ShownStep }
import ./contact { ContactLines, HouseholdName }
import ./dates { day_text }
import ./kinds
import ./lend_dialog { LendDialog }
import ./ruling_out { ListDialog }

// What a card's heading has to say, since the screen around it doesn't.
pub type Title = household | kind | both

pub view RequestCard(request: ShownRequest, title: Title = :household) {
  <li class="request card kind-{request.kind.name}">
    <header class="titled">
      <span class="position" aria-label={say(:position(request.position))}>
        "{request.position}"
      </span>
      <hgroup>
        <h3>
          if title is :kind {
            {say(:waiting_for(request.kind))}
          } else {
            <HouseholdName household={request.household}/>
          }
        </h3>
        <p>
          if title is :both { "{kinds.singular(request.kind)} · " }
          {say(:waited(request.days_waited))}
        </p>
      </hgroup>
    </header>
    if title is :both and request.household.own is some(own) {
      <ContactLines contact={own.contact} volunteer={request.household.volunteer}/>
    }
    if not request.note.is_blank() { <p class="written">{request.note}</p> }
    if not request.ruled_out.is_empty() {
      <p class="ruled-out muted">{say(:ruled_out(labels(request)))}</p>
    }
    <NextStep step={request.step}/>
    if request.household.own is some(own) {
      <RequestActions request={request} household_id={own.id} name={own.contact.name}/>
    }
  </li>
}

fn labels(request: ShownRequest) -> Text {
  var sorted = request.ruled_out.map(item => item.label)
  locale.sort_by(edit sorted, label => label)
  sorted.join(", ")
}

view NextStep(step: ShownStep) {
  match step {
    :take_from_shelf => <p class="step success"><Icon name={icons.circle_check}/>{say(:ready)}</p>
    :ask(borrowing) => <p class="step">
      <Icon name={icons.footprints}/>{describe_visit(borrowing)}
    </p>
    :wait(some(day)) => <p class="step muted">
      <Icon name={icons.hourglass}/>{say(:wait_until(day_text(day)))}
    </p>
    :wait(none) => <p class="step muted"><Icon name={icons.hourglass}/>{say(:wait)}</p>
    :nothing_suits => <p class="step warning"><Icon name={icons.ban}/>{say(:nothing_suits)}</p>
  }
}

fn describe_visit(borrowing: Borrowing) -> Text {
  (volunteer, label) = (borrowing.household.volunteer, borrowing.loan.thing.label)
  if borrowing.loan.offered_on is none {
    say(:ask_oldest(volunteer, label))
  } else {
    say(:ask_spare(volunteer, label))
  }
}

view RequestActions(request: ShownRequest, household_id: Str, name: Str) {
  var is_lending = false
  var is_ruling_out = false

  fn withdraw() {
    if await dialog.confirm(
      say(:withdraw_question(name)),
      detail: say(:withdraw_detail),
      accept: say(:withdraw_answer),
    ) {
      await Server.requests.withdraw(request.id)
    }
  }

  <div class="actions">
    if request.step is :take_from_shelf {
      <button class="primary" on.click={@is_lending = true}>{say(:lend)}</button>
    }
    <button on.click={@is_ruling_out = true}>{say(:rule_out)}</button>
    <button on.click={await withdraw()}>{say(:withdraw)}</button>
  </div>
  if @is_lending {
    <LendDialog household_id={household_id} request={request} on.close={@is_lending = false}/>
  }
  if @is_ruling_out {
    <ListDialog request={request} on.close={@is_ruling_out = false}/>
  }
}

table Say                                  | text: Literal? {
  position(number: Int)                    | `Number {number} in line`
  waiting_for(kind: Kind)                  | `Waiting for {kind, select, wheelchair {a wheelchair} walker {a walker} other {a folding bed}}`
  waited(days: Int)                        | `{days, plural, =0 {Waiting since today} one {Has waited # day} other {Has waited # days}}`
  ready                                    | `There's one on the shelf for them.`
  ask_spare(volunteer: Text, label: Text)  | `{volunteer} is to ask about {label}, which is spare.`
  ask_oldest(volunteer: Text, label: Text) | `{volunteer} is to ask about {label}, whose guarantee has ended.`
  wait_until(day: Text)                    | `Nobody can be asked for them yet. They're waiting for a guarantee that ends on {day}.`
  wait                                     | `There's nobody to ask just now.`
  nothing_suits                            | `Nothing that the village has suits them.`
  lend                                     | `Hand it over`
  ruled_out(labels: Text)                  | `Ruled out: {labels}`
  rule_out                                 | `Rule items out`
  withdraw                                 | `No longer needed`
  withdraw_question(name: Text)            | `Take {name} off the list?`
  withdraw_detail                          | `If they ask again, they'll join the end of the line.`
  withdraw_answer                          | `Take them off`
}

Say is translated
