// A household to ask, why it was chosen, and the buttons for its answer.
import messages
import ../../src/access { OwnHousehold }
import ../../src/book { Kind }
import ../../src/loans { ShownLoan }
import ./contact { ContactLines }
import ./dates { day_text }
import ./followed_loan { FollowedLoan }
import ./guarantee { Guarantee }
import ./kinds { Tile, name_of }
import ./loan_actions { LoanActions }

// This doesn't name whoever is waiting, so that a household can say no without refusing a neighbor.
pub data Visit { household: OwnHousehold, volunteer: Text, loan: FollowedLoan, days_waited: Int }

pub fn Visit.loan_id(self) -> Text { @loan.last_seen().version.id }

pub view VisitCard(visit: Visit, on.answering: Bool) {
  live thing = visit.loan.last_seen().thing

  <li class="visit card kind-{@thing.kind.name}">
    <header class="titled">
      <Tile kind={@thing.kind}/>
      <hgroup>
        <h3><a href="/households/{visit.household.id}">{visit.household.contact.name}</a></h3>
        <p>{name_of(@thing)}</p>
      </hgroup>
      if visit.loan is :out(loan) and loan.offered_on is not none {
        <span class="badge success">{say(:spare)}</span>
      }
    </header>
    <ContactLines contact={visit.household.contact} volunteer={visit.volunteer}/>
    if visit.loan is :out(loan) { <WhyAsk loan={loan} days_waited={visit.days_waited}/> }
    <LoanActions followed={visit.loan} is_visit={true} on.answering={on.answering(value)}/>
  </li>
}

// If the loan has become guaranteed during the answer, this says that instead.
view WhyAsk(loan: ShownLoan, days_waited: Int) {
  live kind = loan.thing.kind

  if loan.offered_on is none and loan.days_left >= 0 {
    <Guarantee loan={loan}/>
  } else {
    <p class="why">"{reason(loan)} {say(:waited(days_waited))}"</p>
    <blockquote>
      <small>{say(:you_might_say)}</small>
      {if loan.offered_on is none { say(:words(@kind)) } else { say(:words_for_offer(@kind)) }}
    </blockquote>
  }
}

fn reason(loan: ShownLoan) -> Text {
  match loan.offered_on {
    some(day) => say(:offered(day_text(day)))
    none => say(:oldest(day_text(loan.lent_on), day_text(loan.guaranteed_until)))
  }
}

table Say                         | text: Literal? {
  spare                           | `Spare`
  offered(day: Text)              | `They said on {day} that they could spare it.`
  oldest(lent: Text, ended: Text) | `They've had it since {lent}, and their guarantee ended on {ended}.`
  waited(days: Int)               | `{days, plural, =0 {Someone asked for one today.} one {Someone has waited # day for one.} other {Someone has waited # days for one.}}`
  you_might_say                   | `You might say`
  words(kind: Kind)               | `“How is everyone? Is the {kind, select, wheelchair {wheelchair} walker {walker} other {bed}} still a help? If it is, please keep it. If not, a neighbor could use it.”`
  words_for_offer(kind: Kind)     | `“You kindly said that you could spare the {kind, select, wheelchair {wheelchair} walker {walker} other {bed}}. Is that still so? A neighbor could use it now.”`
}

Say is translated
