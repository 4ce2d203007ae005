// Those who have one kind of item, in the order that they'd be asked for it.
import messages
import ../../src/waiting { Place }
import ./contact { HouseholdName }
import ./dates { day_text }

pub view OrderOfAsking(order: [Place]) {
  <div class="order">
    <h3>{say(:title)}</h3>
    <ol class="list">
      for place in order key place.borrowing.loan.version.id { <PlaceRow place={place}/> }
    </ol>
  </div>
}

view PlaceRow(place: Place) {
  live loan = place.borrowing.loan

  <li>
    <div>
      <HouseholdName household={place.borrowing.household}/>
      <small>"{@loan.thing.label} · {say(:lent_on(day_text(@loan.lent_on)))}"</small>
    </div>
    match place.standing {
      :offered => <span class="badge success">{say(:offered)}</span>
      :unguaranteed => <span class="badge primary">{say(:unguaranteed)}</span>
      :also_waiting => <span class="badge">{say(:also_waiting)}</span>
      :guaranteed => <span class="badge">{say(:guaranteed(day_text(@loan.guaranteed_until)))}</span>
    }
  </li>
}

table Say               | text: Literal? {
  title                 | `The order of asking`
  lent_on(day: Text)    | `Lent on {day}`
  offered               | `Spare`
  unguaranteed          | `May be asked`
  also_waiting          | `Waiting for a second`
  guaranteed(day: Text) | `Not until after {day}`
}

Say is translated
