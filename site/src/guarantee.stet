// A loan's guaranteed period, as it stands and as it would be.
import messages
import time { Date }
import ../../src/book { Kind }
import ../../src/loans { ShownLoan }
import ../../src/periods
import ./dates { day_text }

pub view Guarantee(loan: ShownLoan) {
  live until = day_text(loan.guaranteed_until)

  <div class="guarantee" class.over={loan.days_left < 0}>
    <p>
      if loan.days_left < 0 {
        <span>{say(:ended(@until))}</span>
      } else {
        <span>{say(:until(@until))}</span>
        <span class="muted">{say(:days_left(loan.days_left))}</span>
      }
    </p>
    <div class="bar" aria-hidden="true"><div style.width="{percent_gone(loan)}%"></div></div>
    <p class="muted">
      <span>{say(:lent_on(day_text(loan.lent_on)))}</span>
      if loan.offered_on is some(day) {
        <span class="success">{say(:offered_on(day_text(day)))}</span>
      }
    </p>
  </div>
}

fn percent_gone(loan: ShownLoan) -> Int {
  length = time.days_between(loan.period_began, loan.guaranteed_until)
  if loan.days_left <= 0 { 100 } else { 100 * (length - loan.days_left) / length }
}

// What the household will be told if a period begins on this day. It keeps any later day that it
// has `already`.
pub view Promise(kind: Kind, began: Date, already: Date? = none) {
  live period = Server.periods.days(kind)

  if @period is some(length) and began.plus_days(length) is some(until) {
    <p class="alert primary">{say(:promise(day_text(max(until, already else until))))}</p>
  }
}

table Say               | text: Literal? {
  until(day: Text)      | `Guaranteed until {day}`
  ended(day: Text)      | `Guarantee ended on {day}`
  days_left(days: Int)  | `{days, plural, =0 {Last day} one {# day left} other {# days left}}`
  lent_on(day: Text)    | `Lent on {day}`
  offered_on(day: Text) | `Spare since {day}`
  promise(until: Text)  | `They won't be asked for it until after {until}.`
}

Say is translated
