// How much of a loan's guaranteed period is left.
import messages
import time
import ../../src/loans { ShownLoan }
import ./dates { day_text }

pub view Guarantee(loan: ShownLoan) {
  live until = day_text(loan.guaranteed_until)

  <div class="guarantee" class.over={loan.days_left < 0}>
    <p>
      if loan.days_left < 0 {
        <span>{say(:ended(@until))}</span>
      } else {
        <span>{say(:until(@until))}</span>
        <span class="muted">{say(:days_left(loan.days_left))}</span>
      }
    </p>
    <div class="bar" aria-hidden="true"><div style.width="{percent_gone(loan)}%"></div></div>
    <p class="muted"><span>{say(:lent_on(day_text(loan.lent_on)))}</span></p>
  </div>
}

fn percent_gone(loan: ShownLoan) -> Int {
  length = time.days_between(loan.period_began, loan.guaranteed_until)
  if loan.days_left <= 0 { 100 } else { 100 * (length - loan.days_left) / length }
}

table Say              | text: Literal? {
  until(day: Text)     | `Guaranteed until {day}`
  ended(day: Text)     | `Guarantee ended on {day}`
  days_left(days: Int) | `{days, plural, =0 {Last day} one {# day left} other {# days left}}`
  lent_on(day: Text)   | `Lent on {day}`
}

Say is translated
