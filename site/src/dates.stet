// How the page writes a day.
import locale
import time { Date }

// Thai readers count years in the Buddhist era, which `locale` doesn't offer.
pub fn day_text(day: Date) -> Text {
  if locale.language() != "th" { return locale.date(day) }
  "{locale.date(day, :month_and_day)} {day.year + 543}"
}
