// How the page writes a day.
import locale
import time { Date }

pub fn day_text(day: Date) -> Text { locale.date(day) }
