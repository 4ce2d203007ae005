// The village's calendar, which the server and the page both go by.
import time { Date }

// Thailand is seven hours ahead of UTC all year.
pub fn village_date(now: Moment) -> Date { time.date(now + 7h) }

expect "{village_date(time.parse("2027-03-01T16:59:59Z") else never)}" == "2027-03-01"
expect "{village_date(time.parse("2027-03-01T17:00:00Z") else never)}" == "2027-03-02"

// The last day of a guaranteed period. The day that it begins is only part of one, so isn't
// counted.
pub fn period_end(began: Date, days: Int) -> Date {
  claim time.days_between(began, result) == days

  began.plus_days(days) else panic("the period runs past the year 9999")
}

expect "{period_end(Date.parse("2028-02-01") else never, 30)}" == "2028-03-02"
