// The village's calendar, which the server and the page both go by.
import time { Date }

// Thailand is seven hours ahead of UTC all year.
pub fn village_date(now: Moment) -> Date { time.date(now + 7h) }

expect "{village_date(time.parse("2027-03-01T16:59:59Z") else never)}" == "2027-03-01"
expect "{village_date(time.parse("2027-03-01T17:00:00Z") else never)}" == "2027-03-02"
