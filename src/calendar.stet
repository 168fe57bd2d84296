import time
import tzdata

// The date in England, which in summer isn't always UTC's.
pub fn today(now: Moment) -> time.Date {
  england = tzdata.load("Europe/London") else panic("the zone is built in")
  england.to_local(now).date
}

expect "{today(time.parse("2027-06-30T23:30:00Z") else never)}" == "2027-07-01"
expect "{today(time.parse("2027-01-31T23:30:00Z") else never)}" == "2027-01-31"
