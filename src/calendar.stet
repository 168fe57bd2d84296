import time
import tzdata

// A constant, so that the zone isn't parsed again for each note and strike in the directory.
const england = tzdata.load("Europe/London") else panic("the zone is built in")

// The date in England, which in summer isn't always UTC's.
pub fn today(now: Moment) -> time.Date { england.to_local(now).date }

expect "{today(time.parse("2027-06-30T23:30:00Z") else never)}" == "2027-07-01"
expect "{today(time.parse("2027-01-31T23:30:00Z") else never)}" == "2027-01-31"
