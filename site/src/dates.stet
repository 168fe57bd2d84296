// The parish's days are England's, wherever the reader is.
import locale
import time

const zone = "Europe/London"

pub var today = day_of(Clock.now())

// A clerk's tab may stay open for days.
task follow_the_date {
  loop {
    await sleep(1m)
    @today = day_of(Clock.now())
  }
}

pub fn day_of(moment: Moment) -> time.Date {
  locale.local_date(moment, zone) else time.date(moment)
}

// As in 8 December 2026, whatever the browser's language, since dates are also quoted in drafts.
pub fn written(date: time.Date) -> Text { "{date.day} {months[date.month - 1]} {date.year}" }

const months: List<Text> = [
  "January", "February", "March", "April", "May", "June", "July", "August", "September", "October",
  "November", "December",
]
