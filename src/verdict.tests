import time
import ../share/contacts { Contact }
import ./records { Event, Strike }

pub const ours = Event.accepted(Contact {})

// An entry about body number `body`, dated that day of January.
pub fn said(body: Int, day: Int, event: Event) -> Entry {
  date = time.Date.of(2027, 1, day) else panic("January has no such day")
  exchange = Exchange { body: BodyId(body), date, event }
  Entry { exchange, author_id: "ann", recorded_at: Moment.epoch() }
}

pub fn struck(entry: Entry) -> Entry {
  Entry { ..entry, strike: Strike { author_id: "ann", at: Moment.epoch(), reason: "" } }
}

test "a body is responsible only when it alone accepts" {
  expect sole_acceptance([]) is none
  expect sole_acceptance([said(1, 5, :declined), said(2, 3, ours)]) == 1
  expect sole_acceptance([said(1, 5, ours), said(2, 9, ours)]) is none
  expect sole_acceptance([said(1, 5, :referred(BodyId(2)))]) is none
}

test "a body that accepts twice is still alone" {
  expect sole_acceptance([said(1, 5, ours), said(1, 9, ours)]) == 1
}

test "the latest date counts, and not the order of recording" {
  expect sole_acceptance([said(1, 9, ours), said(1, 5, :declined)]) == 0
  expect sole_acceptance([said(1, 9, :declined), said(1, 5, ours)]) is none
}

test "of two replies on one day, the one that was recorded last counts" {
  expect sole_acceptance([said(1, 5, :declined), said(1, 5, ours)]) == 1
  expect sole_acceptance([said(1, 5, ours), said(1, 5, :declined)]) is none
}

test "striking a reply brings back the one before it" {
  expect sole_acceptance([said(1, 5, ours), struck(said(1, 9, :declined))]) == 0
  expect sole_acceptance([said(1, 5, ours), struck(said(2, 9, ours))]) == 0
}

test "asking again doesn't undo a reply" {
  expect sole_acceptance([said(1, 5, ours), said(1, 9, :asked)]) == 0
}
