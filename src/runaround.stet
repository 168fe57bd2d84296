// Follows a thing's replies from body to body, to find where the parish is being sent.
import time
import ./records { BodyId, Entry }
import ./verdict { accepts, accepts_alone, counts }

part proofs/runaround

// Where each body's latest reply points, for those that point anywhere.
pub type Referrals = Map<BodyId, BodyId>

// The reply of `from` that counts says to ask `to`.
pub spec fn refers(entries: [Entry], from: BodyId, to: BodyId) -> Bool {
  any at, entry in entries {
    counts(entries, at) and entry.exchange.body == from and entry.exchange.event == :referred(to)
  }
}

pub fn referrals(entries: [Entry]) -> Referrals {
  claim every from: BodyId {
    every to: BodyId { (result.get(from) == to) == refers(entries, from, to) }
  }

  latest = verdict.latest_replies(entries)
  var found = Referrals()
  for body, at in latest {
    invariant every from, to in found { refers(entries, from, to) }
    invariant every done, reply in latest {
      if not _rest.has(done) and entries[reply].exchange.event is :referred(to) {
        found.get(done) == to
      }
    }

    if entries[at].exchange.event is :referred(to) { found[body] = to }
  }

  found
}

// Each body points to the next, and the last points back to the first.
spec fn is_circle(pointing: Referrals, bodies: [BodyId]) -> Bool {
  bodies.size > 0
    and pointing.get(bodies[bodies.size - 1]) == bodies[0]
    and every i in 1..bodies.size { pointing.get(bodies[i - 1]) == bodies[i] }
}

pub spec fn has_all(bodies: [BodyId], others: [BodyId]) -> Bool {
  every body in others { bodies.has(body) }
}

spec fn is_on_no_circle(pointing: Referrals, body: BodyId) -> Bool {
  every circle: List<BodyId> {
    if is_circle(pointing, circle) { not circle.has(body) }
  }
}

// A body that only points into a circle isn't part of it.
pub fn circles(pointing: Referrals) -> List<List<BodyId>> {
  claim every circle in result {
    is_circle(pointing, circle) and circle.all_distinct(it => it)
  }

  // None is missed, however long it is, and none is reported twice.
  claim every circle: List<BodyId> {
    if is_circle(pointing, circle) {
      any found in result { has_all(found, circle) }
    }
  }

  claim every i, circle in result {
    every j in 0..i {
      every body in circle { not result[j].has(body) }
    }
  }

  claim terminates

  var found = List<List<BodyId>>()
  for body, _ in pointing {
    invariant every circle in found { is_circle(pointing, circle) }
    invariant every done, _ in pointing {
      _rest.has(done) or is_on_no_circle(pointing, done) or any circle in found { circle.has(done) }
    }

    if found.any(circle => circle.has(body)) { continue }
    circle = circle_through(pointing, body) else continue
    prove every earlier in found {
      every member in circle { not earlier.has(member) }
    } by {
      circles_that_meet(pointing, earlier, circle)
    }

    found.push(circle)
  }

  prove every circle: List<BodyId> {
    if is_circle(pointing, circle) {
      any one in found { has_all(one, circle) }
    }
  } by {
    prove pointing.has(circle[0])
    if found.first_where(one => one.has(circle[0])) is some(one) {
      circles_that_meet(pointing, one, circle)
    }
  }

  found
}

fn circle_through(pointing: Referrals, start: BodyId) -> List<BodyId>? {
  claim if result is some(circle) {
    is_circle(pointing, circle) and circle[0] == start and circle.all_distinct(it => it)
  }

  claim if result is none { is_on_no_circle(pointing, start) }

  var path: List<BodyId> = [start]
  loop {
    invariant path.size > 0 and path[0] == start and path.all_distinct(it => it)
    invariant every i in 0..path.size - 1 { pointing.get(path[i]) == path[i + 1] }
    decreases pointing.size + 1 - path.size

    proof pigeonhole(path[..path.size - 1], it => it, pointing.keys())
    next = pointing.get(path[path.size - 1])
    if next == start { return path }
    if next is some(to) and not path.has(to) {
      path.push(to)
    } else {
      proof never_comes_back(pointing, path, start)
      return none
    }
  }
}

// A circle, in terms of the replies themselves.
pub spec fn is_runaround(entries: [Entry], bodies: [BodyId]) -> Bool {
  bodies.size > 0
    and refers(entries, bodies[bodies.size - 1], bodies[0])
    and every i in 1..bodies.size { refers(entries, bodies[i - 1], bodies[i]) }
}

pub fn circles_among(entries: [Entry]) -> List<List<BodyId>> {
  claim every circle in result { is_runaround(entries, circle) }
  claim every circle: List<BodyId> {
    if is_runaround(entries, circle) {
      any found in result { has_all(found, circle) }
    }
  }

  pointing = referrals(entries)
  prove every circle: List<BodyId> { is_runaround(entries, circle) == is_circle(pointing, circle) }
  circles(pointing)
}

// A body that has replied must have been asked, even if nobody recorded the asking.
pub fn has_been_asked(entries: [Entry], body: BodyId) -> Bool {
  entries.any(entry => entry.strike is none and entry.exchange.body == body)
}

pub spec fn is_next_to_ask(entries: [Entry], body: BodyId) -> Bool {
  (any from: BodyId { refers(entries, from, body) })
    and every entry in entries { entry.exchange.body != body or entry.strike is not none }
}

// The bodies that the parish has been told to ask, and hasn't.
pub fn unasked(entries: [Entry]) -> List<BodyId> {
  claim every body: BodyId { result.has(body) == is_next_to_ask(entries, body) }

  var found = List<BodyId>()
  pointing = referrals(entries)
  for _, to in pointing {
    invariant every done, body in pointing {
      _rest.has(done) or found.has(body) or has_been_asked(entries, body)
    }

    if not has_been_asked(entries, to) and not found.has(to) { found.push(to) }
  }

  found
}

// An enquiry that isn't struck, and that came after every reply from its body.
pub spec fn is_unanswered(entries: [Entry], at: Int) -> Bool {
  0 <= at < entries.size
    and entries[at].strike is none
    and entries[at].exchange.event is :asked
    and every i, other in entries {
      if other.exchange.body == entries[at].exchange.body
          and other.strike is none
          and other.exchange.event is not :asked {
        other.exchange.date < entries[at].exchange.date
          or (other.exchange.date == entries[at].exchange.date and i < at)
      }
    }
}

// `since` is the date of the earliest enquiry that a body hasn't answered. If there's more than
// one, `reminded` is the date of the latest.
pub data Wait { since: time.Date, reminded: time.Date? = none }

pub spec fn owes_answer(entries: [Entry], body: BodyId, at: Int) -> Bool {
  is_unanswered(entries, at) and entries[at].exchange.body == body
}

pub spec fn is_wait_for(entries: [Entry], body: BodyId, wait: Wait) -> Bool {
  is_wait_before(entries, entries.size, body, wait)
}

// Going by just the enquiries before position `end`.
spec fn is_wait_before(entries: [Entry], end: Int, body: BodyId, wait: Wait) -> Bool {
  latest = wait.reminded else wait.since
  (any at in 0..end {
    owes_answer(entries, body, at) and entries[at].exchange.date == wait.since
  })
    and (any at in 0..end {
      owes_answer(entries, body, at) and entries[at].exchange.date == latest
    })
    and (every at in 0..end {
      if owes_answer(entries, body, at) { wait.since <= entries[at].exchange.date <= latest }
    })
    and (wait.reminded is not none) == any at in 0..end {
      owes_answer(entries, body, at) and any other in 0..at { owes_answer(entries, body, other) }
    }
}

// The bodies that haven't replied since they were last asked.
pub fn awaited(entries: [Entry]) -> Map<BodyId, Wait> {
  claim every body, wait in result { is_wait_for(entries, body, wait) }
  claim every at, entry in entries {
    if is_unanswered(entries, at) { result.has(entry.exchange.body) }
  }

  replies = verdict.latest_replies(entries)
  var found = Map<BodyId, Wait>()
  for at, entry in entries {
    invariant every body, wait in found { is_wait_before(entries, at, body, wait) }
    invariant every done in 0..at {
      if is_unanswered(entries, done) { found.has(entries[done].exchange.body) }
    }

    (body, date) = (entry.exchange.body, entry.exchange.date)
    if entry.strike is not none or entry.exchange.event is not :asked { continue }
    is_answered =
      replies.get(body) is some(reply) and (entries[reply].exchange.date, reply) > (date, at)
    if is_answered { continue }
    found[body] = match found.get(body) {
      some(wait) => Wait {
        since: min(wait.since, date),
        reminded: max(wait.reminded else wait.since, date),
      }
      none => Wait { since: date }
    }
  }

  found
}

// Whatever its date, and whomever it's to, another enquiry ends no wait and makes none shorter.
pub proof fn asking_shortens_no_wait(before: [Entry], after: [Entry]) {
  require after.size == before.size + 1 and after[before.size].exchange.event is :asked
  require every at, entry in before { after[at] == entry }
  claim if awaited(before) returns earlier and awaited(after) returns later {
    every body, was in earlier { later.get(body) is some(now) and now.since <= was.since }
  }
}

// Where a thing stands. Several of these may be true, and then it's the first.
pub type Status =
  | settled        // One body alone accepts the job.
  | claimed_twice  // Or more than twice.
  | circle
  | to_ask  // A reply points to a body that nobody has asked.
  | waiting
  | dead_end  // Everyone has replied, and nobody accepts.
  | not_started

pub spec fn due_status(entries: [Entry]) -> Status {
  if any at in 0..entries.size { accepts_alone(entries, at) } { return :settled }
  if any at in 0..entries.size { accepts(entries, at) } { return :claimed_twice }
  if any bodies: List<BodyId> { is_runaround(entries, bodies) } { return :circle }
  if any body: BodyId { is_next_to_ask(entries, body) } { return :to_ask }
  if any at in 0..entries.size { is_unanswered(entries, at) } { return :waiting }
  if any entry in entries { entry.strike is none } { :dead_end } else { :not_started }
}

pub fn status(entries: [Entry]) -> Status {
  claim result == due_status(entries)

  if verdict.sole_acceptance(entries) is not none { return :settled }
  if not verdict.acceptances(entries).is_empty() { return :claimed_twice }
  if not circles_among(entries).is_empty() { return :circle }
  if not unasked(entries).is_empty() { return :to_ask }
  if not awaited(entries).is_empty() { return :waiting }
  if entries.any(entry => entry.strike is none) { :dead_end } else { :not_started }
}
