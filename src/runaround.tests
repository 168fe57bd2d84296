import ./records { Event }
import ./verdict { ours, said, struck }

fn sends(from: Int, day: Int, to: Int) -> Entry { said(from, day, :referred(BodyId(to))) }

fn numbers(bodies: [BodyId]) -> List<Int> { bodies.map(body => Int(body)) }

fn circles_in(entries: [Entry]) -> List<List<Int>> {
  circles(referrals(entries)).map(circle => numbers(circle))
}

test "a circle leaves out the body that only points into it" {
  entries = [sends(4, 1, 1), sends(1, 2, 2), sends(2, 3, 3), sends(3, 4, 1)]
  expect circles_in(entries) == [[1, 2, 3]] and status(entries) is :circle
}

test "separate circles are both found" {
  entries = [sends(1, 1, 2), sends(3, 1, 4), sends(2, 2, 1), sends(4, 2, 3)]
  expect circles_in(entries) == [[1, 2], [3, 4]]
}

test "a long circle is found, at the end of a long chain" {
  entries = List.filled_by(60, i => sends(i + 1, 1, if i == 59 { 21 } else { i + 2 }))
  expect circles_in(entries) == [List.filled_by(40, i => i + 21)]
}

test "a later reply or a strike breaks a circle, and an earlier reply doesn't" {
  expect status([sends(1, 5, 2), sends(2, 6, 1), said(1, 7, :declined)]) is :dead_end
  expect status([sends(1, 5, 2), struck(sends(2, 6, 1))]) is :to_ask
  expect status([sends(1, 5, 2), sends(2, 6, 1), said(1, 4, ours)]) is :circle
}

test "acceptances come before a circle" {
  round = [sends(1, 5, 2), sends(2, 6, 1)]
  expect status(round + [said(3, 1, ours)]) is :settled
  expect status(round + [said(3, 1, ours), said(4, 1, ours)]) is :claimed_twice
}

test "a circle comes before a body to ask, and that comes before a wait" {
  (round, passed_on, wait) = ([sends(1, 5, 2), sends(2, 6, 1)], sends(3, 1, 4), said(5, 1, :asked))
  expect status(round + [passed_on, wait]) is :circle
  expect status([passed_on, wait]) is :to_ask
  expect status([said(3, 1, :declined), wait]) is :waiting
}

test "the next body is at the end of the chain, and is named once" {
  expect numbers(unasked([sends(1, 1, 2), sends(2, 2, 3), sends(4, 2, 3)])) == [3]
  expect unasked([sends(1, 1, 2), said(1, 2, :declined)]).is_empty()
}

test "a body that has been asked is awaited, unless the enquiry is struck" {
  expect status([sends(1, 1, 2), said(2, 2, :asked)]) is :waiting
  expect status([sends(1, 1, 2), struck(said(2, 2, :asked))]) is :to_ask
  expect status([struck(said(2, 2, :asked))]) is :not_started
}

// The days on which body 1's wait began, and on which it was last reminded.
fn wait_days(entries: [Entry]) -> (Int, Int?)? {
  wait = try awaited(entries).get(BodyId(1))
  (Int(wait.since.day), wait.reminded.map(date => Int(date.day)))
}

test "the wait is from the earliest unanswered enquiry, and only a reply since the latest ends it" {
  chased = [said(1, 9, :asked), said(1, 2, :asked)]
  expect wait_days(chased) == (2, some(9))
  expect wait_days(chased + [said(1, 8, :declined)]) == (9, none)
  expect awaited(chased + [said(1, 9, :declined)]).is_empty()
  expect awaited([said(1, 9, :declined), said(1, 9, :asked)]).has(BodyId(1))
}

test "within a day, the order of recording says what's answered and what's a reminder" {
  (asked, declined) = (said(1, 5, :asked), said(1, 5, :declined))
  expect wait_days([asked, asked]) == (5, some(5))
  expect wait_days([asked, declined, asked]) == (5, none)
  expect wait_days([asked, declined, said(1, 7, :asked)]) == (7, none)
  expect wait_days([declined, asked, said(1, 7, :asked)]) == (5, some(7))
}

// ## Against a plain model

type Few = Int where 1 <= it <= 4
type Move = asks | accepts | declines | refers(Few)

data Step { body: Few, day: Few, move: Move, is_struck: Bool }
  where move != :refers(body)  // The server refuses such a reply.

fn entry_for(step: Step) -> Entry {
  event: Event = match step.move {
    :asks => :asked
    :accepts => ours
    :declines => :declined
    :refers(to) => :referred(BodyId(to))
  }

  entry = said(step.body, step.day, event)
  if step.is_struck { struck(entry) } else { entry }
}

// What stands of one body's steps, oldest first. The sort is stable.
fn history(steps: [Step], body: Int) -> List<Move> {
  standing = steps.filter(step => step.body == body and not step.is_struck)
  standing.sorted_by(step => step.day).map(step => step.move)
}

fn last_word(steps: [Step], body: Int) -> Move? {
  history(steps, body).filter(move => move is not :asks).last()
}

// The days of the enquiries that came after a body's last reply, oldest first.
fn unanswered_days(steps: [Step], body: Int) -> List<Int> {
  var days = List<Int>()
  for step in steps.sorted_by(step => step.day) {
    if step.body != body or step.is_struck { continue }
    if step.move is :asks { days.push(step.day) } else { days.clear() }
  }

  days
}

fn comes_back(steps: [Step], start: Int) -> Bool {
  var at = start
  for _ in 0..4 {
    some(:refers(to)) = last_word(steps, at) else return false
    if to == start { return true }
    at = to
  }

  false
}

test "circles, next bodies and waits match a plain model" (steps: List<Step>) {
  (entries, everyone) = (steps.map(entry_for), [1, 2, 3, 4])
  in_circles = circles_in(entries).flat_map(circle => copy circle).sorted()
  expect in_circles == everyone.filter(body => comes_back(steps, body))

  to_ask = everyone.filter(
    body => history(steps, body).is_empty()
      and everyone.any(other => last_word(steps, other) is some(:refers(to)) and to == body)
  )
  expect numbers(unasked(entries)).sorted() == to_ask

  silent = everyone.filter(body => history(steps, body).last() is some(:asks))
  expect numbers(awaited(entries).keys()).sorted() == silent
  for body, wait in awaited(entries) {
    days = unanswered_days(steps, Int(body))
    expect wait.since.day == days[0]
      and wait.reminded.map(date => Int(date.day)) == days[1..].last()
  }

  claimants = everyone.count(body => last_word(steps, body) is some(:accepts))
  expect (status(entries) is :settled) == (claimants == 1)
  expect (status(entries) is :claimed_twice) == (claimants > 1)

  if claimants > 0 { return }
  troubles: List<(Status, Bool)> = [
    (:circle, not in_circles.is_empty()),
    (:to_ask, not to_ask.is_empty()),
    (:waiting, not silent.is_empty()),
    (:dead_end, steps.any(step => not step.is_struck)),
  ]

  expect status(entries) == (troubles.first_where(trouble => trouble.1)?.0 else :not_started)
}
