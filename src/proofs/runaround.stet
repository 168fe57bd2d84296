// Why no circle is missed. A group of bodies that only point to each other can't be left, so if it
// has one body of a circle, it has them all.
part of runaround

spec fn is_closed(pointing: Referrals, group: [BodyId]) -> Bool {
  every body in group {
    if pointing.get(body) is some(to) { group.has(to) }
  }
}

proof fn stays_in(pointing: Referrals, group: [BodyId], circle: [BodyId], from: Int, to: Int) {
  require is_closed(pointing, group) and is_circle(pointing, circle)
  require 0 <= from <= to < circle.size and group.has(circle[from])
  claim group.has(circle[to])

  if from < to { stays_in(pointing, group, circle, from, to - 1) }
}

proof fn has_whole_circle(pointing: Referrals, group: [BodyId], circle: [BodyId], body: BodyId) {
  require is_closed(pointing, group) and is_circle(pointing, circle)
  require group.has(body) and circle.has(body)
  claim has_all(group, circle)

  // Go on to the circle's end, which points to its start, and from there to any of its bodies.
  if circle.find(body) is some(at) { stays_in(pointing, group, circle, at, circle.size - 1) }
  prove every i in 0..circle.size { group.has(circle[i]) } by {
    stays_in(pointing, group, circle, 0, i)
  }
}

proof fn circle_is_closed(pointing: Referrals, circle: [BodyId]) {
  require is_circle(pointing, circle)
  claim is_closed(pointing, circle)

  prove every i in 0..circle.size {
    pointing.get(circle[i]) == circle[if i + 1 < circle.size { i + 1 } else { 0 }]
  }
}

// Each body of a circle is pointed to, so a trail that never comes back didn't start on one.
proof fn never_comes_back(pointing: Referrals, trail: [BodyId], start: BodyId) {
  require is_closed(pointing, trail) and trail.has(start)
  require every body in trail { pointing.get(body) != start }
  claim is_on_no_circle(pointing, start)

  prove every circle: List<BodyId> {
    if is_circle(pointing, circle) { not circle.has(start) }
  } by {
    if circle.find(start) is some(at) {
      has_whole_circle(pointing, trail, circle, start)
      prove trail.has(circle[if at > 0 { at - 1 } else { circle.size - 1 }])
    }
  }
}

// Two circles that meet are the same one.
proof fn circles_that_meet(pointing: Referrals, one: [BodyId], other: [BodyId]) {
  require is_circle(pointing, one) and is_circle(pointing, other)
  claim every body in other {
    if one.has(body) { has_all(one, other) }
  }

  circle_is_closed(pointing, one)
  prove every body in other {
    if one.has(body) { has_all(one, other) }
  } by {
    has_whole_circle(pointing, one, other, body)
  }
}
