// These tests break each rule in `State.rules` on purpose. The mutations never do, so nothing else
// would notice if a rule were weakened or removed. The same works for a rule that you add.

import ./records { BodyDetails, ThingDetails }

const clerk = Role.clerk.rank()
const lamp = ThingId(1)
const county = BodyId(1)
const district = BodyId(2)

fn lamp_of(author_id: Str, name: Str = "Lamp") -> Thing {
  Thing { details: ThingDetails { name, kind: :lamp }, author_id }
}

fn body_of(author_id: Str, name: Str) -> Body { Body { details: BodyDetails { name }, author_id } }

// Returns whether the rules let `user_id` make this edit, starting from a State that's all Ann's.
fn is_allowed(user_id: Str, role: Int = 0, make_edit: fn(edit State)) -> Bool {
  var before = State {}
  before.things.insert(lamp, lamp_of("ann"))
  before.bodies.insert(county, body_of("ann", "County"))
  before.bodies.insert(district, body_of("ann", "District"))
  var after = copy before, tx = saved_state.fake_tx(user_id, Moment.epoch(), role)
  make_edit(edit after)
  saved_state.run_rules(before, after, edit tx)
  tx.broken_rule is none  // It's an Error, whose text() is the rule's message, or else its name.
}

test "only the clerk can set someone else's name" {
  expect is_allowed("ann", current => current.names.put("ann", "Ann"))
  expect not is_allowed("bo", current => current.names.put("ann", "Ann"))
  expect is_allowed("bo", clerk, current => current.names.put("ann", "Ann"))
}

test "nobody adds a thing in someone else's name" {
  expect is_allowed("ann", current => current.things.put(ThingId(2), lamp_of("ann", "Lamp 2")))
  expect not is_allowed("bo", current => current.things.put(ThingId(2), lamp_of("ann", "Lamp 2")))
}

test "only the clerk can change someone else's thing, and nobody can remove one" {
  renamed = lamp_of("ann", "Lamp 4")
  expect is_allowed("ann", current => current.things.put(lamp, renamed))
  expect is_allowed("cy", clerk, current => current.things.put(lamp, renamed))
  expect not is_allowed("bo", current => current.things.put(lamp, renamed))
  expect not is_allowed("bo", each(0, clerk), current => current.things.put(lamp, lamp_of("bo")))
  expect not is_allowed("ann", each(0, clerk), current => current.things.remove(lamp))
}

test "only the clerk can change someone else's body" {
  renamed = body_of("ann", "Shire")
  expect is_allowed("ann", current => current.bodies.put(each(district, BodyId(3)), renamed))
  expect not is_allowed("bo", current => current.bodies.put(each(district, BodyId(3)), renamed))
  expect is_allowed("cy", clerk, current => current.bodies.put(district, renamed))
  expect not is_allowed("bo", current => current.bodies.put(district, body_of("bo", "District")))
  expect not is_allowed("ann", current => current.bodies.remove(district))
}
