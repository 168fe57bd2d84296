// These tests break each rule in `State.rules` on purpose. The mutations never do, so nothing else
// would notice if a rule were weakened or removed. The same works for a rule that you add.

import ./records { ThingDetails }

const clerk = Role.clerk.rank()
const lamp = ThingId(1)

fn lamp_of(author_id: Str, name: Str = "Lamp") -> Thing {
  Thing { details: ThingDetails { name, kind: :lamp }, author_id }
}

// Returns whether the rules let `user_id` make this edit, starting from a State in which Ann has
// one thing.
fn is_allowed(user_id: Str, role: Int = 0, make_edit: fn(edit State)) -> Bool {
  var before = State {}
  before.things.insert(lamp, lamp_of("ann"))
  var after = copy before, tx = saved_state.fake_tx(user_id, Moment.epoch(), role)
  make_edit(edit after)
  saved_state.run_rules(before, after, edit tx)
  tx.broken_rule is none  // It's an Error, whose text() is the rule's message, or else its name.
}

test "only the clerk can set someone else's name" {
  expect is_allowed("ann", current => current.names.put("ann", "Ann"))
  expect not is_allowed("bo", current => current.names.put("ann", "Ann"))
  expect is_allowed("bo", clerk, current => current.names.put("ann", "Ann"))
}

test "nobody adds a thing in someone else's name" {
  expect is_allowed("ann", current => current.things.put(ThingId(2), lamp_of("ann", "Lamp 2")))
  expect not is_allowed("bo", current => current.things.put(ThingId(2), lamp_of("ann", "Lamp 2")))
}

test "only the clerk can change someone else's thing, and nobody can remove one" {
  renamed = lamp_of("ann", "Lamp 4")
  expect is_allowed("ann", current => current.things.put(lamp, renamed))
  expect is_allowed("cy", clerk, current => current.things.put(lamp, renamed))
  expect not is_allowed("bo", current => current.things.put(lamp, renamed))
  expect not is_allowed("bo", each(0, clerk), current => current.things.put(lamp, lamp_of("bo")))
  expect not is_allowed("ann", each(0, clerk), current => current.things.remove(lamp))
}
