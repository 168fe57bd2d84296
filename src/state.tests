// These tests break each rule in `State.rules` on purpose. The mutations never do, so nothing else
// would notice if a rule were weakened or removed. The same works for a rule that you add.

import server/password_reset
import ../share/contacts { Contact }
import ./records { Strike }
import ./verdict { ours, said, struck }

const councillor = Role.councillor.rank()
const clerk = Role.clerk.rank()
const lamp = ThingId(1)
const county = BodyId(1)
const district = BodyId(2)

fn lamp_of(author_id: Str, name: Str = "Lamp") -> Thing {
  Thing { details: ThingDetails { name, kind: :lamp }, author_id }
}

fn body_of(author_id: Str, name: Str) -> Body { Body { details: BodyDetails { name }, author_id } }

fn note_by(author_id: Str, text: Str = "Ring Dave") -> Private<Note> {
  Private(author_id, Note { text, written_at: Moment.epoch() })
}

fn struck_by(author_id: Str, reason: Str = "") -> Entry {
  Entry { ..said(1, 5, ours), strike: Strike { author_id, at: Moment.epoch(), reason } }
}

fn is_allowed(user_id: Str, role: Int = 0, make_edit: fn(edit State)) -> Bool {
  broken_rule(user_id, role, make_edit) is none
}

// The rule that stops `user_id` from making this edit on 10 January, to a State that's all Ann's,
// apart from any `third` entry about her lamp.
fn broken_rule(
  user_id: Str,
  role: Int = 0,
  third: Entry? = none,
  make_edit: fn(edit State),
) -> Text? {
  var before = State {}
  for (id, name) in [("ann", "Ann"), ("bo", "Bo")] { before.names.insert(id, name) }
  before.things.insert(lamp, lamp_of("ann"))
  before.bodies.insert(county, body_of("ann", "County"))
  before.bodies.insert(district, body_of("ann", "District"))
  before.entries.insert((lamp, 0), said(1, 5, ours))
  before.entries.insert((lamp, 1), struck_by("ann"))
  if third is some(entry) { before.entries.insert((lamp, 2), entry) }
  before.bulk_letters.insert(LetterId(1), BulkLetter { entries: [(lamp, 0)] })
  before.notes.insert((lamp, "first"), note_by("ann"))
  var after = copy before
  var tx = saved_state.fake_tx(user_id, said(1, 10, ours).exchange.date.start_of_day(), role)
  make_edit(edit after)
  saved_state.run_rules(before, after, edit tx)
  tx.broken_rule.map(rule => "{rule.text()}")
}

test "only the clerk can set someone else's name" {
  expect is_allowed("ann", current => current.names.put("ann", "Anne"))
  expect not is_allowed("bo", current => current.names.put("ann", "Anne"))
  expect is_allowed("bo", clerk, current => current.names.put("ann", "Anne"))
}

test "a councillor can't take someone else's name" {
  expect broken_rule("ann", current => current.names.put("ann", each("Bo", "BO ")))
    == "a councillor can't take someone else's name"
  expect is_allowed("ann", current => current.names.put("ann", "ANN"))
  expect is_allowed("ann", clerk, current => current.names.put("cy", "Bo"))
}

test "an open invitation's sender is a working clerk" {
  (role, is_disabled, is_recorded) = (each(councillor, clerk), each(false, true), each(false, true))
  var tx = saved_state.fake_tx("ann", Moment.epoch(), clerk), after = State {}
  [sender, guest] = ["bo@example.com", "cy@example.com"].map(address => {
    password_reset.invite(edit tx, address, members.allowed_by_app(), database).id
  }) else panic("there are two")

  members.set_role(edit tx, sender, role, members.allowed_by_app(), database)
  if is_disabled {
    members.disable(edit tx, sender, members.allowed_by_app(), database)
  }

  if is_recorded { after.inviters.insert(guest, sender) }
  saved_state.run_rules(State {}, after, edit tx)
  expect (tx.broken_rule is none) == (not is_recorded or (role == clerk and not is_disabled))
}

test "nobody adds a thing in someone else's name" {
  expect is_allowed("ann", current => current.things.put(ThingId(2), lamp_of("ann", "Lamp 2")))
  expect not is_allowed("bo", current => current.things.put(ThingId(2), lamp_of("ann", "Lamp 2")))
}

test "only the clerk can withdraw a thing or change someone else's, and nobody can remove one" {
  renamed = lamp_of("ann", "Lamp 4")
  expect is_allowed("ann", current => current.things.put(lamp, renamed))
  expect is_allowed("cy", clerk, current => current.things.put(lamp, renamed))
  expect not is_allowed("bo", current => current.things.put(lamp, renamed))
  expect not is_allowed(
    "bo",
    each(councillor, clerk),
    current => current.things.put(lamp, lamp_of("bo")),
  )
  expect not is_allowed("ann", each(councillor, clerk), current => current.things.remove(lamp))

  withdrawn = Thing { ..lamp_of("ann"), is_withdrawn: true }
  expect is_allowed("cy", clerk, current => current.things.put(lamp, withdrawn))
  expect not is_allowed("ann", current => current.things.put(lamp, withdrawn))
}

test "only the clerk can change someone else's body" {
  renamed = body_of("ann", "Shire")
  expect is_allowed("ann", current => current.bodies.put(each(district, BodyId(3)), renamed))
  expect not is_allowed("bo", current => current.bodies.put(each(district, BodyId(3)), renamed))
  expect is_allowed("cy", clerk, current => current.bodies.put(district, renamed))
  expect not is_allowed("bo", current => current.bodies.put(district, body_of("bo", "District")))
  expect not is_allowed("ann", current => current.bodies.remove(district))
}

fn by_bo(entry: Entry) -> Entry { Entry { ..entry, author_id: "bo" } }

test "only the clerk can rename or move a thing that has someone else's entry" {
  third = by_bo(each(said(1, 6, ours), said(1, 6, :asked), struck_by("bo")))
  was = lamp_of("ann")
  details = each(
    ThingDetails { ..was.details, name: "LAMP" },
    ThingDetails { ..was.details, place: "Ford" },
  )
  changed = Thing { ..was, details }
  expect broken_rule("ann", third: third, current => current.things.put(lamp, changed))
    == "only the clerk can rename or move a thing that has someone else's entry"
  expect broken_rule("cy", clerk, third, current => current.things.put(lamp, changed)) is none

  sign = Thing { ..was, details: ThingDetails { ..was.details, kind: :sign } }
  expect broken_rule("ann", third: third, current => current.things.put(lamp, sign)) is none
}

test "only the clerk can rename a body that someone else's entry names" {
  entry = said(2, 6, each(ours, :asked))
  third = by_bo(each(entry, struck(entry), said(1, 6, :referred(district))))
  renamed = body_of("ann", each("Mr Slope", "DISTRICT"))
  expect broken_rule("ann", third: third, current => current.bodies.put(district, renamed))
    == "only the clerk can rename a body that someone else's entry names"
  expect broken_rule("cy", clerk, third, current => current.bodies.put(district, renamed)) is none
  expect broken_rule(
    "ann",
    third: by_bo(said(1, 6, ours)),
    current => current.bodies.put(district, renamed),
  ) is none

  var reachable = body_of("ann", "District")
  reachable.details.contact.phone = "105"
  expect broken_rule("ann", third: third, current => current.bodies.put(district, reachable))
    is none
}

fn may_put(user_id: Str, role: Int, position: Int, entry: Entry) -> Bool {
  is_allowed(user_id, role, current => current.entries.put((lamp, position), entry))
}

test "entries are in their author's name, and only the clerk strikes someone else's" {
  expect may_put("ann", councillor, 2, said(1, 6, ours))
  expect not may_put("bo", each(councillor, clerk), 2, said(1, 6, ours))
  expect not may_put("ann", councillor, 2, struck_by("bo"))

  expect may_put("ann", councillor, 0, struck_by("ann"))
    and may_put("cy", clerk, 0, struck_by("cy"))
  expect not may_put("bo", councillor, 0, struck_by(each("bo", "ann")))
  expect not may_put("cy", clerk, 0, struck_by("ann"))
}

test "an entry is never reworded or erased, and is struck only once" {
  reworded = Entry { ..struck_by("ann"), exchange: said(1, 5, :declined).exchange }
  expect not may_put("ann", clerk, 0, reworded)
  expect not may_put("ann", clerk, 0, Entry { ..struck_by("ann"), author_id: "bo" })
  expect not may_put("ann", clerk, 1, each(said(1, 5, ours), struck_by("ann", "A new reason")))
  expect not is_allowed("ann", clerk, current => current.entries.remove((lamp, each(0, 1))))
}

fn broken_when_out(position: Int, entry: Entry) -> Text? {
  broken_rule("ann", clerk, current => {
    current.things.put(lamp, Thing { ..lamp_of("ann"), is_withdrawn: true })
    current.entries.put((lamp, position), entry)
  })
}

test "a thing that's taken out gains no entries, and those that it has can still be struck" {
  expect broken_when_out(2, said(1, 6, each(ours, :asked)))
    == "a thing that's taken out gains no entries"
  expect broken_when_out(0, struck_by("ann")) is none
}

test "a letter has only entries that were recorded with it, and never changes" {
  rule = "a letter has only entries that were recorded with it, and never changes"
  (id, position) = (each(1, 2), each(1, 2, 3))
  broken = broken_rule("ann", clerk, current => {
    current.entries.put((lamp, 2), said(1, 6, ours))
    current.bulk_letters.put(LetterId(id), BulkLetter { entries: [(lamp, position)] })
  })

  expect if id == 2 and position == 2 { broken is none } else { broken == rule }
  expect broken_rule("ann", clerk, current => current.bulk_letters.remove(LetterId(1))) == rule
}

test "a thing's entries are numbered from 0, with no gaps" {
  (reply, hedge) = (said(1, 6, ours), ThingId(2))
  expect broken_rule("ann", current => current.entries.put((lamp, each(-1, 3)), reply))
    == "a thing's entries are numbered from 0, with no gaps"

  // Each thing has its own numbers.
  first = each(0, 1, 2)
  expect (first == 0) == is_allowed("ann", current => {
    current.things.put(hedge, lamp_of("ann", "Hedge"))
    current.entries.put((hedge, first), reply)
  })
}

test "nothing is dated after today" {
  expect may_put("ann", councillor, 2, said(1, 10, ours))
    and not may_put("ann", councillor, 2, said(1, 11, ours))
}

test "no contact is long enough to swamp the directory" {
  size = each(2_000, 2_001)
  contact = Contact { phone: " ".repeat(size) }
  body = Body { details: BodyDetails { name: "District", contact }, author_id: "ann" }
  expect (size == 2_000) == is_allowed("ann", current => current.bodies.put(district, body))
  expect (size == 2_000) == may_put("ann", councillor, 2, said(1, 6, :accepted(contact)))
  expect (size == 2_000)
    == is_allowed("cy", clerk, current => { current.parish.details.phone = contact.phone })
}

test "a new phone number follows the rule" {
  (phone, is_good) = each(("01632 960123", true), ("01632 960123-4", false))
  contact = Contact { phone }
  body = Body { details: BodyDetails { name: "District", contact }, author_id: "ann" }
  expect is_good == is_allowed("ann", current => current.bodies.put(district, body))
  expect is_good == may_put("ann", councillor, 2, said(1, 6, :accepted(contact)))
  expect is_good == is_allowed("cy", clerk, current => { current.parish.details.phone = phone })
}

test "an entry is about a listed thing and listed bodies" {
  expect may_put("ann", councillor, 2, said(1, 6, :referred(district)))
  expect not may_put("ann", councillor, 2, each(said(9, 6, ours), said(1, 6, :referred(BodyId(9)))))
  expect not is_allowed("ann", current => current.entries.put((ThingId(9), 0), said(1, 6, ours)))
  expect is_allowed("cy", clerk, current => current.bodies.remove(district))
  expect not is_allowed("cy", clerk, current => current.bodies.remove(county))
}

test "the store itself refuses a second body or thing with the same name" {
  var state = State {}
  state.bodies.insert(county, body_of("ann", "Hiram's Trust"))
  state.things.insert(lamp, lamp_of("ann"))
  expect state.bodies.has_conflict(district, body_of("bo", " hiram’s  TRUST"))
  expect state.things.has_conflict(ThingId(2), lamp_of("bo", "LAMP "))
  expect not state.bodies.has_conflict(district, body_of("bo", "District"))
}

test "notes are in their author's name, and only the clerk strikes someone else's" {
  first = (lamp, "first")
  second = (lamp, "second")
  expect is_allowed("bo", current => current.notes.put(second, note_by("bo")))
  expect not is_allowed("bo", clerk, current => current.notes.put(second, note_by("ann")))
  expect not is_allowed(
    "cy",
    clerk,
    current => current.notes.put(first, note_by("ann", "Reworded")),
  )

  expect is_allowed("ann", current => current.notes.remove(first))
  expect is_allowed("cy", clerk, current => current.notes.remove(first))
  expect not is_allowed("bo", current => current.notes.remove(first))
}

test "only the clerk can change the parish's details" {
  expect is_allowed("cy", clerk, current => { current.parish.details.name = "Plumstead" })
  expect not is_allowed("ann", current => { current.parish.details.name = "Plumstead" })
}
