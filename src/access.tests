import calls { Edit }
import server/access_test { Customer }
import server/scenarios { Reply, TestClient, anonymous, wait }
import server/two_worlds
import ./account { signed_in }
import ./helpers { add_body, add_thing, letter, reply }
import ./main { play }
import ./people { councillor, invited }
import ./records { BodyDetails, BodyId, ThingId }
import ./directory
import ../share/contacts { Contact }
import ./verdict { ours }
import ./bodies
import ./entries
import ./notes
import ./things

// This finds each export by itself, and fails if a councillor can use what's only for the clerk, or
// see or change what's another's, unless that's listed here.
test "each route keeps users apart" with scenarios {
  set_time_limit(5m)
  access_test.run(play, set_up_users, [
    :shared("/_calls/reset/*"),
    :shared("/_calls/directory/* /_calls/parish/details"),
    :shared("/_calls/bodies/list /_calls/bodies/owed /_calls/desk/* /_calls/letter_page/show"),
    :shared("/_calls/entries/record /_calls/entries/record_asking /_calls/notes/add"),
    :shared(
      "/_calls/bulk_letters/record /_calls/bulk_letters/record_asking /_calls/bulk_drafts/brief"
    ),

    // These refuse a name that's taken, and say what has it.
    :shared("/_calls/things/add /_calls/bodies/add"),
  ])
}

// This plays a scene twice, changing only a secret, and fails if any route then sends an outsider
// something different.
test "only the clerk can tell what a councillor's email address is" with scenarios {
  set_time_limit(5m)
  two_worlds.run(play, worlds => {
    (clerk, (bo, _)) = (signed_in("clerk"), invited("bo"))
    _ = worlds.secretly_either(
      owner: clerk,
      outsiders: [bo, anonymous()],
      () => clerk.post_call(Server.people.invite("Ann", "ann@example.com", :councillor)),
      () => clerk.post_call(Server.people.invite("Ann", "amy@example.com", :councillor)),
    )

    // The test can't make up a letter by itself.
    _ = bo.send(letter([add_thing(bo, "Lamp")], add_body(bo, "County"), "2027-02-01", :declined))
  })
}

// The parish that `expect_hidden` makes.
const the_lamp = ThingId(1)
const county = BodyId(1)
const district = BodyId(2)

// Plays a scene in which the first or the second of two things happens to a lamp that the county
// has accepted, and fails if a visitor can tell which. The secret gets Ann, and then Bo.
fn expect_hidden(secret: concurrent fn(TestClient, TestClient, Bool) -> Reply) {
  two_worlds.run(play, worlds => {
    (ann, bo) = (councillor("Ann"), councillor("Bo"))
    _ = (add_thing(ann, "Lamp"), add_body(ann, "County"), add_body(ann, "District"))
    _ = ann.send(reply(the_lamp, county, "2027-02-01", ours))
    _ = worlds.secretly_either(
      owner: ann,
      outsiders: [anonymous()],
      () => secret(ann, bo, true),
      () => secret(ann, bo, false),
    )

    // This would show if the secret had used up a number.
    _ = ann.send(reply(the_lamp, district, "2027-01-01", :declined))
    _ = anonymous().send(Server.directory.thing(the_lamp))
  })
}

test "a visitor can't tell who recorded an entry, or when" with scenarios {
  set_time_limit(5m)
  expect_hidden((ann, bo, is_first) => {
    if is_first { wait(1m) }
    (if is_first { ann } else { bo }).post_call(reply(the_lamp, county, "2027-02-02", ours))
  })
}

test "a visitor can't tell who added a thing or a body" with scenarios {
  set_time_limit(5m)
  expect_hidden((ann, bo, is_first) => {
    adder = if is_first { ann } else { bo }
    (hedge, trust) = (add_thing(adder, "Hedge"), add_body(adder, "Trust"))
    ann.post_call(reply(hedge, trust, "2027-02-02", ours))
  })
}

test "a visitor can't tell that there is a struck entry" with scenarios {
  set_time_limit(5m)
  expect_hidden((ann, _, is_first) => {
    if not is_first {
      return ann.post_call(Server.notes.add(the_lamp, "Nothing to strike"))
    }

    _ = ann.send(reply(the_lamp, district, "2027-02-02", :referred(county), "Not ours"))
    ann.post_call(Server.entries.strike(the_lamp, 1, "The wrong lamp"))
  })
}

test "a visitor can't tell the contact of a body that isn't responsible" with scenarios {
  set_time_limit(5m)
  expect_hidden((ann, _, is_first) => {
    contact = Contact { phone: if is_first { "01632 960888" } else { "01632 960999" } }
    was = BodyDetails { name: "District" }
    _ = ann.send(Server.bodies.correct(district, Edit.of(was, BodyDetails { ..was, contact })))
    ann.post_call(reply(the_lamp, district, "2027-02-02", :accepted(contact)))
  })
}

test "a visitor can't tell anything of a thing that's been taken out" with scenarios {
  set_time_limit(5m)
  expect_hidden((ann, _, is_first) => {
    gone = add_thing(ann, if is_first { "Old pump" } else { "Old well" })
    _ = ann.send(reply(gone, district, "2027-02-02", if is_first { ours } else { :declined }))
    signed_in("clerk").post_call(Server.things.set_withdrawn(gone, true))
  })
}

// This is called for each of two councillors, on one server.
fn set_up_users(name: Str) -> Customer {
  (user, signed_out, clerk) = (councillor(name), councillor("old-{name}"), signed_in("clerk"))
  expect signed_out.post("/_calls/sign_out", "").status() == 204
  keep_a_record(user, name)
  (leaver, leaver_id) = invited("left-{name}", :clerk)
  Customer {
    people: [user],
    staff: [copy clerk],
    staff_only: [
      "/_calls/people/*", "/_calls/parish/save", "/_calls/bodies/remove",
      "/_calls/things/set_withdrawn",
    ],
    refused: [(signed_out, "/_calls/account/my_name")],
    leavers: [(leaver, clerk.new_call(Server.people.set_disabled(leaver_id, true)))],
  }
}

// The test finds its requests from these.
fn keep_a_record(user: TestClient, name: Str) {
  body = add_body(user, "{name} council")
  was = BodyDetails { name: "{name} council" }
  _ = user.send(Server.bodies.correct(body, Edit.of(was, BodyDetails { name: "{name} county" })))
  lamp = add_thing(user, "{name} lamp")
  for day in ["2027-02-01", "2027-02-02"] { _ = user.send(reply(lamp, body, day, :declined)) }
  user.send(Server.entries.strike(lamp, 0, "{name} slip"))
  user.send(Server.entries.record_asking(lamp, [body]))
  _ = user.send(letter([lamp], body, "2027-02-03", :declined))
  user.send(Server.notes.add(lamp, "{name} note"))
}
