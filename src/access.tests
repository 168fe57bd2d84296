import calls { Edit }
import server/access_test { Customer }
import server/scenarios { TestClient, anonymous }
import server/two_worlds
import ./account { signed_in }
import ./helpers { add_body, add_thing, reply }
import ./main { play }
import ./people { councillor, invited }
import ./records { BodyDetails }
import ./bodies
import ./entries
import ./notes

// This finds each export by itself, and fails if a councillor can use what's only for the clerk, or
// see or change what's another's, unless that's listed here.
test "each route keeps users apart" with scenarios {
  set_time_limit(5m)
  access_test.run(play, set_up_users, [
    :shared("/_calls/reset/*"),
    :shared("/_calls/directory/* /_calls/parish/details"),
    :shared("/_calls/bodies/list /_calls/desk/*"),
    :shared("/_calls/entries/record /_calls/entries/record_asking /_calls/notes/add"),

    // These refuse a name that's taken, and say what has it.
    :shared("/_calls/things/add /_calls/bodies/add"),
  ])
}

// This plays a scene twice, changing only a secret, and fails if any route then sends an outsider
// something different.
test "only the clerk can tell what a councillor's email address is" with scenarios {
  set_time_limit(5m)
  two_worlds.run(play, worlds => {
    (clerk, (bo, _)) = (signed_in("clerk"), invited("bo"))
    _ = worlds.secretly_either(
      owner: clerk,
      outsiders: [bo, anonymous()],
      () => clerk.post_call(Server.people.invite("Ann", "ann@example.com", :councillor)),
      () => clerk.post_call(Server.people.invite("Ann", "amy@example.com", :councillor)),
    )
  })
}

// This is called for each of two councillors, on one server.
fn set_up_users(name: Str) -> Customer {
  (user, signed_out, clerk) = (councillor(name), councillor("old-{name}"), signed_in("clerk"))
  expect signed_out.post("/_calls/sign_out", "").status() == 204
  keep_a_record(user, name)
  (leaver, leaver_id) = invited("left-{name}", :clerk)
  Customer {
    people: [user],
    staff: [copy clerk],
    staff_only: [
      "/_calls/people/*", "/_calls/parish/save", "/_calls/bodies/remove",
      "/_calls/things/set_withdrawn",
    ],
    refused: [(signed_out, "/_calls/account/my_name")],
    leavers: [(leaver, clerk.new_call(Server.people.set_disabled(leaver_id, true)))],
  }
}

// The test finds its requests from these.
fn keep_a_record(user: TestClient, name: Str) {
  body = add_body(user, "{name} council")
  was = BodyDetails { name: "{name} council" }
  _ = user.send(Server.bodies.correct(body, Edit.of(was, BodyDetails { name: "{name} county" })))
  lamp = add_thing(user, "{name} lamp")
  for day in ["2027-02-01", "2027-02-02"] { _ = user.send(reply(lamp, body, day, :declined)) }
  user.send(Server.entries.strike(lamp, 0, "{name} slip"))
  user.send(Server.entries.record_asking(lamp, [body]))
  user.send(Server.notes.add(lamp, "{name} note"))
}
