// Changes that meet. The shorter a test is, the more orders of its tasks there's time to try.
import calls { Edit, Seen }
import system
import tasks
import server/backend { Tx, User }
import server/saved_state
import server/scenarios
import ./account { signed_in }
import ./bodies
import ./directory
import ./entries
import ./helpers { add_body, add_thing, reply }
import ./main { play }
import ./records { BodyDetails, ThingDetails }
import ./state { database, State }
import ./things
import ./verdict { ours, said }

// ## On the store, with no server in front of it

fn change_as<T: Copy + Owned>(name: Str, mutation: pure fn(User, edit State, edit Tx) -> T) -> T {
  user = backend.fake_user(name)
  database.change(user, (db, tx) => {
    saved_state.act_as(edit tx, name)
    mutation(user, edit db, edit tx)
  })
}

test "three councillors who record at once each get an entry, in their own name" with system {
  with saved_state.Store = database.open_in("data") {
    details = ThingDetails { name: "Lamp", kind: :lamp }
    lamp = change_as("ann", (user, db, _) => things.add(user, edit db, details))
    for name in ["County", "District", "Trust"] {
      _ = change_as("ann", (user, db, _) => bodies.add(user, edit db, BodyDetails { name }))
    }

    letters = [("ann", 1), ("bo", 2), ("cy", 3)].map(
      ((name, body)) => (Text(name), said(body, 5, ours).exchange)
    )
    answers = simulate(only: [], () => {
      tasks.map_index(3, i => {
        (name, letter) = letters[i]
        change_as(name, (user, db, tx) => entries.record(user, edit db, edit tx, lamp, letter))
      })
    })

    saved = database.state().entries_of(lamp).map(entry => (entry.author_id, entry.exchange))
    expect answers.all(answer => answer is :current)
    expect saved.sorted_by(((name, _)) => copy name) == letters
    expect directory.thing(none, database.state(), lamp).listing.status is :claimed_twice
  }
}

test "a renaming that meets someone else's reply is saved before it, or refused" with system {
  with saved_state.Store = database.open_in("data") {
    details = ThingDetails { name: "Lamp", kind: :lamp }
    lamp = change_as("ann", (user, db, _) => things.add(user, edit db, details))
    was = BodyDetails { name: "County" }
    county = change_as("ann", (user, db, _) => bodies.add(user, edit db, was))
    (letter, renaming) = (said(1, 5, ours).exchange, Edit.of(was, BodyDetails { name: "Shire" }))
    (name_when_recorded, is_renamed) = simulate(only: [], () => {
      tasks.all(
        () => change_as("bo", (user, db, tx) => {
          _ = entries.record(user, edit db, edit tx, lamp, letter)
          db.body(county).name
        }),
        () => change_as("ann", (user, db, _) => {
          _ = bodies.correct(user, edit db, county, renaming) catch _ { return false }
          true
        }),
      )
    })

    expect database.state().body(county).name == name_when_recorded
    expect (name_when_recorded, is_renamed) is ("Shire", true) | ("County", false)
  }
}

// ## Through the server. The clerk makes every call, since inviting someone takes many steps.

test "replies that are recorded at once get a position each, and rivals give no contact"
    with scenarios {
  play(() => {
    clerk = signed_in("clerk")
    lamp = add_thing(clerk, "Lamp")
    rivals = ["County", "District", "Trust"].map(name => add_body(clerk, name))
    sent = simulate(only: [], () => {
      tasks.map_index(3, i => clerk.post_call(reply(lamp, rivals[i], "2027-02-01", ours)))
    })

    expect sent.all(answer => answer.status() == 200)
    page = clerk.send(Server.directory.thing(lamp))
    expect page.history.map(it => it.position) == [2, 1, 0]
    expect page.history.map(it => copy it.body).sorted() == ["County", "District", "Trust"]
    expect page.listing.responsible is none
  })
}

test "a reply that meets a withdrawal is saved before it, or refused" with scenarios {
  play(() => {
    clerk = signed_in("clerk")
    lamp = add_thing(clerk, "Lamp")
    recording = reply(lamp, add_body(clerk, "County"), "2027-02-01", ours)
    withdrawing = Server.things.set_withdrawn(lamp, true)
    (recorded, withdrawn) = simulate(only: [], () => {
      tasks.all(() => clerk.post_call(recording), () => clerk.post_call(withdrawing))
    })

    saved = clerk.send(Server.directory.thing(lamp)).history.size
    expect withdrawn.status() == 200 and (recorded.status(), saved) is (200, 1) | (400, 0)
  })
}

test "of a reply and the removal of its body, just one goes through" with scenarios {
  play(() => {
    clerk = signed_in("clerk")
    (lamp, county) = (add_thing(clerk, "Lamp"), add_body(clerk, "County"))
    recording = reply(lamp, county, "2027-02-01", ours)
    removing = Server.bodies.remove(county, Seen.of(BodyDetails { name: "County" }))
    (recorded, removed) = simulate(only: [], () => {
      tasks.all(() => clerk.post_call(recording), () => clerk.post_call(removing))
    })

    shown = clerk.send(Server.directory.thing(lamp)).listing.responsible?.name
    expect (recorded.status(), removed.status(), shown) is (200, 400, some("County"))
      | (400, 200, none)
  })
}

test "a body that's added twice at once is listed once" with scenarios {
  play(() => {
    (clerk, names) = (signed_in("clerk"), ["County", "COUNTY "])
    sent = simulate(only: [], () => {
      tasks.map_index(2, i => clerk.post_call(Server.bodies.add(BodyDetails { name: names[i] })))
    })

    expect sent.map(answer => answer.status()).sorted() == [200, 400]
    expect clerk.send(Server.bodies.list()).size == 1
  })
}
