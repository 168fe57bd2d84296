import test_tabs { css, open_tab }
import server/scenarios { anonymous, becomes_true }
import server/two_worlds
import ./account { signed_in }
import ./directory
import ./helpers { add_body, add_thing, reply }
import ./main { play }
import ./people { councillor }

with scenarios

test "the council shares its notes, and a resident's page never receives one" with test_tabs {
  play(() => {
    (ann, bo) = (councillor("Ann"), councillor("Bo"))
    (lamp, hedge) = (add_thing(ann, "Lamp"), add_thing(ann, "Hedge"))
    (resident, tab) = (open_tab("/things/1", browser: "resident"), ann.open_tab("/things/1"))
    tab.type("New note", "Mrs Proudie rang again")
    tab.click("Add note")
    bo.send(Server.notes.add(hedge, "Nesting until August"))
    bo.send(Server.notes.add(lamp, "Try Dave at the depot"))
    expect becomes_true(
      5s,
      () => tab.texts(css(".notes p")) == ["Try Dave at the depot", "Mrs Proudie rang again"],
    )
    expect tab.texts(css(".notes small")) == ["Bo, 1 March 2027", "Ann, 1 March 2027"]
    expect tab.count(css(".notes button")) == 1

    resident.reload()
    expect not resident.is_visible("Working notes")
      and not resident.received_text().contains("Proudie")
  })
}

test "a councillor strikes their own note, once they've confirmed it" with test_tabs {
  play(() => {
    ann = councillor("Ann")
    ann.send(Server.notes.add(add_thing(ann, "Lamp"), "Oops"))
    tab = ann.open_tab("/things/1")
    tab.click("Strike the note: Oops")
    tab.click("Cancel")
    expect tab.count(css(".notes li")) == 1
    tab.click("Strike the note: Oops")
    tab.click("Strike it")
    expect tab.count(css(".notes li")) == 0
  })
}

test "only the clerk can strike someone else's note, and a visitor can't write one" {
  play(() => {
    (ann, bo) = (councillor("Ann"), councillor("Bo"))
    lamp = add_thing(bo, "Lamp")
    ann.send(Server.notes.add(lamp, "Mine"))
    expect anonymous().send(Server.notes.add(lamp, "Hello")) fails e and e.kind is :signed_out
    expect ann.send(Server.notes.add(ThingId(9), "Lost")) fails e and e.kind is :not_found

    [note] = (bo.send(Server.directory.thing(lamp)).casework else never).notes else never
    striking = Server.notes.strike(lamp, note.id)
    expect bo.send(striking) fails e
      and e.message == "Only the clerk can strike someone else's entry."
    signed_in("clerk").send(striking)
    ann.send(striking)  // from a screen that's behind
    expect ann.send(Server.directory.thing(lamp)).casework?.notes.size == 0
  })
}

// This is played with the note and without it, and fails if any route then sends a visitor anything
// different. The rows that follow the note would show if it had used up a number.
test "a visitor can't even tell that there is a note" {
  set_time_limit(5m)
  two_worlds.run(play, worlds => {
    ann = councillor("Ann")
    lamp = add_thing(ann, "Lamp")
    _ = worlds.secretly(
      owner: ann,
      outsiders: [anonymous()],
      () => ann.post_call(Server.notes.add(lamp, "Mrs Proudie rang again")),
    )
    _ = ann.send(reply(lamp, add_body(ann, "County"), "2027-02-01", :declined))
    _ = add_thing(ann, "Hedge")
    _ = anonymous().send(Server.directory.thing(lamp))
  })
}
