import test_tabs { css, open_tab }
import server/scenarios { anonymous }
import ./account { signed_in }
import ./directory
import ./helpers { add_thing, reply }
import ./main { play }
import ./people { councillor }
import ./village { county, gully, village }
import ./entries

with scenarios

test "a councillor adds a thing and corrects it, and a resident sees it" with test_tabs {
  play(() => {
    tab = councillor("Ann").open_tab("/")
    tab.click("Add a thing")
    tab.type("What is it?", " ")
    tab.click("Add")
    expect tab.is_visible("Enter a name of up to 100 characters.")
    tab.type("What is it?", "Blocked gulley")
    tab.type("Kind", "drain")
    tab.type("Where is it?", "Mill Lane")
    tab.click("Add")
    expect tab.address() == "/things/1"

    tab.click("More")
    tab.click("Edit details")
    tab.type("What is it?", "Blocked gully")
    tab.click("Save")
    resident = open_tab("/things/1", browser: "resident")
    expect resident.texts(css("h1")) == ["Blocked gully"]
    expect resident.is_visible("No. 1 · Drain or ditch · Mill Lane")
    expect not resident.is_visible("More")
  })
}

test "only the clerk, or whoever added a thing, can correct it" with test_tabs {
  play(() => {
    (ann, bo) = (councillor("Ann"), councillor("Bo"))
    lamp = add_thing(ann, "Lamp")
    was = ThingDetails { name: "Lamp", kind: :lamp }
    correction = Server.things.correct(lamp, Edit.of(was, ThingDetails { ..was, name: "Lamp 4" }))
    expect not bo.open_tab("/things/1").is_visible("More")
    expect bo.send(correction) fails e and e.message.starts_with("Only the clerk")
    expect anonymous().send(correction) fails e and e.kind is :signed_out
    expect signed_in("clerk").send(correction).name == "Lamp 4"

    // Ann's screen is now out of date.
    late = Server.things.correct(lamp, Edit.of(was, ThingDetails { ..was, name: "Lamp 5" }))
    expect ann.send(late) fails e and e.code == "changed_elsewhere"
  })
}

test "a thing isn't listed twice, however it's typed" {
  play(() => {
    ann = councillor("Ann")
    _ = add_thing(ann, "Lamp", place: "Mill Lane")
    expect add_thing(ann, " LAMP ", place: "mill lane") fails e
      and e.message == "That's already listed, as number 1."

    other = add_thing(ann, "Lamp", place: "The Green")
    was = ThingDetails { name: "Lamp", kind: :lamp, place: "The Green" }
    move = Edit.of(was, ThingDetails { ..was, place: "Mill Lane" })
    expect ann.send(Server.things.correct(other, move)) fails e and e.kind is :invalid
  })
}

test "the clerk takes a thing out of the directory, and puts it back with its record"
    with test_tabs {
  play(() => {
    (ann, _) = village()
    tab = signed_in("clerk").open_tab("/things/2")
    tab.click("More")
    tab.click("Take out of the directory")
    expect not tab.is_visible("Record a reply")
    expect ann.send(reply(gully, county, "2027-02-01", :declined)) fails e
      and e.message.starts_with("The clerk has taken this out")
    expect ann.send(Server.entries.record_asking(gully, [county])) fails e
      and e.message.starts_with("The clerk has taken this out")
    expect anonymous().send(Server.directory.list()).all(listing => listing.id != gully)
    expect open_tab("/things/2", browser: "resident").is_visible("That isn't in the directory.")

    tab.click("Desk")
    expect tab.is_visible("5 things have no contact yet.")
    tab.click("Taken out of the directory (1)")
    tab.click("Gully that floods")
    tab.click("More")
    tab.click("Put back in the directory")
    expect anonymous().send(Server.directory.thing(gully)).listing.status is :circle
  })
}

test "a councillor can't take a thing out, even their own" with test_tabs {
  play(() => {
    ann = councillor("Ann")
    lamp = add_thing(ann, "Lamp")
    tab = ann.open_tab("/things/1")
    tab.click("More")
    expect not tab.is_visible("Take out of the directory")
    expect ann.send(Server.things.set_withdrawn(lamp, true)) fails e and e.kind is :forbidden
  })
}
