// Who may change a name that an entry is about.
import calls { CallError, Edit }
import test_tabs { css, open_tab }
import server/scenarios { TestClient }
import ../share/contacts { Contact }
import ./account { signed_in }
import ./bodies
import ./directory
import ./entries
import ./helpers { reply }
import ./main { play }
import ./notes
import ./records { BodyDetails, BodyId, ThingDetails }
import ./things
import ./verdict { ours }
import ./village { county, district, lamp_4, mill_lane }

with scenarios

fn saved_body(client: TestClient, id: BodyId) -> BodyDetails {
  (client.send(Server.bodies.list()).first_where(body => body.id == id) else never).details
}

fn saved_lamp(client: TestClient) -> ThingDetails {
  client.send(Server.directory.thing(lamp_4)).listing.details
}

fn correct_body(client: TestClient, id: BodyId, change: fn(edit BodyDetails)) {
  was = saved_body(client, id)
  var now = copy was
  change(edit now)
  _ = client.send(Server.bodies.correct(id, Edit.of(was, now)))
  expect saved_body(client, id) == now
}

fn correct_lamp(client: TestClient, change: fn(edit ThingDetails)) {
  was = saved_lamp(client)
  var now = copy was
  change(edit now)
  _ = client.send(Server.things.correct(lamp_4, Edit.of(was, now)))
  expect saved_lamp(client) == now
}

fn expect_left_to_clerk(correction: fn() fails CallError) {
  expect correction() fails e and e.kind is :forbidden and e.message.ends_with("Ask the clerk.")
}

test "whoever added a body or a thing can rename it until someone else's entry is about it" {
  play(() => {
    (ann, bo) = mill_lane()
    _ = ann.send(reply(lamp_4, county, "2027-02-01", ours))
    bo.send(Server.notes.add(lamp_4, "It flickers"))
    correct_body(ann, county, body => { body.name = "Barset County" })
    correct_lamp(ann, lamp => { lamp.name = "Lamp 5" })

    _ = bo.send(reply(lamp_4, county, "2027-02-02", :asked))
    expect_left_to_clerk(() => correct_body(ann, county, body => { body.name = "Mr Slope" }))
    expect_left_to_clerk(() => correct_lamp(ann, lamp => { lamp.name = "Lamp 6" }))
    expect_left_to_clerk(() => correct_lamp(ann, lamp => { lamp.place = "High Street" }))
    correct_lamp(ann, lamp => { lamp.kind = :sign })
    correct_body(ann, county, body => { body.contact.phone = "01632 960001" })
    correct_body(ann, district, body => { body.name = "Silverbridge District" })

    clerk = signed_in("clerk")
    correct_body(clerk, county, body => { body.name = "Barsetshire" })
    correct_body(clerk, district, body => { body.name = "Silverbridge" })
    correct_lamp(clerk, lamp => {
      lamp = ThingDetails { ..lamp, name: "Lamp 6", place: "Ford" }
    })
  })
}

test "a struck referral keeps the name of the body to ask, and a refusal saves nothing" {
  play(() => {
    (ann, bo) = mill_lane()
    _ = bo.send(reply(lamp_4, county, "2027-02-01", :referred(district)))
    bo.send(Server.entries.strike(lamp_4, 0, ""))
    both = BodyDetails { name: "Mr Slope", contact: Contact { phone: "01632 960666" } }
    expect_left_to_clerk(() => correct_body(ann, district, body => { body = both }))
    expect saved_body(ann, district) == BodyDetails { name: "District" }

    moved = ThingDetails { name: "Lamp 4", kind: :sign, place: "High Street" }
    expect_left_to_clerk(() => correct_lamp(ann, lamp => { lamp = moved }))
    expect saved_lamp(ann) == ThingDetails { name: "Lamp 4", kind: :lamp, place: "Mill Lane" }
  })
}

test "a form that was open before someone else's reply can't rename its body" with test_tabs {
  play(() => {
    (ann, bo) = mill_lane()
    tab = ann.open_tab("/bodies")
    tab.click("Edit County")
    tab.type("Name", "Mr Slope")
    _ = bo.send(reply(lamp_4, county, "2027-02-01", ours))
    scenarios.wait(each(0s, 5s))
    tab.click("Save")
    expect open_tab("/things/1", browser: "resident").texts(css(".answer h2")) == ["County"]
    expect tab.has_text(css(".form-error"), "Ask the clerk.")
  })
}
