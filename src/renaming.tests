// Who may change a name that an entry is about.
import calls { CallError, Edit }
import test_tabs { BrowserTab, css, open_tab, role }
import server/scenarios { TestClient }
import ../share/contacts { Contact }
import ./account { signed_in }
import ./bodies
import ./directory
import ./entries
import ./helpers { reply }
import ./main { play }
import ./mill_lane { county, district, mill_lane, the_lamp }
import ./notes
import ./records { BodyDetails, BodyId, ThingDetails }
import ./things
import ./verdict { ours }

with scenarios

fn saved_body(client: TestClient, id: BodyId) -> BodyDetails {
  (client.send(Server.bodies.list()).first_where(body => body.id == id) else never).details
}

fn saved_lamp(client: TestClient) -> ThingDetails {
  client.send(Server.directory.thing(the_lamp)).listing.details
}

fn correct_body(client: TestClient, id: BodyId, change: fn(edit BodyDetails)) {
  was = saved_body(client, id)
  var now = copy was
  change(edit now)
  _ = client.send(Server.bodies.correct(id, Edit.of(was, now)))
  expect saved_body(client, id) == now
}

fn correct_lamp(client: TestClient, change: fn(edit ThingDetails)) {
  was = saved_lamp(client)
  var now = copy was
  change(edit now)
  _ = client.send(Server.things.correct(the_lamp, Edit.of(was, now)))
  expect saved_lamp(client) == now
}

fn expect_left_to_clerk(correction: fn() fails CallError) {
  expect correction() fails e and e.kind is :forbidden and e.message.ends_with("Ask the clerk.")
}

test "whoever added a body or a thing can rename it until someone else's entry is about it" {
  play(() => {
    (ann, bo) = mill_lane()
    _ = ann.send(reply(the_lamp, county, "2027-02-01", ours))
    bo.send(Server.notes.add(the_lamp, "It flickers"))
    correct_body(ann, county, body => { body.name = "Barset County" })
    correct_lamp(ann, lamp => { lamp.name = "Lamp 5" })

    _ = bo.send(reply(the_lamp, county, "2027-02-02", :asked))
    expect_left_to_clerk(() => correct_body(ann, county, body => { body.name = "Mr Slope" }))
    expect_left_to_clerk(() => correct_lamp(ann, lamp => { lamp.name = "Lamp 6" }))
    expect_left_to_clerk(() => correct_lamp(ann, lamp => { lamp.place = "High Street" }))
    correct_lamp(ann, lamp => { lamp.kind = :sign })
    correct_body(ann, county, body => { body.contact.phone = "01632 960001" })
    correct_body(ann, district, body => { body.name = "Silverbridge District" })

    clerk = signed_in("clerk")
    correct_body(clerk, county, body => { body.name = "Barsetshire" })
    correct_body(clerk, district, body => { body.name = "Silverbridge" })
    correct_lamp(clerk, lamp => {
      lamp = ThingDetails { ..lamp, name: "Lamp 6", place: "Ford" }
    })
  })
}

test "a struck referral keeps the name of the body to ask, and a refusal saves nothing" {
  play(() => {
    (ann, bo) = mill_lane()
    _ = bo.send(reply(the_lamp, county, "2027-02-01", :referred(district)))
    bo.send(Server.entries.strike(the_lamp, 0, ""))
    both = BodyDetails { name: "Mr Slope", contact: Contact { phone: "01632 960666" } }
    expect_left_to_clerk(() => correct_body(ann, district, body => { body = both }))
    expect saved_body(ann, district) == BodyDetails { name: "District" }

    moved = ThingDetails { name: "Lamp 4", kind: :sign, place: "High Street" }
    expect_left_to_clerk(() => correct_lamp(ann, lamp => { lamp = moved }))
    expect saved_lamp(ann) == ThingDetails { name: "Lamp 4", kind: :lamp, place: "Mill Lane" }
  })
}

test "a form that was open before someone else's reply can't rename its body" with test_tabs {
  play(() => {
    (ann, bo) = mill_lane()
    tab = ann.open_tab("/bodies")
    tab.click("Edit County")
    tab.type("Name", "Mr Slope")
    _ = bo.send(reply(the_lamp, county, "2027-02-01", ours))
    scenarios.wait(each(0s, 5s))
    tab.click("Save")
    expect open_tab("/things/1", browser: "resident").texts(css(".answer h2")) == ["County"]
    expect tab.has_text(css(".form-error"), "Ask the clerk.")

    // She can take the name back, and go on with the rest.
    tab.type("Name", "County")
    tab.type("Phone", "01632 960001")
    tab.click("Save")
    expect saved_body(ann, county).contact.phone == "01632 960001"
  })
}

// The labels of the open form's fields that can't be changed.
fn fixed_fields(tab: BrowserTab) -> List<Str> {
  ["Name", "Phone", "What is it?", "Kind", "Where is it?"].filter(label => {
    tab.is_visible(role(:field, label))
      and tab.attribute(role(:field, label), "readonly") is not none
  })
}

test "a body's form says beforehand when its name is left to the clerk" with test_tabs {
  play(() => {
    (ann, bo) = mill_lane()
    _ = bo.send(reply(the_lamp, county, "2027-02-01", ours))
    _ = ann.send(reply(the_lamp, district, "2027-02-01", :declined))
    tab = ann.open_tab("/bodies")
    tab.click("Edit County")
    expect tab.texts(css("dialog .alert"))
      == ["Someone else's entry names this body, so only the clerk can change its name."]
    expect fixed_fields(tab) == ["Name"]
    tab.type("Phone", "01632 960001")
    tab.click("Save")
    expect saved_body(ann, county)
      == BodyDetails { name: "County", contact: Contact { phone: "01632 960001" } }

    office = signed_in("clerk").open_tab("/bodies")
    for (free, button) in [(tab, "Edit District"), (office, "Edit County")] {
      free.click(button)
      expect free.count(css("dialog .alert")) == 0 and fixed_fields(free).is_empty()
    }
  })
}

fn lamp_form(client: TestClient) -> BrowserTab {
  tab = client.open_tab("/things/1")
  tab.click("More")
  tab.click("Edit details")
  tab
}

test "a thing's form says when its name and place are left to the clerk" with test_tabs {
  play(() => {
    (ann, bo) = mill_lane()
    _ = ann.send(reply(the_lamp, county, "2027-02-01", ours))
    tab = lamp_form(ann)
    expect tab.count(css("dialog .alert")) == 0 and fixed_fields(tab).is_empty()

    _ = bo.send(reply(the_lamp, county, "2027-02-02", :asked))
    notice = "Someone else has recorded an entry about this, so only the clerk can change its name or place."
    expect scenarios.becomes_true(5s, () => tab.texts(css("dialog .alert")) == [notice])
    expect fixed_fields(tab) == ["What is it?", "Where is it?"]
    tab.type("Kind", "sign")
    tab.click("Save")
    expect saved_lamp(ann) == ThingDetails { name: "Lamp 4", kind: :sign, place: "Mill Lane" }

    office = lamp_form(signed_in("clerk"))
    expect office.count(css("dialog .alert")) == 0 and fixed_fields(office).is_empty()
  })
}
