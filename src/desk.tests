import test_tabs { BrowserTab, css, open_tab }
import server/scenarios { anonymous, becomes_true, wait }
import ./account { sign_in_by_form, signed_in }
import ./helpers { add_thing, reply }
import ./main { play }
import ./things
import ./verdict { ours }
import ./village {
  county, district, drainage, gully, hedge, housing_trust, post_office_lamp, village, water,
}

with scenarios

fn tray(tab: BrowserTab, id: Str) -> List<Text> { tab.texts(css("#tray-{id} h3")) }
fn steps_in(tab: BrowserTab, id: Str) -> List<Text> { tab.texts(css("#tray-{id} .steps p")) }

test "the clerk sees circles, double claims, whom to ask next and who is late" with test_tabs {
  play(() => {
    _ = village()
    tab = signed_in("clerk").open_tab("/desk")
    expect tab.is_visible("6 things have no contact yet.")
    expect tab.texts(css(".tallies strong")) == ["1", "1", "3", "1", "1"]

    expect tray(tab, "circles") == ["Gully that floods"]
    expect steps_in(tab, "circles")[0]
      == "Silverbridge District Council → Barset County Council → Wessex Vale Water → back to Silverbridge District Council"
    expect steps_in(tab, "claims")
      == ["Hiram's Housing Trust and Silverbridge District Council each say it's their job."]

    expect tray(tab, "to_ask") == ["Gully that floods", "Bus shelter", "Lamp by the garages"]
    expect steps_in(tab, "to_ask") == [
      "Try Lower Eve Drainage Board, which looks after 1 other thing of this kind.",
      "Ask Silverbridge District Council, as Barset County Council suggested.",
      "Try Barset County Council, which looks after 1 other thing of this kind.",
    ]

    expect steps_in(tab, "waiting") == [
      "Barset County Council was asked 42 days ago. Overdue",
      "Silverbridge District Council was asked 7 days ago.",
    ]
    expect tray(tab, "no_lead") == ["Fingerpost"]
  })
}

test "a reply is overdue after four weeks, even on a desk that was left open" with test_tabs {
  play(() => {
    (ann, _) = village()
    _ = ann.send(reply(gully, drainage, "2027-02-01", :asked))
    tab = ann.open_tab("/desk")
    expect steps_in(tab, "waiting")[..1] == ["Lower Eve Drainage Board was asked 28 days ago."]
    tab.hide()
    wait(15h + 5m)
    tab.show()
    expect steps_in(tab, "waiting")[..1]
      == ["Lower Eve Drainage Board was asked 29 days ago. Overdue"]
  })
}

test "a thing leaves the trays when it's settled, and its circle is still on view" with test_tabs {
  play(() => {
    (ann, _) = village()
    tab = signed_in("clerk").open_tab("/desk")
    _ = ann.send(reply(gully, drainage, "2027-02-25", ours))
    expect becomes_true(5s, () => tab.is_visible("5 things have no contact yet."))
    expect tab.texts(css(".tallies strong")) == ["0", "1", "2", "1", "1"]
    wait(1s)
    tab.click("Settled, though others still point in a circle (1)")
    expect tray(tab, "settled") == ["Gully that floods"]
  })
}

test "the likeliest body has the most things of the kind, and hasn't been asked" {
  play(() => {
    (ann, _) = village()
    for i, body in [county, water, water, housing_trust, housing_trust, housing_trust] {
      _ = ann.send(reply(add_thing(ann, "Road {i}", :road), body, "2027-02-01", ours))
    }

    pothole = add_thing(ann, "Pothole", :road)
    _ = ann.send(reply(pothole, housing_trust, "2027-02-01", :declined))
    [.., case] = ann.send(Server.desk.cases()) else never
    expect case.steps.map(step => (step.purpose, step.to[0].id)) == [(:try_likely(2), water)]
    expect case.untried.size == 4 and not case.untried.has("Hiram's Housing Trust")

    _ = ann.send(reply(pothole, county, "2027-02-02", :referred(district)))
    [.., referred] = ann.send(Server.desk.cases()) else never
    expect referred.steps.map(step => step.to[0].id) == [district]
  })
}

test "the desk is for the council, and starts clear" with test_tabs {
  play(() => {
    expect anonymous().send(Server.desk.cases()) fails e and e.kind is :signed_out
    tab = open_tab("/")
    tab.click("Council sign-in")
    sign_in_by_form(tab, "clerk", "a-password")
    expect tab.texts(css(".tallies strong")) == ["0", "0", "0", "0", "0"]
    expect tab.has_text(css(".empty"), "The desk is clear.")
  })
}

test "no body is suggested from a withdrawn thing, from oddments, or for a double claim" {
  play(() => {
    (ann, _) = village()
    signed_in("clerk").send(Server.things.set_withdrawn(post_office_lamp, true))
    _ = ann.send(reply(add_thing(ann, "Flagpole", :other), water, "2027-02-01", ours))
    _ = ann.send(reply(add_thing(ann, "Oak", :hedge), water, "2027-02-01", ours))
    _ = add_thing(ann, "Pond", :other)

    cases = ann.send(Server.desk.cases())
    no_lead = cases.filter(case => case.steps.is_empty()).map(case => case.listing.details.name)
    expect no_lead == ["Lamp by the garages", "Fingerpost", "Pond"]
    claimed = cases.first_where(case => case.id == hedge) else never
    expect claimed.steps.map(step => step.purpose) == [:settle_claims]
  })
}

test "a thing with a circle and a body to ask is in both trays, and is called a circle"
    with test_tabs {
  play(() => {
    (ann, _) = village()
    _ = ann.send(reply(gully, housing_trust, "2027-02-25", :referred(drainage)))
    tab = ann.open_tab("/desk")
    expect tray(tab, "circles") == ["Gully that floods"]
    expect steps_in(tab, "to_ask")[0]
      == "Ask Lower Eve Drainage Board, as Hiram's Housing Trust suggested."

    resident = open_tab("/?search=gully", browser: "resident")
    expect resident.texts(css(".who .badge")) == ["Going in circles"]
  })
}
