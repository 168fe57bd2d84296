import test_tabs { css }
import server/scenarios { anonymous }
import ./account { signed_in }
import ./helpers { add_body, add_thing, reply }
import ./main { play }
import ./people { councillor }
import ./village { village }
import ./entries

with scenarios

test "a councillor adds a body, is told of a mistake, and corrects it later" with test_tabs {
  play(() => {
    tab = councillor("Ann").open_tab("/bodies")
    tab.click("Add a body")
    tab.type("Name", "County")
    tab.type("Phone", "ring Dave")
    tab.click("Add")
    expect tab.is_visible("Enter one phone number, such as 01632 960123.")
    tab.type("Phone", "01632 960001")
    tab.click("Add")
    expect tab.has_text(css("tbody"), "01632 960001")

    tab.click("Edit County")
    tab.type("Phone", "01632 960002")
    tab.click("Save")
    expect tab.has_text(css("tbody"), "01632 960002")
  })
}

test "a body isn't listed twice, however its name is typed" {
  play(() => {
    (ann, bo) = (councillor("Ann"), councillor("Bo"))
    _ = add_body(ann, "County")
    expect add_body(bo, "county ") fails e and e.message == "County is already listed."

    _ = add_body(ann, "Hiram's Trust")
    expect add_body(bo, "Hiram’s  Trust") fails e
      and e.message == "Hiram's Trust is already listed."

    district = add_body(bo, "District")
    was = copy bo.send(Server.bodies.list())[1].details
    renaming = Edit.of(was, BodyDetails { ..was, name: "COUNTY" })
    expect bo.send(Server.bodies.correct(district, renaming)) fails e and e.kind is :invalid
  })
}

test "a name that's pasted from a letter is the same body as the one that was typed" {
  play(() => {
    ann = councillor("Ann")
    _ = add_body(ann, "Hiram's Trust")
    for pasted in ["Hiram's\u{a0}Trust", "Hiram's Trust\u{200b}", "Hiram‘s Trust"] {
      expect add_body(ann, pasted) fails e and e.message == "Hiram's Trust is already listed."
    }
  })
}

test "only the clerk, or whoever added a body, can correct it" with test_tabs {
  play(() => {
    (county, bo) = (add_body(councillor("Ann"), "County"), councillor("Bo"))
    was = copy bo.send(Server.bodies.list())[0].details
    correction = Server.bodies.correct(county, Edit.of(was, BodyDetails { ..was, name: "Shire" }))
    expect not bo.open_tab("/bodies").is_visible("Edit County")
    expect bo.send(correction) fails e and e.message.starts_with("Only the clerk")
    expect signed_in("clerk").send(correction).name == "Shire"
    expect anonymous().send(Server.bodies.list()) fails e and e.kind is :signed_out
  })
}

test "each body's score counts only its latest replies" with test_tabs {
  play(() => {
    tab = village().0.open_tab("/bodies")

    // The rows are the county, the trust, the drainage board, the district and the water company.
    // The county's first answer about the Post Office lamp was no.
    expect tab.texts(css("tbody td:nth-child(3)")) == ["1", "1", "1", "1", "0"]
    expect tab.texts(css("tbody td:nth-child(4)")) == ["0", "1", "0", "0", "0"]
    expect tab.texts(css("tbody td:nth-child(5)")) == ["2", "1", "0", "2", "1"]
    expect tab.texts(css("tbody td:nth-child(6)")) == ["1", "0", "0", "1", "0"]
  })
}

test "the clerk removes a body that was added by mistake, and its id isn't reused" with test_tabs {
  play(() => {
    ann = councillor("Ann")
    (lamp, mistake) = (add_thing(ann, "Lamp"), add_body(ann, "Cuonty"))
    removing = Server.bodies.remove(mistake, Seen.of(BodyDetails { name: "Cuonty" }))
    expect ann.send(removing) fails e and e.kind is :forbidden

    tab = signed_in("clerk").open_tab("/bodies")
    tab.click("Edit Cuonty")
    tab.click("Remove it")
    expect ann.send(Server.bodies.list()).is_empty() and add_body(ann, "County") != mistake
    expect ann.send(reply(lamp, mistake, "2027-02-01", :declined)) fails e
      and e.message == "That body is no longer listed. Choose another."
  })
}

test "a body stays once any entry has pointed to it, even one that's struck" {
  play(() => {
    clerk = signed_in("clerk")
    (lamp, county, trust) =
      (add_thing(clerk, "Lamp"), add_body(clerk, "County"), add_body(clerk, "Trust"))
    _ = clerk.send(reply(lamp, county, "2027-02-01", :referred(trust)))
    clerk.send(Server.entries.strike(lamp, 0, ""))
    expect clerk.send(Server.bodies.list()).all(body => not body.may_remove)
    expect clerk.send(Server.bodies.remove(trust, Seen.of(BodyDetails { name: "Trust" }))) fails e
      and e.message == "An entry names Trust, so it has to stay listed."
  })
}
