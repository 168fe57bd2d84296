import test_tabs { css }
import server/scenarios { anonymous }
import ./account { signed_in }
import ./helpers { add_body }
import ./main { play }
import ./people { councillor }

with scenarios

test "a councillor adds a body, is told of a mistake, and corrects it later" with test_tabs {
  play(() => {
    tab = councillor("Ann").open_tab("/bodies")
    tab.click("Add a body")
    tab.type("Name", "County")
    tab.type("Phone", "ring Dave")
    tab.click("Add")
    expect tab.is_visible("Enter one phone number, such as 01632 960123.")
    tab.type("Phone", "01632 960001")
    tab.click("Add")
    expect tab.has_text(css("tbody"), "01632 960001")

    tab.click("Edit County")
    tab.type("Phone", "01632 960002")
    tab.click("Save")
    expect tab.has_text(css("tbody"), "01632 960002")
  })
}

test "a body isn't listed twice, however its name is typed" {
  play(() => {
    (ann, bo) = (councillor("Ann"), councillor("Bo"))
    _ = add_body(ann, "County")
    expect add_body(bo, "county ") fails e and e.message == "County is already listed."

    district = add_body(bo, "District")
    was = copy bo.send(Server.bodies.list())[1].details
    renaming = Edit.of(was, BodyDetails { ..was, name: "COUNTY" })
    expect bo.send(Server.bodies.correct(district, renaming)) fails e and e.kind is :invalid
  })
}

test "only the clerk, or whoever added a body, can correct it" with test_tabs {
  play(() => {
    (county, bo) = (add_body(councillor("Ann"), "County"), councillor("Bo"))
    was = copy bo.send(Server.bodies.list())[0].details
    correction = Server.bodies.correct(county, Edit.of(was, BodyDetails { ..was, name: "Shire" }))
    expect not bo.open_tab("/bodies").is_visible("Edit County")
    expect bo.send(correction) fails e and e.message.starts_with("Only the clerk")
    expect signed_in("clerk").send(correction).name == "Shire"
    expect anonymous().send(Server.bodies.list()) fails e and e.kind is :signed_out
  })
}
