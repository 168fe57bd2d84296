import test_tabs { css, open_tab }
import server/scenarios { anonymous }
import ./account { signed_in }
import ./main { play }
import ./people { councillor }

with scenarios

test "the clerk names the parish, and residents are told how to reach them" with test_tabs {
  play(() => {
    tab = signed_in("clerk").open_tab("/")
    tab.click("Parish")
    tab.type("Parish name", "Plumstead")
    tab.type("Clerk's phone", "01632 960100")
    tab.click("Save")

    resident = open_tab("/", browser: "resident")
    expect resident.has_text(css(".hero"), "in Plumstead,")
    expect resident.has_text(css(".colophon"), "Kept by Plumstead Parish Council.")
    expect resident.texts(css(".colophon a")) == ["01632 960100"]
  })
}

test "nobody else can change the parish's details" with test_tabs {
  play(() => {
    (ann, saving) = (
      councillor("Ann"),
      Server.parish.save(Edit.of(ParishDetails {}, ParishDetails { name: "Mine" })),
    )
    expect not ann.open_tab("/parish").is_visible("Save")
    expect ann.send(saving) fails e and e.kind is :forbidden
    expect anonymous().send(saving) fails e and e.kind is :signed_out
  })
}
