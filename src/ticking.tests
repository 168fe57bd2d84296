// Choosing the things that a letter is about.
import test_tabs { BrowserTab, css, open_tab }
import server/scenarios { anonymous, becomes_true, wait }
import ./account { signed_in }
import ./bodies
import ./helpers { letter, reply }
import ./high_street { county, district, drain, high_street, lamp_1, lamp_2, lamp_3, lamp_4, lamps }
import ./main { play }
import ./page_helpers { tick_box, tick_count, ticked }
import ./things
import ./verdict { ours }

with scenarios

test "ticks last through a change of search and a reload, and each thing counts once"
    with test_tabs {
  play(() => {
    tab = high_street().1.open_tab("/")
    tab.type("Search", "high street")
    tab.click("One letter about many")
    expect tick_count(tab) == "0 ticked" and tab.is_visible("Tick all that match (4)")
    tab.click("Lamps")
    tab.click(tick_box("Lamp 2"))
    tab.click("Tick all that match (3)")
    tab.type("Search", "mill")
    expect tick_count(tab) == "3 ticked" and ticked(tab) == []
    tab.click(tick_box("Lamp 4"))
    tab.reload()
    expect tick_count(tab) == "4 ticked" and ticked(tab) == ["Lamp 4 No. 4 · Mill Lane"]
    tab.click(tick_box("Lamp 4"))
    expect tick_count(tab) == "3 ticked"
    tab.click("Untick all")
    expect tick_count(tab) == "0 ticked"
  })
}

test "one press ticks all that a body owes a reply about, whatever the search" with test_tabs {
  play(() => {
    (ann, _) = high_street()
    _ = ann.send(letter(lamps, county, "2027-02-01", :asked))
    _ = ann.send(reply(drain, district, "2027-02-01", :asked))
    _ = ann.send(reply(lamp_1, county, "2027-02-02", :declined))
    _ = ann.send(reply(lamp_2, district, "2027-02-02", ours))
    signed_in("clerk").send(Server.things.set_withdrawn(lamp_3, true))
    tab = ann.open_tab("/letters/new?search=drain")
    expect tab.texts(css(".owed")) == ["County (2)", "District (1)"]
    tab.click("Tick all that County owes a reply about")
    tab.type("Search", "")
    expect ticked(tab) == ["Lamp 2 No. 2 · High Street", "Lamp 4 No. 4 · Mill Lane"]
  })
}

test "a ticked thing that's taken out stays on view until it's unticked" with test_tabs {
  play(() => {
    tab = high_street().0.open_tab("/letters/new?tick=1&tick=4&tick=4&tick=99")
    signed_in("clerk").send(Server.things.set_withdrawn(lamp_4, true))
    expect becomes_true(5s, () => ticked(tab)[0] == "Lamp 4 Taken out No. 4 · Mill Lane")
    expect tick_count(tab) == "2 ticked"
    wait(1s)
    tab.click(tick_box("Lamp 4"))
    expect tick_count(tab) == "1 ticked" and tab.count(css(".tick")) == 4
  })
}

test "on a phone the count stays in view, clear of the nav, and each row is easy to hit"
    with test_tabs {
  play(() => {
    tab = high_street().0.open_tab("/letters/new?tick=1")
    tab.resize(360, 640)
    (bar, nav) = (tab.bounding_box(css(".tick-bar")), tab.bounding_box(css(".shell nav")))
    expect bar.y > 0.0
      and bar.y + bar.height <= nav.y
      and not tab.overflows_horizontally(css("main"))
    expect tab.bounding_boxes(css(".tick")).all(row => row.height >= 44.0 and row.width >= 300.0)
  })
}

test "a resident can't tick anything" with test_tabs {
  play(() => {
    _ = high_street()
    expect not open_tab("/").is_visible("One letter about many")
    expect open_tab("/letters/new").count(css(".tick")) == 0
    expect anonymous().send(Server.bodies.owed()) fails e and e.kind is :signed_out
  })
}
