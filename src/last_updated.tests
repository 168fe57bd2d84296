// The line that says when a thing was last updated, as each reader sees it.
import calls { Edit }
import test_tabs { BrowserTab, css, open_tab }
import time
import server/scenarios { TestClient, wait }
import ../share/contacts { Contact }
import ./account { signed_in }
import ./bodies
import ./entries
import ./helpers { add_body, add_thing, letter, reply }
import ./main { play }
import ./notes
import ./page_helpers { draft_to, printout }
import ./people { councillor }
import ./records { BodyDetails, BodyId, ThingDetails, ThingId }
import ./things
import ./verdict { ours }

with scenarios

const county = BodyId(1)
const district = BodyId(2)

const lamp_1 = ThingId(1)
const lamp_2 = ThingId(2)
const lamp_3 = ThingId(3)

// County has accepted the first of three lamps. Returns Ann and Bo.
fn three_lamps() -> (TestClient, TestClient) {
  (ann, bo) = (councillor("Ann"), councillor("Bo"))
  _ = (add_body(ann, "County"), add_body(ann, "District"))
  for number in 1..=3 { _ = add_thing(ann, "Lamp {number}", place: "Mill Lane") }
  _ = ann.send(reply(lamp_1, county, "2027-02-20", ours))
  (ann, bo)
}

fn resident() -> BrowserTab { open_tab("/", browser: "resident") }

// Each lamp's card and its page have just this date, or no such line if it's "".
fn expect_dates(tab: BrowserTab, days: [Str]) {
  for i, day in days {
    lines: List<Text> = if day == "" { [] } else { ["Last updated {day}"] }
    tab.visit("/")
    expect tab.texts(css(".listings > li:nth-child({i + 1}) .updated")) == lines
    tab.click(css(".listings > li:nth-child({i + 1}) a"))
    expect tab.address() == "/things/{i + 1}" and tab.texts(css("hgroup .updated")) == lines
  }
}

test "a thing's card and its page have its letter's date, on screen and on paper" with test_tabs {
  play(() => {
    (ann, _) = three_lamps()
    tab = resident()
    for reader in [tab, ann.open_tab("/")] { expect_dates(reader, ["20 February 2027", "", ""]) }
    for address in ["/", "/things/1"] {
      tab.visit(address)
      expect printout(tab).contains("Last updated 20 February 2027")
    }
  })
}

test "an old letter doesn't change the date, and a later enquiry does" with test_tabs {
  play(() => {
    ((_, bo), tab) = (three_lamps(), resident())
    _ = bo.send(reply(lamp_1, district, "2026-11-03", :declined))
    expect_dates(tab, ["20 February 2027"])
    _ = bo.send(reply(lamp_1, district, "2027-02-25", :asked))
    expect_dates(tab, ["25 February 2027"])
    expect tab.screen().contains("They accepted it on 20 February 2027.")
  })
}

test "a letter about many things dates each of them, and no other" with test_tabs {
  play(() => {
    ((ann, _), tab) = (three_lamps(), resident())
    _ = ann.send(letter([lamp_1, lamp_2], district, "2027-02-10", :declined))
    expect_dates(tab, ["20 February 2027", "10 February 2027", ""])

    desk = ann.open_tab("/letters/new?tick=2&tick=3")
    draft_to(desk, "County")
    desk.click("I've sent it")
    expect_dates(tab, ["20 February 2027", "1 March 2027", "1 March 2027"])
  })
}

test "a letter about one thing that's sent today moves its date on" with test_tabs {
  play(() => {
    three_lamps().0.send(Server.entries.record_asking(lamp_1, [county, district]))
    expect_dates(resident(), ["1 March 2027", "", ""])
  })
}

test "correcting details, taking a thing out and putting it back aren't updates" with test_tabs {
  play(() => {
    (_, clerk) = (three_lamps(), signed_in("clerk"))
    lamp = ThingDetails { name: "Lamp 1", kind: :lamp, place: "Mill Lane" }
    renamed = ThingDetails { ..lamp, name: "Lamp 1a" }
    _ = clerk.send(Server.things.correct(lamp_1, Edit.of(lamp, renamed)))
    body = BodyDetails { name: "County" }
    contact = Contact { phone: "01632 960001" }
    _ = clerk.send(Server.bodies.correct(county, Edit.of(body, BodyDetails { ..body, contact })))
    for is_out in [true, false] { clerk.send(Server.things.set_withdrawn(lamp_1, is_out)) }
    for tab in [clerk.open_tab("/"), resident()] { expect_dates(tab, ["20 February 2027", "", ""]) }
  })
}

// ## Working notes and strikes

test "a working note is an update for the council alone, until it's struck" with test_tabs {
  play(() => {
    (ann, bo) = three_lamps()
    (anns, bos) = (ann.open_tab("/things/1"), bo.open_tab("/"))
    anns.type("New note", "Ring Jim")
    anns.click("Add note")
    expect_dates(bos, ["1 March 2027", "", ""])
    expect_dates(resident(), ["20 February 2027", "", ""])
    anns.click("Strike the note: Ring Jim")
    anns.click("Strike it")
    expect_dates(bos, ["20 February 2027", "", ""])
  })
}

test "a strike is an update for the council, and leaves residents no trace" with test_tabs {
  play(() => {
    (ann, _) = three_lamps()
    tabs = [ann.open_tab("/"), resident()]
    _ = ann.send(reply(lamp_2, county, "2027-02-12", :declined))
    for tab in tabs { expect_dates(tab, ["20 February 2027", "12 February 2027"]) }
    ann.send(Server.entries.strike(lamp_2, 0, "The wrong lamp"))
    expect_dates(tabs[0], ["20 February 2027", "1 March 2027"])
    expect_dates(tabs[1], ["20 February 2027", ""])
  })
}

test "half past midnight in summer is the new day, as it is in England" with test_tabs {
  play(() => {
    _ = three_lamps()
    wait((time.parse("2027-06-30T23:30:00Z") else never) - Clock.now())
    ann = signed_in("ann")
    ann.send(Server.notes.add(lamp_3, "Still dark"))
    ann.send(Server.entries.strike(lamp_1, 0, "The wrong lamp"))
    expect_dates(ann.open_tab("/"), ["1 July 2027", "", "1 July 2027"])
  })
}

test "the council's printouts have the residents' dates, or none" with test_tabs {
  set_time_limit(2m)
  play(() => {
    (ann, _) = three_lamps()
    for lamp in [lamp_1, lamp_2] { ann.send(Server.notes.add(lamp, "Ring Jim")) }
    _ = ann.send(reply(lamp_3, county, "2027-02-12", :declined))
    ann.send(Server.entries.strike(lamp_3, 0, "The wrong lamp"))
    (anns, residents) = (ann.open_tab("/"), resident())
    for address in ["/", "/things/1", "/things/2", "/things/3"] {
      for tab in [anns, residents] { tab.visit(address) }
      (screen, paper) = (anns.screen(), printout(anns))
      expect screen.contains("Last updated 1 March 2027")
        and not screen.contains("Last updated 20 February 2027")
      expect paper == printout(residents) and not paper.contains("March")
      expect paper.contains("Last updated 20 February 2027") == (address is "/" | "/things/1")
    }
  })
}

test "a card keeps up with its page after going back, and after signing out" with test_tabs {
  play(() => {
    tab = three_lamps().0.open_tab("/")
    tab.click("Lamp 1")
    tab.type("New note", "Ring Jim")
    tab.click("Add note")
    expect tab.texts(css(".updated")) == ["Last updated 1 March 2027"]
    tab.back()
    expect tab.texts(css(".updated")) == ["Last updated 1 March 2027"]
    tab.click("Account menu")
    tab.click("Sign out")
    expect tab.texts(css(".updated")) == ["Last updated 20 February 2027"]
  })
}
