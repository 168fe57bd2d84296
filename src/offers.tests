// The desk's offer of one letter to a body.
import test_tabs { BrowserTab, css }
import server/scenarios { wait }
import ./helpers { contacts_given, letter, reply }
import ./high_street {
  county, district, drain, entry_counts, high_street, housing, lamp_1, lamp_2, lamp_3, lamp_4,
  lamps,
}
import ./main { play }
import ./page_helpers { begin_reply, next_steps_for, report, tick_box, ticked }
import ./verdict { ours }

with scenarios

fn offers(tab: BrowserTab) -> List<Text> { tab.texts(css("#offers li > div")) }

// The lines of the draft that list its things.
fn draft(tab: BrowserTab) -> List<Text> {
  tab.click("Draft a letter")
  tab.value("Letter").lines().filter(line => line.starts_with("- ")).map(line => Text(line))
}

test "the desk offers one letter to a body, and its reply is recorded as one" with test_tabs {
  play(() => {
    (ann, bo) = high_street()
    _ = ann.send(reply(lamp_1, county, "2026-12-01", :asked))
    _ = ann.send(reply(lamp_2, county, "2027-02-20", :asked))
    for thing in [lamp_3, drain] {
      _ = ann.send(reply(thing, district, "2027-02-01", :referred(county)))
    }

    _ = ann.send(reply(drain, county, "2027-02-02", :referred(district)))

    tab = ann.open_tab("/desk")
    expect offers(tab) == ["County 3 things, of which 1 wait isn't overdue"]
    expect tab.is_visible("Draft a letter to District and County about Drain")
    expect tab.is_visible("Draft a letter to County about Lamp 1")
    tab.click("Write one letter to County")
    expect ticked(tab) == ["Lamp 1 No. 1 · High Street", "Lamp 3 No. 3 · High Street"]
    tab.click(tick_box("Lamp 4"))
    expect draft(tab) == [
      "- No. 1, Lamp 1 (High Street). We asked you on 1 December 2026, and have no record of a reply since.",
      "- No. 3, Lamp 3 (High Street). District referred us to you.",
      "- No. 4, Lamp 4 (Mill Lane).",
    ]

    tab.click("I've sent it")
    expect tab.address() == "/desk" and report(tab) == ["3 entries recorded for County"]
    expect tab.texts(css("#tray-waiting .steps p")) == [
      "County was asked 90 days ago, and was last reminded today. Overdue",
      "County was asked 9 days ago.",
      "County was asked today.",
      "County was asked today.",
    ]
    expect entry_counts(ann) == [2, 1, 2, 1, 2]

    bos = bo.open_tab("/letters/new")
    bos.click("Tick all that County owes a reply about")
    expect bos.is_visible("4 ticked")
    bos.click(tick_box("Lamp 2"))
    begin_reply(bos, "2027-03-01", "It's their job")
    bos.click("Record")
    expect contacts_given() == ["County", "", "County", "County", ""]
    expect next_steps_for(bo, lamp_2) == ["County was asked 9 days ago."]
  })
}

test "a sent letter is about what was drafted, even if the desk has changed" with test_tabs {
  play(() => {
    (ann, bo) = high_street()
    _ = ann.send(letter([lamp_1, lamp_2], district, "2027-02-01", :referred(county)))
    tab = ann.open_tab("/desk")
    tab.click("Write one letter to County")
    expect draft(tab).size == 2
    text = tab.value("Letter")
    _ = bo.send(reply(lamp_2, county, "2027-02-25", ours))
    _ = bo.send(reply(lamp_3, district, "2027-02-25", :referred(county)))
    wait(2s)
    expect tab.value("Letter") == text
    tab.click("I've sent it")
    expect entry_counts(ann) == [2, 3, 1, 0, 0] and contacts_given() == ["", "County", "", "", ""]

    tab.click("See the letter")
    tab.click("Strike the whole letter")
    expect tab.is_visible("2 entries will go.")
    tab.click("Strike it")
    expect next_steps_for(ann, lamp_1) == ["Ask County, as District suggested."]
  })
}

test "a body to try is offered a letter, but not rival claimants, or about one thing"
    with test_tabs {
  play(() => {
    (ann, _) = high_street()
    expect offers(ann.open_tab("/desk")) == []
    for body in [district, housing] {
      _ = ann.send(letter([lamp_1, lamp_2], body, "2027-02-01", :accepted))
    }

    _ = ann.send(reply(drain, housing, "2026-12-01", :asked))
    expect offers(ann.open_tab("/desk")) == []

    _ = ann.send(reply(lamp_1, housing, "2027-02-02", :declined))
    tab = ann.open_tab("/desk")
    expect offers(tab) == ["District 2 things"]
    tab.click("Write one letter to District")
    expect ticked(tab) == ["Lamp 3 No. 3 · High Street", "Lamp 4 No. 4 · Mill Lane"]
  })
}

test "a wait starts ticked once it's over 28 days, and the desk's things are listed first"
    with test_tabs {
  play(() => {
    (ann, _) = high_street()
    _ = ann.send(reply(drain, county, "2027-01-31", :asked))
    _ = ann.send(reply(lamp_4, county, "2027-02-01", :asked))
    tab = ann.open_tab("/desk")
    tab.click("Write one letter to County")
    expect ticked(tab) == ["Drain No. 5 · High Street"]
    tab.click(tick_box("Drain"))
    expect tab.texts(css(".tick small")).map(line => Text(line[..5]))
      == ["No. 4", "No. 5", "No. 1", "No. 2", "No. 3"]
    expect tab.count(css(".awaited")) == 2 and tab.is_disabled("Draft a letter")
  })
}
