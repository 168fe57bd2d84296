// How long a body has kept the parish waiting, once it's been asked more than once.
import test_tabs { BrowserTab, css, open_tab }
import server/scenarios
import ./entries
import ./helpers { reply }
import ./main { play }
import ./mill_lane { county, mill_lane, the_lamp }

with scenarios

fn waits(tab: BrowserTab) -> List<Text> { tab.texts(css(".steps p")) }

test "a reminder doesn't hide a late reply" with test_tabs {
  play(() => {
    (ann, _) = mill_lane()
    _ = ann.send(reply(the_lamp, county, "2026-06-01", :asked))
    tab = ann.open_tab("/desk")
    expect waits(tab) == ["County was asked 273 days ago. Overdue"]
    tab.click("Draft a letter to County about Lamp 4")
    tab.click("I've sent it")
    chased = "County was asked 273 days ago, and was last reminded today. Overdue"
    expect waits(tab) == [chased] and waits(ann.open_tab("/things/1")) == [chased]

    tab.click("Draft a letter to County about Lamp 4")
    expect tab.value("Letter").contains("We asked you about this on 1 June 2026,")
    resident = open_tab("/things/1", browser: "resident")
    expect resident.texts(css(".stop p")) == ["Asked on 1 June 2026, and hasn't replied since"]
  })
}

test "the wait is from the first enquiry after the last reply, and follows strikes" with test_tabs {
  play(() => {
    (ann, _) = mill_lane()
    _ = ann.send(reply(the_lamp, county, "2026-12-01", :asked))
    _ = ann.send(reply(the_lamp, county, "2026-12-10", :declined))
    for day in ["2027-02-20", "2027-02-01"] { _ = ann.send(reply(the_lamp, county, day, :asked)) }

    reminded = "and was last reminded on 20 February 2027."
    expect waits(ann.open_tab("/desk")) == ["County was asked 28 days ago, {reminded}"]
    ann.send(Server.entries.strike(the_lamp, 1, ""))
    expect waits(ann.open_tab("/desk")) == ["County was asked 90 days ago, {reminded} Overdue"]
    ann.send(Server.entries.strike(the_lamp, 0, ""))
    expect waits(ann.open_tab("/desk")) == ["County was asked 28 days ago, {reminded}"]
    ann.send(Server.entries.strike(the_lamp, 2, ""))
    expect waits(ann.open_tab("/desk")) == ["County was asked 28 days ago."]
  })
}
