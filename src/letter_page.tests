// Looking back on a letter, and striking it.
import tasks
import test_tabs { BrowserTab, css, open_tab }
import server/scenarios { anonymous }
import ./account { signed_in }
import ./bulk_letters { Item, Shared }
import ./directory
import ./entries
import ./helpers { add_body, add_thing, contacts_given, letter, reply }
import ./high_street { county, drain, high_street, housing, lamp_1, lamp_2, lamp_3, lamp_4, lamps }
import ./main { play }
import ./people { councillor }
import ./things
import ./verdict { ours }

with scenarios

fn rows(tab: BrowserTab) -> List<Text> {
  tab.texts(css("tbody td")).chunks(4).map(row => row.join(" | "))
}

test "an entry leads the council to its letter's things, with each one's answer and standing"
    with test_tabs {
  play(() => {
    (ann, bo) = high_street()
    items = [
      Item { thing: lamp_4, answer: :referred(housing) },
      Item { thing: lamp_3, answer: :declined },
      Item { thing: lamp_2 },
      Item { thing: lamp_1 },
    ]
    date = time.Date.of(2027, 2, 20) else never
    shared = Shared {
      body: county,
      date,
      answer: :accepted,
      words: "See our list",
      reference: "SL/14",
    }

    _ = bo.send(Server.bulk_letters.record(items, shared))
    _ = ann.send(reply(lamp_1, county, "2027-02-25", :declined))
    bo.send(Server.entries.strike(lamp_2, 0, ""))
    signed_in("clerk").send(Server.things.set_withdrawn(lamp_3, true))

    tab = ann.open_tab("/things/1")
    tab.click("From a letter about 4 things")
    expect tab.texts(css("h1")) == ["Reply from County"]
    expect tab.is_visible("Dated 20 February 2027, about 4 things. Recorded by Bo on 1 March 2027.")
    expect tab.is_visible("See our list") and tab.is_visible("Their reference: SL/14")
    expect rows(tab) == [
      "Lamp 1 High Street | 1 | It's their job | Replaced",
      "Lamp 2 High Street | 2 | It's their job | Struck",
      "Lamp 3 Taken out High Street | 3 | It isn't their job | Stands",
      "Lamp 4 Mill Lane | 4 | Ask Housing | Stands",
    ]

    expect not open_tab("/things/1", browser: "resident").screen().contains("letter")
    expect anonymous().send(Server.letter_page.show(LetterId(1))) fails e and e.kind is :signed_out
    expect ann.send(Server.letter_page.show(LetterId(2))) fails e and e.kind is :not_found
  })
}

test "an entry from a letter about one thing is like any other" {
  play(() => {
    (ann, _) = high_street()
    _ = ann.send(letter([drain], county, "2027-02-20", :accepted))
    [entry] = ann.send(Server.directory.thing(drain)).history else never
    expect entry.provenance is some(provenance) and provenance.letter is none
  })
}

test "the clerk strikes what's left of a letter, and nothing else" with test_tabs {
  play(() => {
    ((ann, bo), clerk) = (high_street(), signed_in("clerk"))
    _ = ann.send(reply(lamp_1, county, "2027-02-01", :declined))
    id = bo.send(letter(lamps, county, "2027-02-20", :accepted, "All ours")).letter
    _ = bo.send(reply(drain, county, "2027-02-20", ours, "All ours"))
    bo.send(Server.entries.strike(lamp_2, 0, "Not in the letter"))
    clerk.send(Server.things.set_withdrawn(lamp_3, true))

    striking = Server.bulk_letters.strike(id, "")
    expect not ann.open_tab("/letters/1").is_visible("Strike the whole letter")
    expect ann.send(striking) fails e and e.kind is :forbidden
    expect anonymous().send(striking) fails e and e.kind is :signed_out

    tab = clerk.open_tab("/letters/1")
    tab.click("Strike the whole letter")
    expect tab.is_visible("3 entries will go.")
    tab.type("Reason", "Wrong date")
    tab.click("Strike it")
    expect tab.has_text(css(".toasts"), "Struck 3 entries.")
    expect rows(tab).count(row => row.ends_with("| Struck")) == 4
    expect not tab.is_visible("Strike the whole letter")
    expect bo.send(striking) fails e and e.message == "All of that letter has already been struck."

    histories = lamps.map(lamp => ann.send(Server.directory.thing(lamp)).history)
    strikes = histories.map(entries => entries[0].provenance?.strike else never)
    expect strikes.map(strike => copy strike.reason)
      == ["Wrong date", "Not in the letter", "Wrong date", "Wrong date"]
    expect strikes.map(strike => strike.author == "Bo") == [false, true, false, false]
    expect histories[0][1].said is :declined and histories[0][1].standing is :stands
    clerk.send(Server.things.set_withdrawn(lamp_3, false))
    expect contacts_given() == ["", "", "", "", "County"]
  })
}

test "a reply that's been replaced is counted among those that go, and is struck too"
    with test_tabs {
  play(() => {
    (ann, _) = high_street()
    _ = ann.send(letter([lamp_1, lamp_2, lamp_3], county, "2027-02-10", :accepted))
    _ = ann.send(reply(lamp_1, county, "2027-02-20", :declined))
    tab = ann.open_tab("/letters/1")
    tab.click("Strike the whole letter")
    expect tab.is_visible("3 entries will go.")
    tab.click("Strike it")
    expect tab.has_text(css(".toasts"), "Struck 3 entries.")
    expect contacts_given() == ["", "", "", "", ""]
    expect open_tab("/things/1", browser: "resident").texts(css(".history h3"))
      == ["County said it isn't their job"]
  })
}

test "a letter about 500 things is saved, and its recorder strikes it whole" {
  set_time_limit(2m)
  play(() => {
    clerk = signed_in("clerk")
    (bo, body) = (councillor("Bo"), add_body(clerk, "County"))
    many = List.filled_by(501, i => i).map(i => add_thing(clerk, "Lamp {i}"))
    expect bo.send(letter(many, body, "2027-02-20", :accepted)) fails e and e.kind is :invalid
    report = bo.send(letter(many[..500], body, "2027-02-20", :accepted))
    expect report.count == 500 and contacts_given().count(name => name == "County") == 500
    expect bo.send(Server.bulk_letters.strike(report.letter, "Wrong date")) == 500
    expect contacts_given().all(name => name == "")
  })
}

test "when a letter and one of its entries are struck at once, the entry is struck once" {
  play(() => {
    clerk = signed_in("clerk")
    (body, two) = (add_body(clerk, "County"), ["A", "B"].map(name => add_thing(clerk, name)))
    id = clerk.send(letter(two, body, "2027-02-01", :accepted)).letter
    (whole, single) = simulate(only: [], () => {
      tasks.all(
        () => clerk.send(Server.bulk_letters.strike(id, "Whole")),
        () => clerk.post_call(Server.entries.strike(two[1], 0, "Single")),
      )
    })

    reason = clerk.send(Server.directory.thing(two[1])).history[0].provenance?.strike?.reason
    expect (whole, single.status(), reason) is (2, 400, some("Whole")) | (1, 200, some("Single"))
    expect contacts_given() == ["", ""]
  })
}
