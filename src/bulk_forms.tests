// Recording one letter about many things, through the page.
import calls { Edit }
import test_server
import test_tabs { css, open_tab }
import server/scenarios { anonymous, wait }
import ./account { signed_in }
import ./bodies { Score }
import ./directory
import ./helpers { add_thing, contacts_given, reply }
import ./high_street {
  county, district, entry_counts, high_street, lamp_1, lamp_2, lamp_3, lamp_4, lamps,
}
import ./main { play }
import ./page_helpers { begin_reply, next_steps_for, report, tick_box, tick_box_in_form, ticked }
import ./records { BodyDetails, ThingDetails }
import ./things
import ./verdict { ours }

with scenarios

test "a councillor records one reply about a street's lamps, with another answer for one"
    with test_tabs {
  play(() => {
    (ann, bo) = high_street()
    tab = bo.open_tab("/letters/new")
    tab.type("Search", "high street")
    tab.click("Lamps")
    tab.click("Tick all that match (3)")
    tab.type("Search", "mill")
    tab.click(tick_box("Lamp 4"))
    expect tab.is_visible("4 ticked")
    begin_reply(tab, "2027-02-20", "It's their job")
    tab.click("They gave a direct contact")
    tab.type("Phone", "01632 960777")
    tab.type("Answer for No. 4, Lamp 4", "Ask Housing")
    tab.click("Record")
    expect report(tab) == ["4 entries recorded for County"] and tab.is_visible("0 ticked")

    later = add_thing(ann, "Lamp 5", place: "High Street")
    expect contacts_given() == ["County", "County", "County", "", "", ""]
    phones =
      anonymous().send(Server.directory.list()).filter_map(it => it.responsible?.contact.phone)
    expect phones == ["01632 960777", "01632 960777", "01632 960777"]
    expect next_steps_for(ann, lamp_4) == ["Ask Housing, as County suggested."]
    expect ann.send(Server.bodies.list())[0].score == Score { accepted: 3, referred: 1 }
    expect entry_counts(ann) == [1, 1, 1, 1, 0]
      and ann.send(Server.directory.thing(later)).history == []
    expect ann.open_tab("/things/1").is_visible("From a letter about 4 things")
    expect ann.send(Server.bodies.list()).map(body => body.may_rename) == [false, true, false]
    expect lamps.all(lamp => ann.send(Server.directory.thing(lamp)).casework?.may_rename == false)
  })
}

test "a councillor adds the body that a letter points to, and the form is as they left it"
    with test_tabs {
  play(() => {
    tab = high_street().0.open_tab("/letters/new?tick=1&tick=2")
    begin_reply(tab, "2027-02-20", "Ask someone else")
    tab.type("Their words", "Try the canal people.")
    tab.type("Answer for No. 2, Lamp 2", "It isn't their job")
    as_left = tab.screen()
    tab.click(css("form > .field > .link"))
    tab.type("Name", "Canal Trust")
    tab.click("Add")
    expect tab.screen() == as_left
    tab.type("Who did they say to ask?", "Canal Trust")
    tab.click("Record")
    for (lamp, said) in [(1, "to ask Canal Trust"), (2, "it isn't their job")] {
      expect open_tab("/things/{lamp}", browser: "resident").texts(css(".history li"))
        == ["20 February 2027 County said {said} Try the canal people."]
    }
  })
}

test "the recorder is told what needs a look, until they dismiss it" with test_tabs {
  play(() => {
    (ann, bo) = high_street()
    _ = ann.send(reply(lamp_1, county, "2027-02-25", :declined))
    _ = ann.send(reply(lamp_2, county, "2027-02-20", :declined))
    _ = ann.send(reply(lamp_3, district, "2027-02-01", ours))
    tab = bo.open_tab("/letters/new?kind=lamp")
    tab.click("Tick all that match (4)")
    begin_reply(tab, "2027-02-20", "It's their job")
    tab.click("Record")
    expect tab.is_focused(css(".report"))
    wait(10m)
    tab.click("Desk")
    expect report(tab) == [
      "4 entries recorded for County",
      "They've replied since, so their later reply is the one that counts for:",
      "No. 1, Lamp 1 (High Street)",
      "This replaced a different answer of the same date. If the other came later, record it again for:",
      "No. 2, Lamp 2 (High Street)",
      "Now claimed twice, so residents get no contact:",
      "No. 3, Lamp 3 (High Street)",
    ]

    tab.click("Dismiss")
    expect report(tab) == [] and contacts_given() == ["", "County", "", "County", ""]
  })
}

test "a refused letter keeps what was typed and ticked, and is then saved once" with test_tabs {
  play(() => {
    (ann, _) = high_street()
    tab = ann.open_tab("/letters/new?tick=1&tick=2&tick=3")
    begin_reply(tab, "2027-02-20", "It's their job")
    tab.type("Their words", "See our list")
    tab.type("Answer for No. 3, Lamp 3", "It isn't their job")
    signed_in("clerk").send(Server.things.set_withdrawn(lamp_2, true))
    wait(2s)
    tab.click("Record")
    expect tab.has_text(
      css(".form-error"),
      "No. 2, Lamp 2 (High Street): The clerk has taken this out",
    )
    expect entry_counts(ann) == [0, 0, 0, 0, 0]

    tab.click(tick_box_in_form("Lamp 2"))
    tab.set_network(:lost_reply(each(1, test_server.every_time)))
    tab.click("Record")
    wait(1m)
    tab.set_network(:ok)
    if report(tab).is_empty() { tab.click("Record") }
    wait(1m)
    expect report(tab) == ["2 entries recorded for County"] and tab.count(css("dialog")) == 0
    expect entry_counts(ann) == [1, 0, 1, 0, 0] and contacts_given() == ["County", "", "", ""]
    expect ann.send(Server.directory.thing(lamp_3)).history[0].words == "See our list"
  })
}

test "a wrong date is explained at its field, and a thing's own answer can be taken back"
    with test_tabs {
  play(() => {
    tab = high_street().0.open_tab("/letters/new?tick=1&tick=2&tick=3")
    begin_reply(tab, "2027-03-02", "It isn't their job")
    expect not tab.is_visible("They gave a direct contact")
    for number in 1..=2 {
      tab.type("Answer for No. {number}, Lamp {number}", "It's their job")
    }

    tab.type("Answer for No. 1, Lamp 1", "The answer for all")
    expect tab.is_visible("They gave a direct contact")
    tab.click("Record")
    expect tab.texts(css(".field-error"))
      == ["That day hasn't come yet. Use the date on the letter."]
    tab.type("Date of their reply", "2027-02-02")
    tab.click("Record")
    expect contacts_given() == ["", "County", "", "", ""] and ticked(tab) == []
  })
}

test "an enquiry is dated today, and is taken by a thing and a body that were renamed"
    with test_tabs {
  play(() => {
    (ann, bo) = high_street()
    tab = bo.open_tab("/letters/new?tick=1&tick=4")
    tab.click("Record an enquiry")
    tab.type("Who was asked?", "District")
    was = ann.send(Server.directory.thing(lamp_4)).listing.details
    _ = ann.send(Server.things.correct(lamp_4, Edit.of(was, ThingDetails { ..was, name: "Post" })))
    renaming = Edit.of(BodyDetails { name: "District" }, BodyDetails { name: "Borough" })
    _ = ann.send(Server.bodies.correct(district, renaming))
    wait(2s)
    tab.click("Record")
    expect report(tab) == ["2 entries recorded for Borough"]
      and entry_counts(ann) == [1, 0, 0, 1, 0]
    expect next_steps_for(ann, lamp_4) == ["Borough was asked today."]
  })
}

test "on a phone a long letter's button stays in reach, and a refusal is brought into view"
    with test_tabs {
  play(() => {
    (ann, _) = high_street()
    for number in 5..30 { _ = add_thing(ann, "Lamp {number}") }
    tab = ann.open_tab("/letters/new")
    tab.resize(360, 640)
    tab.click("Tick all that match (30)")
    begin_reply(tab, "2027-02-20", "It's their job")
    tab.type("Answer for No. 1, Lamp 1", "Ask County")
    for target in [css("dialog footer .primary"), css(".form-error")] {
      box = tab.bounding_box(target)
      expect box.y > 0.0 and box.y + box.height < 640.0
      tab.click("Record")
    }
  })
}
