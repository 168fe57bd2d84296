// Drafting one letter about the ticked things, and recording that it's been sent.
import calls { Edit }
import test_server
import test_tabs { BrowserTab, css }
import server/scenarios { TestClient, anonymous, wait }
import ../share/contacts { Contact }
import ./account { signed_in }
import ./helpers { reply }
import ./high_street {
  county, district, drain, entry_counts, high_street, housing, lamp_1, lamp_2, lamp_3, lamp_4,
  lamps,
}
import ./main { play }
import ./page_helpers { draft_to, next_steps_for, report, tick_box_in_form }
import ./parish
import ./records { ParishDetails }
import ./things

with scenarios

fn drafted(client: TestClient, ticks: Str, body: Str) -> BrowserTab {
  tab = client.open_tab("/letters/new?{ticks}")
  draft_to(tab, body)
  tab
}

test "a draft lists the things by number, each with its wait or else who pointed to the body"
    with test_tabs {
  play(() => {
    (ann, _) = high_street()
    for day in ["2027-02-01", "2026-12-01"] { _ = ann.send(reply(lamp_1, county, day, :asked)) }
    for thing in [lamp_1, lamp_2, lamp_3] {
      _ = ann.send(reply(thing, district, "2027-01-05", :referred(county)))
    }

    _ = ann.send(reply(lamp_2, housing, "2027-01-06", :referred(county)))
    _ = ann.send(reply(lamp_3, district, "2027-01-06", :declined))
    _ = ann.send(reply(lamp_3, district, "2027-01-07", :asked))
    _ = ann.send(reply(drain, county, "2027-01-05", :accepted(Contact {
      email: "jim@county.example",
    })))

    tab = drafted(ann, "tick=5&tick=3&tick=2&tick=1", "County")
    expect tab.value("Letter") == """
      Dear County,

      The parish council is trying to establish who looks after the following:

      - No. 1, Lamp 1 (High Street). We asked you on 1 December 2026, and have no record of a reply since.
      - No. 2, Lamp 2 (High Street). District and Housing referred us to you.
      - No. 3, Lamp 3 (High Street).
      - No. 5, Drain (High Street).

      Could you confirm which of these are your responsibility and, for any that are not, tell us whom we should ask?

      Yours faithfully,
      Ann
      Councillor, Parish Council
      """

    tab.type("Letter", "Whose?")
    expect tab.attribute("Open in your email", "href")
      == "mailto:help@county.example?subject=Who%20is%20responsible%3A%204%20things%20in%20the%20parish&body=Whose%3F"
    tab.reload()
    expect tab.screen().contains("Whose?") and entry_counts(ann) == [3, 2, 3, 0, 1]
  })
}

test "the clerk drafts a letter about just one thing, to a body that they add" with test_tabs {
  play(() => {
    (_, clerk) = (high_street(), signed_in("clerk"))
    plumstead = ParishDetails { name: "Plumstead" }
    _ = clerk.send(Server.parish.save(Edit.of(ParishDetails {}, plumstead)))
    tab = clerk.open_tab("/letters/new?tick=1")
    tab.click("Draft a letter")
    tab.click("Not listed? Add a body")
    tab.type("Name", "Canal Trust")
    tab.click("Add")
    tab.type("Who is it to?", "Canal Trust")
    tab.click("Draft it")
    expect tab.value("Letter") == """
      Dear Canal Trust,

      The parish council is trying to establish who looks after the following:

      - No. 1, Lamp 1 (High Street).

      Could you confirm whether it is your responsibility and, if it is not, tell us whom we should ask?

      Yours faithfully,
      The clerk
      Clerk, Plumstead Parish Council
      """

    tab.type("Letter", "Whose?")
    expect tab.attribute("Open in your email", "href")
      == "mailto:?subject=Who%20is%20responsible%3A%20Lamp%201%20%28High%20Street%29&body=Whose%3F"
  })
}

test "a sent letter is one enquiry, dated the day that it's sent, whatever the network does"
    with test_tabs {
  play(() => {
    (ann, _) = high_street()
    tab = drafted(ann, "tick=1&tick=4", "Housing")
    expect tab.is_visible("The address book has no email for Housing.")
    tab.hide()
    wait(24h)
    tab.show()
    tab.set_network(:lost_reply(each(1, test_server.every_time)))
    tab.click("I've sent it")
    wait(1m)
    tab.set_network(:ok)
    if report(tab).is_empty() { tab.click("I've sent it") }
    wait(1m)
    expect report(tab) == ["2 entries recorded for Housing"]
      and entry_counts(ann) == [1, 0, 0, 1, 0]
    tab.click("See the letter")
    expect tab.is_visible("Enquiry to Housing")
      and tab.screen().contains("Dated 2 March 2027, about 2 things.")
  })
}

test "a sent letter is refused for a thing that's been taken out, until that's unticked"
    with test_tabs {
  play(() => {
    (ann, _) = high_street()
    tab = drafted(ann, "tick=1&tick=2&tick=4", "County")
    tab.type("Letter", "My own careful wording")
    signed_in("clerk").send(Server.things.set_withdrawn(lamp_2, true))
    wait(2s)
    tab.click("I've sent it")
    expect tab.has_text(
      css(".form-error"),
      "No. 2, Lamp 2 (High Street): The clerk has taken this out",
    )
    expect entry_counts(ann) == [0, 0, 0, 0, 0] and tab.value("Letter") == "My own careful wording"
    tab.click(tick_box_in_form("Lamp 2"))
    tab.click("I've sent it")
    expect entry_counts(ann) == [1, 0, 0, 1, 0]
    expect next_steps_for(ann, lamp_4) == ["County was asked today."]
  })
}

test "nothing is drafted that couldn't be recorded, or for a resident" {
  play(() => {
    (ann, _) = high_street()
    signed_in("clerk").send(Server.things.set_withdrawn(lamp_2, true))
    expect ann.send(Server.bulk_drafts.brief(lamps, county)) fails e
      and e.message.contains("No. 2, Lamp 2")
    expect ann.send(Server.bulk_drafts.brief([], county)) fails e and e.kind is :invalid
    expect ann.send(Server.bulk_drafts.brief([drain], BodyId(9))) fails e and e.kind is :invalid
    expect anonymous().send(Server.bulk_drafts.brief([drain], county)) fails e
      and e.kind is :signed_out
    expect anonymous().send(Server.bulk_letters.record_asking([drain], county)) fails e
      and e.kind is :signed_out
  })
}
