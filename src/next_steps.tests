// What the page drafts for each step.
import test_tabs { BrowserTab, css }
import server/scenarios { anonymous, becomes_true }
import ../share/contacts { Contact }
import ./account { signed_in }
import ./bodies
import ./directory
import ./entries
import ./helpers { add_thing, reply }
import ./main { play }
import ./people { councillor }
import ./records { BodyDetails, Exchange, ThingId }
import ./verdict { ours }
import ./village { county, district, gully, hedge, housing_trust, village }

with scenarios

test "one letter goes to a whole circle, and quotes each referral" with test_tabs {
  play(() => {
    tab = village().0.open_tab("/things/2")
    tab.click(css(".steps li:first-child button"))
    expect tab.value("Letter") == """
      Dear Silverbridge District Council, Barset County Council and Wessex Vale Water,

      The parish council is trying to establish who looks after the following: Gully that floods (Mill Lane, by the ford).

      We have been sent round in a circle:
      - Silverbridge District Council referred us to Barset County Council on 12 October 2026.
      - Barset County Council referred us to Wessex Vale Water on 20 November 2026.
      - Wessex Vale Water referred us to Silverbridge District Council on 15 January 2027.

      Please agree between you whose responsibility it is, and let us know.

      Yours faithfully,
      Ann
      Councillor, Plumstead Parish Council
      """

    tab.type("Letter", "Salt & grit?\nAnn")
    link = tab.attribute("Open in your email", "href") else ""
    expect link.starts_with(
      "mailto:help@district.example,help@county.example,help@water.example?subject=Who%20is"
    )
    expect link.ends_with("&body=Salt%20%26%20grit%3F%0D%0AAnn")
    tab.click("Copy")
    expect tab.copied() == "Salt & grit?\nAnn"

    tab.click("I've sent it")
    expect tab.texts(css(".steps p")).count(step => step.ends_with("was asked today.")) == 3
  })
}

test "a sent letter is recorded for its addressee, even if the trail has moved on" with test_tabs {
  play(() => {
    (ann, _) = village()
    tab = signed_in("clerk").open_tab("/desk")
    tab.click("Draft a letter to Silverbridge District Council about Bus shelter")
    expect tab.value("Letter").contains("Barset County Council referred us to you.")

    _ = ann.send(reply(ThingId(4), county, "2027-02-28", :referred(housing_trust)))
    expect becomes_true(5s, () => tab.has_text(css("#tray-to_ask"), "Ask Hiram's Housing Trust"))
    tab.click("I've sent it")
    expect tab.texts(css("#tray-waiting .steps p"))[0]
      == "Silverbridge District Council was asked today."
  })
}

test "the letters about a double claim and a late reply give their dates" with test_tabs {
  play(() => {
    (ann, _) = village()
    date = time.Date.parse("2027-02-09") else never
    _ = ann.send(Server.entries.record(hedge, Exchange {
      body: district,
      date,
      event: ours,
      reference: "GM/22",
    }))

    tab = ann.open_tab("/desk")
    tab.click(css("#tray-claims button"))
    expect tab.value("Letter").contains("Council accepted it on 9 February 2027 (reference GM/22).")
    expect tab.value("Letter").contains("- Hiram's Housing Trust accepted it on 8 January 2027.\n")
    tab.click("Not now")
    tab.click("Draft a letter to Barset County Council about Broken stile")
    expect tab.value("Letter").contains("We asked you about this on 18 January 2027")
  })
}

test "a joint letter is recorded for all of its addressees or none" {
  play(() => {
    (ann, _) = village()
    expect ann.send(Server.entries.record_asking(gully, [county, BodyId(99)])) fails e
      and e.kind is :invalid
    expect anonymous().send(Server.entries.record_asking(gully, [county])) fails e
      and e.kind is :signed_out
    expect ann.send(Server.directory.thing(gully)).history.size == 4
  })
}

// The open draft to rival claimants who have these addresses. They're called Body 0, Body 1 and so
// on.
fn letter_to(emails: [Str]) -> BrowserTab {
  ann = councillor("Ann")
  lamp = add_thing(ann, "Lamp")
  for i, email in emails {
    body = ann.send(Server.bodies.add(BodyDetails { name: "Body {i}", contact: Contact { email } }))
    _ = ann.send(reply(lamp, body, "2027-02-01", ours))
  }

  tab = ann.open_tab("/desk")
  tab.click(css("#tray-claims button"))
  tab
}

test "a letter warns of a body whose email is just a pasted blank" with test_tabs {
  play(() => {
    tab = letter_to(["\u{a0}", "help@district.example"])
    expect tab.is_visible("The address book has no email for Body 0.")
    link = tab.attribute("Open in your email", "href") else ""
    expect link.starts_with("mailto:help@district.example?")
  })
}

test "a letter goes to everyone, even after an address with a # in it" with test_tabs {
  play(() => {
    tab = letter_to(["depot#2@county.example", "help@district.example"])
    link = tab.attribute("Open in your email", "href") else ""
    expect link.starts_with("mailto:depot%232@county.example,help@district.example?")
  })
}

test "a reworded letter can be got back after a reload, until it's sent or put aside"
    with test_tabs {
  play(() => {
    tab = letter_to(["help@county.example", "help@district.example"])
    tab.type("Letter", "My own careful wording")
    ending: Str? = each(none, "I've sent it", "Not now")
    if ending is some(button) { tab.click(button) }
    tab.reload()
    expect tab.screen().contains("My own careful wording") == (ending is none)
  })
}
