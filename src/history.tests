import test_tabs { css, open_tab }
import server/scenarios { anonymous, wait }
import ./account { signed_in }
import ./directory
import ./helpers { add_body, add_thing, reply }
import ./listings { Listing }
import ./main { play }
import ./people { councillor }
import ./verdict { ours }
import ./village { district, gully, hedge, village }
import ./entries

with scenarios

test "a resident gets the contact, and the replies in order of date" with test_tabs {
  play(() => {
    _ = village()
    tab = open_tab("/", browser: "resident")
    tab.click("Lamp outside the Post Office")
    expect tab.texts(css(".answer h2")) == ["Barset County Council"]
    expect tab.is_visible("They accepted it on 8 December 2026. Ask for: Street lighting team.")
    expect tab.attribute("01632 960777", "href") == "tel:01632960777"
    expect tab.attribute("help@county.example", "href") == "mailto:help@county.example"
    expect tab.attribute("Report it online", "href") == "https://county.example/report"

    expect tab.texts(css(".history time"))
      == ["8 December 2026", "17 November 2026", "3 November 2026"]
    expect tab.texts(css(".history h3")) == [
      "Barset County Council said it's their job",
      "Barset County Council said it isn't their job",
      "Silverbridge District Council said to ask Barset County Council",
    ]
    expect tab.texts(css(".history .replaced time")) == ["17 November 2026"]
    expect tab.count(css(".byline")) == 0
  })
}

test "a thing that's claimed twice gives a resident neither contact" with test_tabs {
  play(() => {
    _ = village()
    expect open_tab("/things/3", browser: "resident").texts(css(".answer h2")) == ["Claimed twice"]
    sent = anonymous().post_call(Server.directory.thing(hedge))
    expect sent.contains("Our gardener")
      and not sent.contains("01632")
      and not sent.contains("help@")
  })
}

test "a councillor is offered only their own entries to strike" with test_tabs {
  play(() => {
    tab = village().0.open_tab("/things/3")
    expect tab.count(css(".byline button")) == 1
    expect tab.is_visible("Strike 8 January 2027: Hiram's Housing Trust said it's their job")
  })
}

test "the clerk strikes a rival claim, which only the council then sees" with test_tabs {
  play(() => {
    _ = village()
    wait(48h)
    tab = signed_in("clerk").open_tab("/things/3")
    tab.click("Strike 2 February 2027: Silverbridge District Council said it's their job")
    tab.type("Reason", "They meant the churchyard hedge")
    tab.click("Strike it")
    expect tab.texts(css(".answer h2")) == ["Hiram's Housing Trust"]
    expect tab.texts(css(".struck .byline")) == [
      "Recorded by Bo on 1 March 2027. Struck by The clerk on 3 March 2027: They meant the churchyard hedge",
    ]

    expect anonymous().send(Server.directory.thing(hedge)).history.map(it => it.position) == [0]
  })
}

test "the longest names, and an awkward address, are saved and shown" with test_tabs {
  play(() => {
    ann = councillor("Ann")
    lamp = add_thing(ann, "ﷺ".repeat(100), place: "ﷺ".repeat(200))
    contact = Contact { phone: "+44 (0)1632 960123", email: "o'neil+roads@example.com" }
    _ = ann.send(reply(lamp, add_body(ann, "ﷺ".repeat(100)), "2027-02-01", :accepted(contact)))
    tab = open_tab("/things/1", browser: "resident")
    expect tab.attribute("+44 (0)1632 960123", "href") == "tel:+441632960123"
    expect tab.attribute("o'neil+roads@example.com", "href")
      == "mailto:o%27neil%2Broads@example.com"
  })
}

test "the council sees a direct contact that residents don't, and writes to it" with test_tabs {
  play(() => {
    (ann, _) = village()
    direct = Contact { team: "Grounds", email: "grounds@district.example" }
    _ = ann.send(reply(hedge, district, "2027-02-20", :accepted(direct)))
    expect not anonymous().post_call(Server.directory.thing(hedge)).contains("grounds@")

    tab = ann.open_tab("/things/3")
    expect tab.is_visible("They gave this contact: Grounds, grounds@district.example")
    tab.click(css(".steps button"))
    link = tab.attribute("Open in your email", "href") else ""
    expect link.starts_with("mailto:help@housing.example,grounds@district.example?")
  })
}

test "a resident is told when the parish has no details for the responsible body" with test_tabs {
  play(() => {
    ann = councillor("Ann")
    _ = ann.send(reply(add_thing(ann, "Lamp"), add_body(ann, "County"), "2027-02-01", ours))
    expect open_tab("/things/1", browser: "resident")
      .has_text(css(".answer"), "The parish hasn't yet added")
  })
}

test "a visitor's entries have no gap where one was struck, and no byline" {
  play(() => {
    (ann, _) = village()
    ann.send(Server.entries.strike(gully, 0, "The wrong gully"))
    (public, whole) =
      (anonymous().send(Server.directory.thing(gully)), ann.send(Server.directory.thing(gully)))
    expect public.history.map(it => (it.position, it.provenance))
      == [(2, none), (1, none), (0, none)]
    expect whole.history.map(it => it.position) == [3, 2, 1, 0]
    expect public.listing == Listing { ..whole.listing, updated_for_council: none }
    expect public.stops == whole.stops
  })
}
