import tasks
import test_tabs { BrowserTab, css }
import server/scenarios { anonymous, kill, start, wait }
import ./account { signed_in }
import ./directory
import ./helpers { add_body, add_thing, reply }
import ./main { play }
import ./page_helpers { begin_reply }
import ./people { councillor }
import ./verdict { ours }

with scenarios

test "a councillor is told when a reply is older than one that's on record" {
  play(() => {
    ann = councillor("Ann")
    (lamp, county) = (add_thing(ann, "Lamp"), add_body(ann, "County"))
    expect ann.send(reply(lamp, county, "2027-02-10", ours)) is :current
    expect ann.send(reply(lamp, county, "2027-02-09", :declined)) is :outdated
    expect ann.send(reply(lamp, county, "2027-02-10", :declined)) is :displacing
    expect ann.send(reply(lamp, county, "2027-02-11", ours)) is :current
  })
}

test "a reply can't be dated after today in England, or in an impossible year" {
  play(() => {
    ann = councillor("Ann")
    (lamp, county) = (add_thing(ann, "Lamp"), add_body(ann, "County"))
    _ = ann.send(reply(lamp, county, "2027-03-01", ours))
    expect ann.send(reply(lamp, county, each("2027-03-02", "2072-01-01"), ours)) fails e
      and e.message.starts_with("That day hasn't come yet.")
    expect ann.send(reply(lamp, county, "0027-02-01", ours)) fails e
      and e.message == "Check the year."

    // It's now just after midnight on 29 March in England, and still the 28th in UTC.
    wait(24h * 27 + 14h + 5m)
    _ = ann.send(reply(lamp, county, "2027-03-29", ours))
  })
}

test "a reply is about a listed thing and listed bodies, and points to another" {
  play(() => {
    ann = councillor("Ann")
    (lamp, county) = (add_thing(ann, "Lamp"), add_body(ann, "County"))
    (day, unknown) = ("2027-02-01", records.BodyId(9))
    expect ann.send(reply(ThingId(9), county, day, ours)) fails e and e.kind is :not_found
    expect ann.send(reply(lamp, unknown, day, ours)) fails e and e.kind is :invalid
    expect ann.send(reply(lamp, county, day, :referred(unknown))) fails e and e.kind is :invalid
    expect ann.send(reply(lamp, county, day, :referred(county))) fails e
      and e.message.starts_with("A body can't point to itself.")
    expect anonymous().send(reply(lamp, county, day, ours)) fails e and e.kind is :signed_out
  })
}

test "a councillor strikes their own entry, and only the clerk strikes someone else's" {
  play(() => {
    (ann, bo, clerk) = (councillor("Ann"), councillor("Bo"), signed_in("clerk"))
    (lamp, county) = (add_thing(bo, "Lamp"), add_body(bo, "County"))
    for day in ["2027-02-01", "2027-02-02"] { _ = ann.send(reply(lamp, county, day, ours)) }

    (first, second) = (Server.entries.strike(lamp, 0, ""), Server.entries.strike(lamp, 1, ""))
    expect bo.send(first) fails e and e.message == "Only the clerk can strike someone else's entry."
    expect anonymous().send(first) fails e and e.kind is :signed_out
    ann.send(first)
    clerk.send(second)
    expect ann.send(second) fails e and e.message == "That entry has already been struck."
    expect clerk.send(Server.entries.strike(lamp, 2, "")) fails e and e.kind is :not_found
  })
}

test "councillors who record at once lose nothing, and rival claims give no contact" {
  play(() => {
    council = ["Ann", "Bo", "Cy"].map(name => councillor(name))
    lamp = add_thing(council[0], "Lamp")
    rivals = ["County", "District", "Trust"].map(name => add_body(council[0], name))
    sent = simulate(only: [], () => {
      tasks.map_index(3, i => council[i].post_call(reply(lamp, rivals[i], "2027-02-01", ours)))
    })

    expect sent.all(answer => answer.status() == 200)
    page = anonymous().send(Server.directory.thing(lamp))
    expect page.history.size == 3 and page.listing.responsible is none
  })
}

test "when the author and the clerk strike an entry at once, one of them does" {
  play(() => {
    both = [councillor("Ann"), signed_in("clerk")]
    lamp = add_thing(both[0], "Lamp")
    _ = both[0].send(reply(lamp, add_body(both[0], "County"), "2027-02-01", ours))
    sent = simulate(only: [], () => {
      tasks.map_index(2, i => both[i].post_call(Server.entries.strike(lamp, 0, "")))
    })

    expect sent.map(answer => answer.status()).sorted() == [200, 400]
  })
}

test "a reply is saved once, even if the server crashes or its disk fails" {
  play(() => {
    ann = councillor("Ann")
    lamp = add_thing(ann, "Lamp")
    recording = reply(lamp, add_body(ann, "County"), "2027-02-01", ours)
    same_call = ann.with_header("idempotency-key", "first-reply")
    _ = simulate(() => same_call.post_call(recording))
    kill()
    start([])
    _ = same_call.send(recording)
    expect ann.send(Server.directory.thing(lamp)).history.size == 1
  })
}

// ## Through the page

// Ann's page for a lamp, in a parish that knows of the county.
fn lamp_page() -> BrowserTab {
  ann = councillor("Ann")
  _ = (add_thing(ann, "Lamp"), add_body(ann, "County", phone: "01632 960001"))
  ann.open_tab("/things/1")
}

test "a councillor records an enquiry, and then an acceptance with a direct line" with test_tabs {
  play(() => {
    tab = lamp_page()
    tab.click("Record an enquiry")
    tab.type("Who was asked?", "County")
    tab.type("Date asked", "2027-02-03")
    tab.click("Record")
    expect tab.texts(css(".answer h2")) == ["Awaiting a reply"]
    expect tab.texts(css(".history .stands h3")) == ["The parish asked County"]

    begin_reply(tab, "2027-02-24", "It's their job")
    tab.click("They gave a direct contact")
    tab.type("Phone", "01632 960777")
    tab.type("Their reference", "SL/14")
    tab.click("Record")
    expect tab.is_visible("They accepted it on 24 February 2027. Quote their reference SL/14.")
    expect tab.texts(css(".answer a")) == ["01632 960777"]
  })
}

test "a councillor adds the body that a reply points to, without losing the reply" with test_tabs {
  play(() => {
    tab = lamp_page()
    begin_reply(tab, "2027-02-24", "Ask someone else")
    tab.type("Their words", "Try the canal people.")
    tab.click(css("form > .field > .link"))
    tab.type("Name", "Canal Trust")
    tab.click("Add")
    tab.type("Who did they say to ask?", "Canal Trust")
    tab.click("Record")
    expect tab.texts(css(".history h3")) == ["County said to ask Canal Trust"]
    expect tab.is_visible("Try the canal people.")
  })
}

test "a wrong date is explained, and so is a reply that doesn't count" with test_tabs {
  play(() => {
    tab = lamp_page()
    begin_reply(tab, "2027-12-01", "It isn't their job")
    tab.click("Record")
    expect tab.is_visible("That day hasn't come yet. Use the date on the letter.")
    tab.type("Date of their reply", "2026-12-01")
    tab.click("Record")

    begin_reply(tab, "2026-11-01", "It's their job")
    tab.click("Record")
    expect tab.has_text(css(".toasts"), "their later reply is the one that counts")
    expect tab.texts(css(".answer h2")) == ["Nobody accepts it"]
  })
}

test "a reply isn't recorded until it has a date and an answer" with test_tabs {
  play(() => {
    tab = lamp_page()
    tab.click("Record a reply")
    tab.type("Who replied?", "County")
    tab.click("Record")
    expect tab.count(css(".field-error")) == 2 and tab.count(css(".history li")) == 0
  })
}

test "a reply is recorded once, whatever the network does" with test_tabs {
  play(() => {
    tab = lamp_page()
    begin_reply(tab, "2027-02-24", "It's their job")
    tab.set_network(each(:lost_request(1), :lost_reply(1), :repeat(5s)))
    tab.click("Record")
    wait(45s)
    expect tab.count(css(".history li")) == 1 and tab.count(css("dialog")) == 0
  })
}
