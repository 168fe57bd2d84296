// What a councillor is told when a body has two replies of one date.
import tasks
import test_tabs { css, open_tab }
import server/scenarios { TestClient }
import ../share/contacts { Contact }
import ./directory
import ./entries { Recorded }
import ./helpers { add_body, reply }
import ./main { play }
import ./mill_lane { county, district, mill_lane, the_lamp }
import ./page_helpers { begin_reply }
import ./records { Event }
import ./verdict { ours }

with scenarios

test "a councillor is told when a reply takes the place of a different answer of the same date" {
  play(() => {
    (ann, bo) = mill_lane()
    trust = add_body(ann, "Trust")
    direct = Event.accepted(Contact { phone: "01632 960777" })
    for (event, recorded) in [
      (Event.declined, Recorded.current),
      (:declined, :current),
      (:referred(district), :displacing),
      (:referred(district), :current),
      (:referred(trust), :displacing),
      (:asked, :current),
      (ours, Recorded.displacing),
      (direct, Recorded.current),
      (ours, Recorded.current),
      (:declined, :displacing),
    ] {
      expect bo.send(reply(the_lamp, county, "2027-02-20", event)) == recorded
    }

    expect bo.send(reply(the_lamp, district, "2027-02-20", ours)) is :current
  })
}

test "a reply only takes the place of the one that counted" {
  play(() => {
    (ann, _) = mill_lane()
    _ = ann.send(reply(the_lamp, county, "2027-02-20", ours))
    _ = ann.send(reply(the_lamp, county, "2027-02-20", :declined))
    ann.send(Server.entries.strike(the_lamp, 1, ""))
    expect ann.send(reply(the_lamp, county, "2027-02-20", ours)) is :current

    _ = ann.send(reply(the_lamp, county, "2027-02-21", ours))
    expect ann.send(reply(the_lamp, county, "2027-02-20", :declined)) is :outdated
  })
}

test "when two councillors record different answers of one date at once, the last is told" {
  play(() => {
    (ann, bo) = mill_lane()
    (both, events) = ([ann, bo], [ours, :declined])
    told = simulate(only: [], () => {
      tasks.map_index(2, i => both[i].send(reply(the_lamp, county, "2027-02-20", events[i])))
    })

    is_settled = ann.send(Server.directory.thing(the_lamp)).listing.responsible is not none
    expect told == if is_settled { [:displacing, :current] } else { [:current, :displacing] }
  })
}

// Records the county's reply about the lamp in a new tab, and returns what the councillor is told.
fn toast_for(client: TestClient, date: Str, answer: Str, phone: Str = "") -> List<Text> {
  tab = client.open_tab("/things/1")
  begin_reply(tab, date, answer)
  if phone != "" {
    tab.click("They gave a direct contact")
    tab.type("Phone", phone)
  }

  tab.click("Record")
  tab.texts(css(".toasts")).map(toast => Text(toast.replace(" ×", "")))
}

test "of two replies on one day the last counts, and whoever recorded it is told" with test_tabs {
  play(() => {
    (ann, bo) = mill_lane()
    expect toast_for(ann, "2027-02-20", "It isn't their job") == ["Recorded."]
    expect toast_for(bo, "2027-02-20", "It's their job") == [
      "This reply now counts, in place of a different one of the same date. If the other came later, record it again.",
    ]
    expect open_tab("/things/1", browser: "resident").texts(css(".answer h2")) == ["County"]
    expect toast_for(bo, "2027-02-20", "It's their job", phone: "01632 960777") == ["Recorded."]
    expect toast_for(ann, "2027-02-10", "It isn't their job")
      == ["Recorded. They've replied since, so their later reply is the one that counts."]
  })
}
