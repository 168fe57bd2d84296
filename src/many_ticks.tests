// Ticks in a very large parish, where the address that holds them could grow too long.
import test_tabs { BrowserTab, css }
import server/backend
import server/saved_state
import server/scenarios
import ./account { signed_in }
import ./bodies
import ./entries
import ./main { play_after }
import ./page_helpers { tick_count }
import ./records { BodyDetails, BodyId, ThingDetails }
import ./state { database }
import ./things
import ./verdict { said }

with scenarios, test_tabs

const county = BodyId(1)

// Every tenth lamp is in Mill Lane. The rest are in High Street, where District has been asked
// about each, after saying to ask County.
fn list_5000_lamps() {
  ann = backend.fake_user("ann")
  with saved_state.Store = database.open(state.store_options) {
    database.change(ann, (db, tx) => {
      saved_state.act_as(edit tx, "ann")
      for name in ["County", "District"] { _ = bodies.add(ann, edit db, BodyDetails { name }) }
      for number in 1..=5_000 {
        place = if number % 10 == 0 { "Mill Lane" } else { "High Street" }
        lamp = things.add(ann, edit db, ThingDetails { name: "Lamp {number}", kind: :lamp, place })
        if place == "Mill Lane" { continue }
        for entry in [said(2, 5, :referred(county)), said(2, 6, :asked)] {
          entries.add(edit db, ann, tx.now, lamp, entry.exchange)
        }
      }
    })
  }
}

// Asking about layout moves a test to Chromium, which draws this many rows ten times as fast.
fn clerks_tab(address: Str) -> BrowserTab {
  tab = signed_in("clerk").open_tab("/account")
  _ = tab.bounding_box(css("main"))
  tab.visit(address)
  tab
}

test "5,000 ticks last through a reload, and so do just the 500 that are ticked next" {
  set_time_limit(5m)
  play_after(list_5000_lamps, () => {
    tab = clerks_tab("/letters/new")
    tab.click("Tick all that match (5000)")
    tab.reload()
    expect tick_count(tab) == "5000 ticked, but a letter covers at most 500"

    tab.click("Untick all")
    tab.type("Search", "mill")
    tab.click("Tick all that match (500)")
    tab.reload()
    expect tick_count(tab) == "500 ticked" and tab.count(css(".tick :checked")) == 500
  })
}

// Each is a screen, and what ticks High Street's lamps there.
const ways_to_tick: List<(Text, Text)> = [
  ("/letters/new?search=high", "Tick all that match (4500)"),
  ("/letters/new", "Tick all that District owes a reply about"),
  ("/desk", "Write one letter to County"),
]

test "however thousands of things are ticked, the address stays short and a reload has just those" {
  set_time_limit(5m)
  play_after(list_5000_lamps, () => {
    (address, button) = ways_to_tick[each(0..ways_to_tick.size)]
    tab = clerks_tab(address)
    tab.click(button)
    length = tab.address().size
    expect length < 2_000  // A proxy may take far less than the server does.

    tab.reload()
    expect tick_count(tab) == "4500 ticked, but a letter covers at most 500"
    expect tab.count(css(".tick:has(:checked)"), showing: "High Street") == 4_500
  })
}
