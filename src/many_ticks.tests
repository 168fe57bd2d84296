// Ticks in a very large parish, where the address that holds them could grow too long.
import test_tabs { BrowserTab, css }
import server/backend
import server/saved_state
import server/scenarios
import ./account { signed_in }
import ./main { play_after }
import ./records { ThingDetails }
import ./state { database }
import ./things

with scenarios, test_tabs

// 5,000 lamps, of which every tenth is in Mill Lane.
fn list_5000_lamps() {
  ann = backend.fake_user("ann")
  with saved_state.Store = database.open(state.store_options) {
    database.change(ann, (db, tx) => {
      saved_state.act_as(edit tx, "ann")
      for number in 1..=5_000 {
        place = if number % 10 == 0 { "Mill Lane" } else { "High Street" }
        _ = things.add(ann, edit db, ThingDetails { name: "Lamp {number}", kind: :lamp, place })
      }
    })
  }
}

// Asking about layout moves a test to Chromium, which draws this many rows ten times as fast.
fn clerks_tab(address: Str) -> BrowserTab {
  tab = signed_in("clerk").open_tab("/account")
  _ = tab.bounding_box(css("main"))
  tab.visit(address)
  tab
}

fn count(tab: BrowserTab) -> Text { tab.texts(css(".tick-bar p")).join("") }

test "5,000 ticks last through a reload, and so do just the 500 that are ticked next" {
  set_time_limit(5m)
  play_after(list_5000_lamps, () => {
    tab = clerks_tab("/letters/new")
    tab.click("Tick all that match (5000)")
    tab.reload()
    expect count(tab) == "5000 ticked, but a letter covers at most 500"

    tab.click("Untick all")
    tab.type("Search", "mill")
    tab.click("Tick all that match (500)")
    tab.reload()
    expect count(tab) == "500 ticked" and tab.count(css(".tick :checked")) == 500
  })
}
