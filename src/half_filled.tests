// What becomes of a form about many things that's interrupted.
import test_tabs { BrowserTab, css }
import server/scenarios { TestClient }
import ./directory
import ./high_street {
  begin_reply, contacts_given, entry_counts, high_street, lamp_2, tick_box, tick_box_in_form,
  ticked,
}
import ./main { play }

with scenarios, test_tabs

fn answer_box(lamp: Int) -> Text { "Answer for No. {lamp}, Lamp {lamp}" }

fn ticked_lamps(tab: BrowserTab) -> List<Text> {
  ticked(tab).map(row => Text(row.cut_text(" No. ").0))
}

// Whether `place` says that the lamp's own answer was lost.
fn says_lost(tab: BrowserTab, place: Str, lamp: Int) -> Bool {
  tab.texts(css("{place} > .alert")).any(it => it.contains("lost") and it.contains("No. {lamp},"))
}

// Comes to the screen by a link, so that Back has somewhere to go.
fn ticking_tab(client: TestClient) -> BrowserTab {
  tab = client.open_tab("/")
  tab.click("One letter about many")
  for lamp in 1..=3 { tab.click(tick_box("Lamp {lamp}")) }
  tab
}

test "a half-filled reply outlasts Escape, and a reload keeps its ticks and says what it lost" {
  play(() => {
    (ann, _) = high_street()
    tab = ticking_tab(ann)
    begin_reply(tab, "2027-02-20", "It's their job")
    tab.type("Their words", "See our list")
    tab.type(answer_box(2), "It isn't their job")
    tab.click(tick_box_in_form("Lamp 3"))
    if each(false, true) {
      as_left = tab.screen()
      tab.press("escape")
      tab.click("Keep it")
      expect tab.screen() == as_left
    }

    if each(false, true) {
      tab.back()
      tab.forward()
    } else {
      tab.reload()
    }

    expect ticked_lamps(tab) == ["Lamp 1", "Lamp 2"] and tab.screen().contains("See our list")
    expect says_lost(tab, "main", 2) and not says_lost(tab, "main", 1)

    begin_reply(tab, "2027-02-20", "It's their job")
    expect says_lost(tab, "dialog", 2)
    tab.type(answer_box(2), "It isn't their job")
    expect not says_lost(tab, "dialog", 2)
    tab.click("Record")
    expect contacts_given() == ["County", "", "", "", ""] and entry_counts(ann) == [1, 1, 0, 0, 0]
    expect ann.open_tab("/things/2").screen().contains("County said it isn't their job")

    tab.click(tick_box("Lamp 2"))
    tab.click("Record a reply")
    expect tab.value(answer_box(2)) == "" and not tab.screen().contains("lost")
  })
}
