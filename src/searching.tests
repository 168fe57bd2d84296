// What a search finds, in the directory and where things are ticked.
import test_tabs { BrowserTab, css, open_tab }
import server/scenarios { TestClient }
import ../share/kinds { Kind }
import ./helpers { add_body, add_thing, letter }
import ./main { play }
import ./people { councillor }
import ./records { ThingId }

with scenarios

// A parish whose roads have words in common. Each lamp's number is its id. Returns Ann.
fn five_roads() -> TestClient {
  ann = councillor("Ann")
  (_, highways) = (add_body(ann, "County"), add_body(ann, "Barset Highways"))
  for (place, first, last) in [
    ("High Street", 1, 3),
    ("Mill Lane", 4, 6),
    ("Church Street", 7, 8),
    ("Church Lane", 9, 10),
    ("Highfield Road", 11, 11),
  ] {
    for number in first..=last { _ = add_thing(ann, "Lamp {number}", :lamp, place) }
  }

  _ = add_thing(ann, "Hedge", :hedge, "Church Lane")
  _ = add_thing(ann, "Gully", :drain, "Church Lane")
  _ = ann.send(letter([ThingId(4), ThingId(5), ThingId(6)], highways, "2027-02-01", :accepted))
  ann
}

// The names of these lamps, in the directory's order.
fn lamps(first: Int, last: Int) -> List<Text> {
  List.filled_by(last - first + 1, i => "Lamp {first + i}").sorted()
}

fn names(tab: BrowserTab) -> List<Text> { tab.texts(css(".listings h2")) }

fn found_by(tab: BrowserTab, search: Str) -> List<Text> {
  tab.type("Search", search)
  names(tab)
}

test "a resident finds the lamps by what their button says" with test_tabs {
  play(() => {
    _ = five_roads()
    tab = open_tab("/", browser: "resident")
    expect found_by(tab, "lamps") == lamps(1, 11)
    expect found_by(tab, "street lamp") == lamps(1, 11)
    expect found_by(tab, "mill lane lamps") == lamps(4, 6)
  })
}

// The names are read off the screens, so this holds however those come to word them.
test "every kind is found by what a thing's page and its button call it" with test_tabs {
  play(() => {
    _ = add_thing(councillor("Ann"), "Exhibit", Kind.all[each(0..Kind.all.size)])
    tab = open_tab("/things/1", browser: "resident")
    on_page = tab.texts(css("hgroup p"))[0].trim_prefix("No. 1 · ")
    tab.click("All things")
    on_button = tab.texts(css(".chips button"))[1]
    expect found_by(tab, on_page) == ["Exhibit"]
    expect found_by(tab, on_button) == ["Exhibit"]
  })
}
