// What a search finds, in the directory and where things are ticked.
import test_tabs { BrowserTab, css, open_tab }
import server/scenarios { TestClient }
import ../share/kinds { Kind }
import ./account { signed_in }
import ./directory
import ./helpers { add_body, add_thing, contacts_given, letter }
import ./main { play }
import ./page_helpers { begin_reply, report, ticked }
import ./people { councillor }
import ./records { ThingId }
import ./things

with scenarios

// A parish whose roads have words in common. Each lamp's number is its id. Returns Ann.
fn five_roads() -> TestClient {
  ann = councillor("Ann")
  (_, highways) = (add_body(ann, "County"), add_body(ann, "Barset Highways"))
  for (place, first, last) in [
    ("High Street", 1, 3),
    ("Mill Lane", 4, 6),
    ("Church Street", 7, 8),
    ("Church Lane", 9, 10),
    ("Highfield Road", 11, 11),
  ] {
    for number in first..=last { _ = add_thing(ann, "Lamp {number}", :lamp, place) }
  }

  _ = add_thing(ann, "Hedge", :hedge, "Church Lane")
  _ = add_thing(ann, "Gully", :drain, "Church Lane")
  _ = ann.send(letter([ThingId(4), ThingId(5), ThingId(6)], highways, "2027-02-01", :accepted))
  ann
}

// The names of these lamps, in the directory's order.
fn lamps(first: Int, last: Int) -> List<Text> {
  List.filled_by(last - first + 1, i => "Lamp {first + i}").sorted()
}

fn names(tab: BrowserTab) -> List<Text> { tab.texts(css(".listings h2")) }

fn found_by(tab: BrowserTab, search: Str) -> List<Text> {
  tab.type("Search", search)
  names(tab)
}

fn is_called_looser(tab: BrowserTab) -> Bool { tab.screen().contains("These are looser matches.") }

const nothing_matches = "Nothing matches. Try just the name of the road."

test "a search for a road finds what's in that road, and nothing else" with test_tabs {
  play(() => {
    _ = five_roads()
    tab = open_tab("/", browser: "resident")
    for search in ["High Street", " high  STREET ", "high st"] {
      expect found_by(tab, search) == lamps(1, 3) and not is_called_looser(tab)
    }

    expect found_by(tab, "Church Street") == lamps(7, 8) and not is_called_looser(tab)
    expect found_by(tab, "church lane") == ["Gully", "Hedge", "Lamp 10", "Lamp 9"]
    expect not is_called_looser(tab)
  })
}

test "a reply about all of one road's lamps leaves the other roads' alone" with test_tabs {
  play(() => {
    ann = five_roads()
    tab = ann.open_tab("/letters/new")
    tab.type("Search", "High Street")
    tab.click("Lamps")
    tab.click("Tick all that match (3)")
    expect tab.is_visible("3 ticked") and not is_called_looser(tab)
    begin_reply(tab, "2027-02-20", "It's their job")
    tab.click("Record")
    expect report(tab) == ["3 entries recorded for County"]
    given = contacts_given()
    expect given[..3] == ["County", "County", "County"]
    expect given[3..6] == ["Barset Highways", "Barset Highways", "Barset Highways"]
    expect ann.send(Server.directory.list()).all(listing => listing.status is not :claimed_twice)
    expect ann.send(Server.directory.thing(ThingId(11))).history == []
  })
}

test "a search begins at the start of a word, in a name, a kind or a body" with test_tabs {
  play(() => {
    _ = five_roads()
    tab = open_tab("/", browser: "resident")
    expect found_by(tab, "tree") == ["Hedge"] and not is_called_looser(tab)
    expect found_by(tab, "highways") == lamps(4, 6) and not is_called_looser(tab)
    expect found_by(tab, "Lamp 1") == ["Lamp 1", "Lamp 10", "Lamp 11"] and not is_called_looser(tab)
    expect found_by(tab, "") == ["Gully", "Hedge"] + lamps(1, 11) and not is_called_looser(tab)
  })
}

test "if nothing has the whole search, its words give what are called looser matches"
    with test_tabs {
  play(() => {
    _ = five_roads()
    tab = open_tab("/", browser: "resident")
    expect found_by(tab, "gully church") == ["Gully"] and is_called_looser(tab)
    expect found_by(tab, "mill lane lamps") == lamps(4, 6) and is_called_looser(tab)
    expect found_by(tab, "field") == ["Lamp 11"] and is_called_looser(tab)
    tab.click("Drains")
    expect tab.is_visible(nothing_matches) and not is_called_looser(tab)
    tab.click("All")
    expect found_by(tab, "Station Road") == []
    expect tab.is_visible(nothing_matches) and not is_called_looser(tab)
  })
}

test "a search turns looser once nothing that's listed has it, whatever the kind" with test_tabs {
  play(() => {
    (ann, clerk) = (five_roads(), signed_in("clerk"))
    _ = add_thing(ann, "Street light 12", :lamp, "Church Lane")
    drain = add_thing(ann, "Gully outside 9 Church Street", :drain)
    tab = open_tab("/", browser: "resident")
    expect found_by(tab, "Church Street") == ["Gully outside 9 Church Street", "Lamp 7", "Lamp 8"]

    for lamp in 7..=8 { clerk.send(Server.things.set_withdrawn(ThingId(lamp), true)) }
    tab.reload()
    expect names(tab) == ["Gully outside 9 Church Street"] and not is_called_looser(tab)
    tab.click("Lamps")
    expect names(tab) == [] and tab.is_visible(nothing_matches) and not is_called_looser(tab)

    clerk.send(Server.things.set_withdrawn(drain, true))
    tab.reload()
    tab.click("All")
    expect names(tab) == ["Lamp 10", "Lamp 9", "Street light 12"] and is_called_looser(tab)
    ticking = ann.open_tab("/letters/new")
    ticking.type("Search", "Church Street")
    expect is_called_looser(ticking)
    expect ticking.texts(css(".tick")) == [
      "Lamp 9 No. 9 · Church Lane",
      "Lamp 10 No. 10 · Church Lane",
      "Street light 12 No. 14 · Church Lane",
    ]
  })
}

test "a resident finds the lamps by what their button says" with test_tabs {
  play(() => {
    _ = five_roads()
    tab = open_tab("/", browser: "resident")
    expect found_by(tab, "lamps") == lamps(1, 11)
    expect found_by(tab, "street lamp") == lamps(1, 11)
    expect found_by(tab, "mill lane lamps") == lamps(4, 6)
  })
}

// The names are read off the screens, so this holds however those come to word them.
test "every kind is found by what a thing's page and its button call it" with test_tabs {
  play(() => {
    _ = add_thing(councillor("Ann"), "Exhibit", Kind.all[each(0..Kind.all.size)])
    tab = open_tab("/things/1", browser: "resident")
    on_page = tab.texts(css("hgroup p"))[0].trim_prefix("No. 1 · ")
    tab.click("All things")
    on_button = tab.texts(css(".chips button"))[1]
    expect found_by(tab, on_page) == ["Exhibit"]
    expect found_by(tab, on_button) == ["Exhibit"]
  })
}

// The link to the list for ticking has to carry the last of these unchanged.
const searches: List<Text> = [
  "", "High Street", "Church Street", "tree", "highways", "lamps mill", "Station Road",
  "#2 & 3+4 = 100%",
]

// A row for ticking is its name, and then its number and place.
fn names_in(rows: [Text]) -> List<Text> { rows.map(row => "{row.cut_text(" No. ").0}").sorted() }

test "both screens find the same things, and ticking all that match adds just those"
    with test_tabs {
  play(() => {
    (ann, clerk) = (five_roads(), signed_in("clerk"))
    earlier = add_thing(ann, "Stile", :path, "Glebe")
    _ = add_thing(ann, "Culvert", :drain, "Plots #2 & 3+4 = 100%")
    for lamp in [1, 7, 8] { clerk.send(Server.things.set_withdrawn(ThingId(lamp), true)) }
    button = each("All", "Lamps", "Drains")
    (resident, tab) = (open_tab("/", browser: "resident"), ann.open_tab("/"))
    resident.click(button)
    for search in searches {
      found = found_by(resident, search)
      tab.visit("/")
      tab.type("Search", search)
      tab.click(button)
      tab.click("One letter about many")
      expect names_in(tab.texts(css(".tick"))) == found
      expect is_called_looser(tab) == is_called_looser(resident)

      tab.visit("{tab.address()}&tick={Int(earlier)}")
      tick_all = "Tick all that match ({found.size})"
      if found.is_empty() { expect tab.is_disabled(tick_all) } else { tab.click(tick_all) }
      tab.type("Search", "")
      tab.click("All")
      due = (found.filter(name => name != "Stile") + ["Stile"]).sorted()
      expect names_in(ticked(tab)) == due and tab.is_visible("{due.size} ticked")
    }
  })
}
