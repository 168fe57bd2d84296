// What's on paper when a letter is printed. These run in Chromium, with the print styles.
import test_tabs { BrowserTab, css }
import server/scenarios
import ./helpers { add_thing, letter }
import ./main { play }
import ./printout { printout }
import ./village { county, district, lamp_4, mill_lane }

with scenarios

// The room on an A4 sheet, in pixels.
const sheet_width = 720
const sheet_height = 1_000

// The printout has the letter's words and no others. What's only hidden would still be in a PDF, so
// nothing else may take up room either. Returns how many sheets it needs.
fn expect_just_the_letter(tab: BrowserTab) -> Int {
  written = tab.value("Letter")
  tab.resize(sheet_width, 100)
  tab.set_printing(true)
  (_address, paper) = tab.screen().cut('\n')
  expect (paper else "").words().list() == written.words().list()

  (text, page) = (tab.bounding_box(css("p.letter")), tab.bounding_box(css("html")))
  expect text.y == page.y and page.height <= text.height
  expect tab.title() == "Letter"  // A PDF keeps the page's title.
  tab.set_printing(false)
  tab.resize(sheet_width, sheet_height)
  text.height.to_int_clamped(1, 100_000).ceil_div(sheet_height)
}

test "a letter from a desk of 120 lamps is one sheet, and the desk then prints as before"
    with test_tabs {
  set_time_limit(2m)
  play(() => {
    (ann, _) = mill_lane()
    lamps = [lamp_4] + List.filled_by(119, i => add_thing(ann, "Lamp {i + 5}", place: "Mill Lane"))
    _ = ann.send(letter(lamps, district, "2027-02-01", :referred(county)))
    tab = ann.open_tab("/desk")
    desk = printout(tab)
    tab.click("Draft a letter to County about Lamp 4")
    tab.type("Letter", "{tab.value("Letter")}\nThank you.")
    expect tab.value("Letter").starts_with("Dear County,") and expect_just_the_letter(tab) == 1

    tab.click("Not now")
    expect printout(tab) == desk and desk.contains("Ask County, as District suggested.")
    expect tab.title() == "The desk"
  })
}

test "a letter about many things is printed alone, and runs on to the sheets that it needs"
    with test_tabs {
  play(() => {
    (ann, _) = mill_lane()
    _ = add_thing(ann, "Lamp 5")
    tab = ann.open_tab("/letters/new?tick=1&tick=2")
    tab.click("Draft a letter")
    tab.type("Who is it to?", "County")
    tab.click("Draft it")
    drafted = tab.value("Letter")
    expect drafted.contains("Lamp 4") and drafted.contains("Lamp 5")
    expect expect_just_the_letter(tab) == 1

    tab.type("Letter", drafted + List.filled_by(100, i => "\nLine {i + 1}").join(""))
    expect expect_just_the_letter(tab) == 3
  })
}
