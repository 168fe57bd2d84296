// What's on paper when a draft is printed. These run in Chromium, with the print styles.
import test_tabs { BrowserTab, css, in_row }
import server/scenarios { wait }
import ./account { signed_in }
import ./helpers { add_thing, letter }
import ./main { play }
import ./mill_lane { county, district, mill_lane, the_lamp }
import ./page_helpers { draft_to, printout }
import ./things
import ./village { gully, village }

with scenarios

// The room on an A4 sheet, in pixels.
const sheet_width = 720
const sheet_height = 1_000

// The printout has the draft's words and no others. What's only hidden would still be in a PDF, so
// nothing else may take up room either. Returns how many sheets it needs.
fn expect_just_the_letter(tab: BrowserTab) -> Int {
  written = tab.value("Letter")
  tab.resize(sheet_width, 100)
  tab.set_printing(true)
  (_address, paper) = tab.screen().cut('\n')
  expect (paper else "").words().list() == written.words().list()

  (text, page) = (tab.bounding_box(css("p.letter")), tab.bounding_box(css("html")))
  expect text.y == page.y and page.height <= text.height
  expect tab.title() == "Letter"  // A PDF keeps the page's title.
  tab.set_printing(false)
  tab.resize(sheet_width, sheet_height)
  text.height.to_int_clamped(1, 100_000).ceil_div(sheet_height)
}

test "a letter from a desk of 120 lamps is one sheet, and the desk then prints as before"
    with test_tabs {
  set_time_limit(2m)
  play(() => {
    (ann, _) = mill_lane()
    lamps =
      [the_lamp] + List.filled_by(119, i => add_thing(ann, "Lamp {i + 5}", place: "Mill Lane"))
    _ = ann.send(letter(lamps, district, "2027-02-01", :referred(county)))
    tab = ann.open_tab("/desk")
    desk = printout(tab)
    tab.click("Draft a letter to County about Lamp 4")
    tab.type("Letter", "{tab.value("Letter")}\nThank you.")
    expect tab.value("Letter").starts_with("Dear County,") and expect_just_the_letter(tab) == 1
    expect printout(tab).contains("District referred us to you.")

    tab.click("Not now")
    expect printout(tab) == desk and desk.contains("Ask County, as District suggested.")
    expect tab.title() == "The desk"
  })
}

test "a letter about many things is printed alone, and runs on to the sheets that it needs"
    with test_tabs {
  set_time_limit(2m)
  play(() => {
    (ann, _) = mill_lane()
    _ = add_thing(ann, "Lamp 5")
    is_desks_offer = each(false, true)
    tab = ann.open_tab("/letters/new?tick=1&tick=2{if is_desks_offer { "&to=1" } else { "" }}")
    if is_desks_offer { tab.click("Draft a letter") } else { draft_to(tab, "County") }
    drafted = tab.value("Letter")
    expect drafted.contains("Lamp 4") and drafted.contains("Lamp 5")
    expect expect_just_the_letter(tab) == 1

    tab.type("Letter", drafted + List.filled_by(100, i => "\nLine {i + 1}").join(""))
    expect expect_just_the_letter(tab) == 3
    tab.type("Letter", "The end" + "\n".repeat(50))
    expect expect_just_the_letter(tab) == 1
  })
}

// ## Whichever draft it is, and whatever else is on the screen

test "each letter that the desk drafts is printed alone" with test_tabs {
  set_time_limit(2m)
  play(() => {
    tab = village().0.open_tab("/desk")
    steps = tab.texts(css(".steps li:has(button) p"))
    expect steps.size >= 5
    for step in steps {
      tab.click(in_row(step, css("button")))
      expect expect_just_the_letter(tab) == 1
      tab.click("Not now")
    }
  })
}

type Clutter = toast | quoted_typing | report | refusal

test "whatever else the page is saying, a letter is printed alone" with test_tabs {
  set_time_limit(2m)
  play(() => {
    tab = village().0.open_tab("/letters/new?tick=1&tick=2")
    draft_to(tab, "Barset County Council")
    match each(Clutter.toast, :quoted_typing, :report, :refusal) {
      :toast => {
        tab.click("Copy")
        expect tab.is_visible("Copied.")
      }
      :quoted_typing => {
        tab.type("Letter", "An angry first try")
        tab.reload()
        draft_to(tab, "Barset County Council")
        expect tab.screen().contains("An angry first try")
      }
      :report => {
        tab.click("I've sent it")
        tab.click("Tick all that match (8)")
        draft_to(tab, "Barset County Council")
        expect tab.count(css(".report")) == 1
      }
      :refusal => {
        signed_in("clerk").send(Server.things.set_withdrawn(gully, true))
        wait(2s)
        tab.click("I've sent it")
        expect tab.count(css(".form-error, dialog .tick")) == 2
      }
    }

    expect expect_just_the_letter(tab) == 1
  })
}

test "a letter isn't printed once its writer's session has ended" with test_tabs {
  play(() => {
    ann = village().0
    tab = ann.open_tab("/letters/new?tick=1")
    draft_to(tab, "Barset County Council")
    expect printout(tab).contains("Dear Barset")
    _ = ann.post("/_calls/sign_out", "")
    tab.click("I've sent it")
    expect tab.is_visible("Your session has ended.") and tab.count(css("p.letter")) == 0
  })
}
