// What's on paper when a thing's page is printed. These run in Chromium, with the print styles.
import calls { Edit }
import test_tabs { BrowserTab, css, open_tab }
import server/scenarios
import ../share/contacts { Contact }
import ./account { signed_in }
import ./bodies
import ./entries
import ./helpers { add_thing, reply }
import ./main { play }
import ./mill_lane { county, district, mill_lane, the_lamp }
import ./notes
import ./page_helpers { begin_reply, printout }
import ./records { BodyDetails, Event }
import ./verdict { ours }

with scenarios

// The clerk's page for a lamp that the county has accepted, with a struck rival and a note.
fn clerks_page() -> BrowserTab {
  ((ann, bo), clerk) = (mill_lane(), signed_in("clerk"))
  was = BodyDetails { name: "County" }
  contact = Contact { website: "https://county.example/lamps" }
  _ = ann.send(Server.bodies.correct(county, Edit.of(was, BodyDetails { ..was, contact })))
  _ = ann.send(reply(the_lamp, county, "2027-02-10", ours))
  _ = bo.send(reply(the_lamp, district, "2027-02-01", ours))
  clerk.send(Server.entries.strike(the_lamp, 1, "Bo misread the letter"))
  ann.send(Server.notes.add(the_lamp, "Ring Jim at home"))
  clerk.open_tab("/things/1")
}

test "working notes stay off a printout" with test_tabs {
  play(() => {
    tab = clerks_page()
    (screen, paper) = (tab.screen(), printout(tab))
    expect paper.contains("County said it's their job")
    for private in ["Ring Jim at home", "Working notes", "Council only"] {
      expect screen.contains(private) and not paper.contains(private)
    }
  })
}

test "the clerk's printout reads the same as a resident's" with test_tabs {
  play(() => {
    tab = clerks_page()
    (screen, paper) = (tab.screen(), printout(tab))
    for private in ["District", "Ann", "Bo", "Jim", "Strike", "misread"] {
      expect screen.contains(private) and not paper.contains(private)
    }

    expect paper == printout(open_tab("/things/1", browser: "resident"))
    expect paper.contains("They accepted it on 10 February 2027.")
  })
}

test "an entry from a letter about several things prints as an ordinary one" with test_tabs {
  play(() => {
    (ann, bo) = mill_lane()
    _ = bo.send(
      helpers.letter([the_lamp, add_thing(bo, "Lamp 5")], county, "2027-02-20", :accepted)
    )
    tab = ann.open_tab("/things/1")
    expect tab.is_visible("From a letter about 2 things") and not printout(tab).contains("letter")
    expect_residents_printout(tab)
  })
}

test "what a letter did stays off a thing's printout" with test_tabs {
  play(() => {
    (ann, _) = mill_lane()
    _ = ann.send(reply(the_lamp, district, "2027-02-01", ours))
    tab = ann.open_tab("/letters/new?tick=1")
    begin_reply(tab, "2027-02-20", "It's their job")
    tab.click("Record")
    tab.click("No. 1, Lamp 4 (Mill Lane)")
    expect tab.is_visible("1 entry recorded for County")
    expect_residents_printout(tab)
  })
}

test "a web page's address is spelled out on paper, and only there" with test_tabs {
  play(() => {
    tab = clerks_page()
    (screen, paper) = (tab.screen(), printout(tab))
    expect paper.contains("https://county.example/lamps") and not paper.contains("Report it online")
    expect screen.contains("Report it online") and not screen.contains("county.example/lamps")
  })
}

test "a thing that's been taken out leaves out the same, and keeps its notice" with test_tabs {
  play(() => {
    tab = clerks_page()
    residents = printout(open_tab("/things/1", browser: "resident"))
    tab.click("More")
    tab.click("Take out of the directory")
    (top, rest) = printout(tab).cut_text("Where each body stands")
    expect rest is not none and rest == residents.cut_text("Where each body stands").1
    expect top.lines()[1..] == [
      "Lamp 4 No. 1 · Street lamp · Mill Lane Last updated 10 February 2027",
      "The clerk has taken this out of the directory, so residents can't see it.",
    ]
  })
}

// ## Whatever is on record, and whatever is open

// The words, and where they end on a sheet's width, so that a gap can't tell of what was left out.
fn expect_residents_printout(tab: BrowserTab) {
  sheets = [tab, open_tab("/things/1", browser: "resident")].map(reader => {
    reader.resize(720, 1_000)
    reader.set_printing(true)
    (reader.title(), reader.screen(), reader.bounding_box(css("main")).height)
  })

  expect sheets[0] == sheets[1]
}

type Answer = asked | accepted | accepted_with_contact | declined | referred
type Day = Int where 1 <= it <= 3

// A reply or an enquiry to record.
data Sample { is_countys: Bool, day: Day, answer: Answer, is_anns: Bool, is_struck: Bool }

type Samples = List<Sample> where it.size <= 4

fn expect_same_printouts(samples: [Sample], is_clerks: Bool) {
  ((ann, bo), clerk) = (mill_lane(), signed_in("clerk"))
  bo.send(Server.notes.add(the_lamp, "Ring Jim at home"))
  for position, sample in samples {
    (body, other) = if sample.is_countys { (county, district) } else { (district, county) }
    event: Event = match sample.answer {
      :asked => :asked
      :accepted => ours
      :accepted_with_contact => :accepted(Contact { team: "Jim", website: "https://jim.example" })
      :declined => :declined
      :referred => :referred(other)
    }

    author = if sample.is_anns { ann } else { bo }
    _ = author.send(reply(the_lamp, body, "2027-02-0{sample.day}", event, "Letter {position}"))
    if sample.is_struck {
      clerk.send(Server.entries.strike(the_lamp, position, "A slip"))
    }
  }

  expect_residents_printout((if is_clerks { clerk } else { ann }).open_tab("/things/1"))
}

test "whatever is on record, the council prints what a resident would" (
  samples: Samples,
  is_clerks: Bool,
) with test_tabs {
  set_time_limit(2m)
  play(() => expect_same_printouts(samples, is_clerks))
}

test "whichever entries are struck, even all of them, a printout has no sign of it" with test_tabs {
  set_time_limit(2m)
  samples = [Answer.declined, :accepted_with_contact].map(answer => Sample {
    is_countys: true,
    day: 1,
    answer,
    is_anns: true,
    is_struck: each(false, true),
  })

  play(() => expect_same_printouts(samples, is_clerks: false))
}

// Each is the buttons to press, to open something over the page.
const ways_to_cover: List<List<Text>> = [
  ["Record a reply"],
  ["Record a reply", "Not listed? Add a body"],
  ["Record an enquiry"],
  ["More"],
  ["More", "Edit details"],
  ["Draft a letter to District about Lamp 4"],
  ["Draft a letter to District about Lamp 4", "I've sent it"],
  ["Strike the note: Ring Jim at home"],
  ["Strike 1 February 2027: County said to ask District"],
]

fn page_with_a_lead() -> BrowserTab {
  (ann, _) = mill_lane()
  _ = ann.send(reply(the_lamp, county, "2027-02-01", :referred(district)))
  ann.send(Server.notes.add(the_lamp, "Ring Jim at home"))
  ann.open_tab("/things/1")
}

test "whatever is open over a thing's page, it prints as a resident's would" with test_tabs {
  set_time_limit(2m)
  play(() => {
    tab = page_with_a_lead()
    for button in ways_to_cover[each(0..ways_to_cover.size)] { tab.click(button) }
    expect_residents_printout(tab)
  })
}

test "a reason for striking that's quoted back after a reload isn't printed" with test_tabs {
  play(() => {
    tab = page_with_a_lead()
    tab.click(css(".byline button"))
    tab.type("Reason", "Bo misread the letter")
    tab.reload()
    expect tab.screen().contains("Bo misread the letter")
    expect_residents_printout(tab)
  })
}
