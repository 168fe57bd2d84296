// What's on paper when a thing's page is printed. These run in Chromium, with the print styles.
import calls { Edit }
import test_tabs { BrowserTab, css, open_tab }
import server/scenarios
import ../share/contacts { Contact }
import ./account { signed_in }
import ./bodies
import ./entries
import ./helpers { reply }
import ./main { play }
import ./notes
import ./records { BodyDetails }
import ./verdict { ours }
import ./village { county, district, lamp_4, mill_lane }

with scenarios

fn printout(tab: BrowserTab) -> Text {
  tab.set_printing(true)
  paper = tab.screen()
  tab.set_printing(false)
  paper
}

// The clerk's page for a lamp that the county has accepted, with a struck rival and a note.
fn clerks_page() -> BrowserTab {
  ((ann, bo), clerk) = (mill_lane(), signed_in("clerk"))
  was = BodyDetails { name: "County" }
  contact = Contact { website: "https://county.example/lamps" }
  _ = ann.send(Server.bodies.correct(county, Edit.of(was, BodyDetails { ..was, contact })))
  _ = ann.send(reply(lamp_4, county, "2027-02-10", ours))
  _ = bo.send(reply(lamp_4, district, "2027-02-01", ours))
  clerk.send(Server.entries.strike(lamp_4, 1, "Bo misread the letter"))
  ann.send(Server.notes.add(lamp_4, "Ring Jim at home"))
  clerk.open_tab("/things/1")
}

test "working notes stay off a printout" with test_tabs {
  play(() => {
    tab = clerks_page()
    (screen, paper) = (tab.screen(), printout(tab))
    expect paper.contains("County said it's their job")
    for private in ["Ring Jim at home", "Working notes", "Council only"] {
      expect screen.contains(private) and not paper.contains(private)
    }
  })
}

test "the clerk's printout reads the same as a resident's" with test_tabs {
  play(() => {
    tab = clerks_page()
    (screen, paper) = (tab.screen(), printout(tab))
    for private in ["District", "Ann", "Bo", "Jim", "Strike", "misread"] {
      expect screen.contains(private) and not paper.contains(private)
    }

    expect paper == printout(open_tab("/things/1", browser: "resident"))
    expect paper.contains("They accepted it on 10 February 2027.")
  })
}

test "a web page's address is spelled out on paper, and only there" with test_tabs {
  play(() => {
    tab = clerks_page()
    (screen, paper) = (tab.screen(), printout(tab))
    expect paper.contains("https://county.example/lamps") and not paper.contains("Report it online")
    expect screen.contains("Report it online") and not screen.contains("county.example/lamps")
  })
}

test "a thing that's been taken out leaves out the same, and keeps its notice" with test_tabs {
  play(() => {
    tab = clerks_page()
    residents = printout(open_tab("/things/1", browser: "resident"))
    tab.click("More")
    tab.click("Take out of the directory")
    (top, rest) = printout(tab).cut_text("Where each body stands")
    expect rest is not none and rest == residents.cut_text("Where each body stands").1
    expect top.lines()[1..] == [
      "Lamp 4 No. 1 · Street lamp · Mill Lane",
      "The clerk has taken this out of the directory, so residents can't see it.",
    ]
  })
}
