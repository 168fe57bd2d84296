// The contact that residents are given, as the directory and a thing's page show it.
import calls { Edit }
import test_tabs { BrowserTab, css, open_tab }
import unicode
import server/scenarios { TestClient }
import ../share/contacts { Website }
import ./account { signed_in }
import ./bodies
import ./entries
import ./helpers { reply }
import ./main { play }
import ./parish
import ./records { BodyDetails, Event }
import ./village { county, post_office_lamp, village }

with scenarios

fn ring(phone: Str) -> Event { :accepted(Contact { phone }) }

// The numbers for the Post Office lamp, in the directory and then on its page.
fn numbers_shown() -> List<Text> {
  tab = open_tab("/?search=post+office", browser: "resident")
  listed = tab.texts(css(".who small"))
  tab.click("Lamp outside the Post Office")
  listed + tab.texts(css(".answer a[href^=tel]"))
}

test "the direct line is from the acceptance that counts, and no other" with test_tabs {
  play(() => {
    (ann, _) = village()
    _ = ann.send(reply(post_office_lamp, county, "2027-02-10", ring("01632 960888")))
    _ = ann.send(reply(post_office_lamp, county, "2027-02-01", ring("01632 960999")))
    expect numbers_shown() == ["01632 960888", "01632 960888"]

    // These are the first acceptance to be recorded, and then the latest.
    for position in [1, 3] {
      ann.send(Server.entries.strike(post_office_lamp, position, ""))
    }

    expect numbers_shown() == ["01632 960999", "01632 960999"]

    // A blank is filled from the address book, and not from an earlier acceptance.
    _ = ann.send(reply(post_office_lamp, county, "2027-02-20", ring(" ")))
    expect numbers_shown() == ["01632 960001", "01632 960001"]
  })
}

test "each part of a direct contact comes before the address book's" with test_tabs {
  play(() => {
    direct = Contact {
      team: "Night crew",
      phone: "01632 960888",
      email: "lamps@county.example",
      website: "https://county.example/lamps",
    }

    _ = village().0.send(reply(post_office_lamp, county, "2027-02-10", :accepted(direct)))
    tab = open_tab("/things/1", browser: "resident")
    expect tab.is_visible("They accepted it on 10 February 2027. Ask for: Night crew.")
    expect tab.texts(css(".answer a")) == [direct.phone, direct.email, "Report it online"]
    expect tab.attribute("Report it online", "href") == direct.website
  })
}

// Residents are sent a body's contact once for each thing that it looks after.
test "a contact can't be padded out with blanks, wherever it's given" {
  play(() => {
    ((ann, _), clerk, blanks) = (village(), signed_in("clerk"), " ".repeat(5_000))
    was = copy ann.send(Server.bodies.list())[0].details
    for contact in [
      Contact { phone: blanks },
      Contact { email: "help@county.example{blanks}" },
      Contact { website: "{blanks}https://county.example" },
    ] {
      padded = BodyDetails { name: "Shire", contact }
      expect ann.send(Server.bodies.add(padded)) fails e and e.kind is :invalid
      correction = Edit.of(was, BodyDetails { ..was, contact })
      expect ann.send(Server.bodies.correct(county, correction)) fails e and e.kind is :invalid
      expect ann.send(reply(post_office_lamp, county, "2027-02-10", :accepted(contact))) fails e
        and e.kind is :invalid
    }

    var details = clerk.send(Server.parish.details())
    saved = copy details
    details.phone = blanks
    expect clerk.send(Server.parish.save(Edit.of(saved, details))) fails e and e.kind is :invalid
  })
}

test "the longest contact that the forms take is saved" {
  play(() => {
    longest = Contact {
      team: "𝔄".repeat(100),
      phone: "+1{"0".repeat(28)}",
      email: " {"a".repeat(64)}@{"{"b".repeat(60)}.".repeat(3)}gov.uk ",
      website: " https://a.example/{"c".repeat(490)} ",
    }

    (ann, _) = village()
    _ = ann.send(Server.bodies.add(BodyDetails { name: "Shire", contact: longest }))
    expect ann.send(reply(post_office_lamp, county, "2027-02-10", :accepted(longest))) is :current
  })
}

// The answer for the Post Office lamp, once the county has accepted it with this web page.
fn answer_with(ann: TestClient, website: Str) -> BrowserTab {
  _ = ann.send(reply(post_office_lamp, county, "2027-02-10", :accepted(Contact { website })))
  open_tab("/things/1", browser: "resident")
}

test "a web page that was pasted with a stray character still gets a resident there"
    with test_tabs {
  play(() => {
    tab = answer_with(village().0, "https://county.example/lamps{each("\u{a0}", "\u{200b}")}")
    expect tab.attribute("Report it online", "href") == "https://county.example/lamps"
  })
}

test "a web page that can't be a link is spelled out, and isn't a dead button" with test_tabs {
  play(() => {
    tab = answer_with(village().0, `https://county.example\lamps`)
    expect tab.has_text(css(".answer"), `https://county.example\lamps`)
    expect not tab.is_visible("Report it online")
  })
}

test "a resident can get to any web page that the forms take" with test_tabs {
  set_time_limit(2m)
  play(() => {
    (ann, _) = village()
    for char in "\t\u{a0}\u{ad}\u{200b}\u{200e}\u{202c}\u{3000}\u{feff}@:[\\%#?<".chars {
      is_unseen = char.is_space() or unicode.is_default_ignorable(char)
      for tidy in ["https://county.example", "https://county.example/lamps"] {
        website = Website.of("{tidy}{char}") else continue
        tab = answer_with(ann, website)
        if is_unseen {
          expect tab.attribute("Report it online", "href") == tidy
        } else {
          expect tab.count(css(".answer a[href^=https]")) == 1
            or tab.has_text(css(".answer"), website)
        }

        tab.close()
      }
    }
  })
}
