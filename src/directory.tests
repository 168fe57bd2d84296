import test_tabs { css, open_tab }
import server/scenarios { anonymous, becomes_true }
import ../share/contacts { Contact }
import ./helpers { add_body, add_thing, reply }
import ./main { play }
import ./people { councillor }
import ./village { district, hedge, village }

with scenarios

test "a new parish's directory is empty, and needs no account" with test_tabs {
  play(() => {
    tab = open_tab("/")
    expect tab.is_visible("Nothing has been listed yet.") and not tab.is_visible("Add a thing")
  })
}

test "each thing is listed by name, with its contact or the reason that it has none"
    with test_tabs {
  play(() => {
    _ = village()
    tab = open_tab("/", browser: "resident")
    expect tab.is_visible("8 things, 2 with a contact")
    expect tab.texts(css(".listings h2")) == [
      "Broken stile", "Bus shelter", "Fingerpost", "Gully that floods", "Lamp by the garages",
      "Lamp outside the Post Office", "Overgrown hedge", "Roadside ditch",
    ]
    expect tab.texts(css(".who strong, .who .badge")) == [
      "Awaiting a reply", "Passed on", "Not asked yet", "Going in circles", "Nobody accepts it",
      "Barset County Council", "Claimed twice", "Lower Eve Drainage Board",
    ]

    // The first is the direct line from the reply, and the second is from the address book.
    expect tab.texts(css(".who small")) == ["01632 960777", "01632 960005"]
  })
}

test "a card gives the phone number, or else the email, or else the web page" with test_tabs {
  play(() => {
    ann = councillor("Ann")
    body = add_body(ann, "District")
    by_web = Contact { website: "https://district.example" }
    by_email = Contact { ..by_web, email: "a@district.example" }
    for i, contact in [Contact { ..by_email, phone: "01632 960777" }, by_email, by_web] {
      _ = ann.send(reply(add_thing(ann, "Lamp {i + 1}"), body, "2027-02-20", :accepted(contact)))
    }

    expect open_tab("/", browser: "resident").texts(css(".who")) == [
      "District 01632 960777",
      "District a@district.example",
      "District https://district.example",
    ]
  })
}

test "a resident searches by any words, or picks a kind" with test_tabs {
  play(() => {
    _ = village()
    tab = open_tab("/", browser: "resident")
    tab.type("Search", "drain MILL")
    expect tab.texts(css(".listings h2")) == ["Gully that floods", "Roadside ditch"]
    expect tab.is_visible("2 things, 1 with a contact")
    tab.click("Lamps")
    expect tab.is_visible("Nothing matches. Try just the name of the road.")
    tab.type("Search", "county")
    expect tab.texts(css(".listings h2")) == ["Lamp outside the Post Office"]
  })
}

test "an open directory gains a contact when a rival withdraws" with test_tabs {
  play(() => {
    (ann, _) = village()
    tab = open_tab("/?search=overgrown", browser: "resident")
    expect not anonymous().post_call(Server.directory.list()).contains("01632 960004")
    _ = ann.send(reply(hedge, district, "2027-02-20", :declined))
    expect becomes_true(5s, () => tab.texts(css(".who small")) == ["01632 960004"])
    tab.type("Search", "hiram’s")
    expect tab.texts(css(".listings h2")) == ["Overgrown hedge"]
  })
}
