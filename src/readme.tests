// The example under "Trying it" in README.md, step by step. Change the two together.
import test_tabs { BrowserTab, css, open_tab, role }
import server/scenarios
import ./account { sign_in_by_form }
import ./main { play }

fn set_up_the_lamp(tab: BrowserTab) {
  tab.click("Council sign-in")
  sign_in_by_form(tab, "clerk", "a-password")

  tab.click(role(:link, "Bodies"))
  for (name, phone) in [("County Council", ""), ("District Council", "01632 960123")] {
    tab.click("Add a body")
    tab.type(role(:field, "Name"), name)
    tab.type(role(:field, "Phone"), phone)
    tab.click("Add")
  }

  tab.click("Directory")
  tab.click("Add a thing")
  tab.type("What is it?", "Lamp 4")
  tab.type("Where is it?", "Mill Lane")
  tab.click("Add")
}

test "the README's example gives a resident the contact that it shows" with scenarios, test_tabs {
  play(() => {
    tab = open_tab("/")
    set_up_the_lamp(tab)
    expect tab.texts(css(".answer h2")) == ["Not asked yet"]

    tab.click("Record a reply")
    tab.type("Who replied?", "County Council")
    tab.type("Date of their reply", "2026-11-02")
    tab.click(role(:radio, "Ask someone else"))
    tab.type("Who did they say to ask?", "District Council")
    tab.click("Record")
    expect tab.texts(css(".answer h2")) == ["Passed on"]
    expect tab.texts(css(".steps p")) == ["Ask District Council, as County Council suggested."]

    tab.click("Record a reply")
    tab.type("Who replied?", "District Council")
    tab.type("Date of their reply", "2026-11-16")
    tab.click(role(:radio, "It's their job"))
    tab.type("Their reference", "SL/14")
    tab.click("Record")

    resident = open_tab("/", browser: "resident")
    resident.type(role(:field), "mill lane")
    resident.click("Lamp 4")
    expect resident.texts(css(".answer :is(h2, p, a)")) == [
      "This is the job of",
      "District Council",
      "They accepted it on 16 November 2026. Quote their reference SL/14.",
      "01632 960123",
    ]
  })
}
