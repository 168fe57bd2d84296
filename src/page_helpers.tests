// Short ways for a scene to use the page and read it back, in any parish.
import test_tabs { BrowserTab, css, role }
import server/scenarios { TestClient }
import ./records { ThingId }

// Opens the form for a thing, or for the ticked things, and fills in County's reply.
pub fn begin_reply(tab: BrowserTab, date: Str, answer: Str) {
  tab.click("Record a reply")
  tab.type("Who replied?", "County")
  tab.type("Date of their reply", date)
  tab.click(role(:radio, answer))
}

pub fn next_steps_for(client: TestClient, thing: ThingId) -> List<Text> {
  client.open_tab("/things/{Int(thing)}").texts(css(".steps p"))
}

pub fn printout(tab: BrowserTab) -> Text {
  tab.set_printing(true)
  paper = tab.screen()
  tab.set_printing(false)
  paper
}

// ## One letter about many things

pub fn tick_box(name: Str) -> Text { css("main > .ticks .tick", showing: name) }

pub fn tick_box_in_form(name: Str) -> Text { css("dialog .tick", showing: name) }

pub fn ticked(tab: BrowserTab) -> List<Text> { tab.texts(css("main > .ticks .tick:has(:checked)")) }

pub fn tick_count(tab: BrowserTab) -> Text { tab.texts(css(".tick-bar p")).join("") }

// Drafts a letter to the body about the ticked things.
pub fn draft_to(tab: BrowserTab, body: Str) {
  tab.click("Draft a letter")
  tab.type("Who is it to?", body)
  tab.click("Draft it")
}

// What the recorder is told of their letters.
pub fn report(tab: BrowserTab) -> List<Text> { tab.texts(css(".report :is(h2, p, li)")) }
