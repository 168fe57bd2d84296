// What becomes of a form about many things that's interrupted.
import test_tabs { BrowserTab, css, open_tab, role }
import server/scenarios { TestClient, wait }
import ./account { signed_in }
import ./helpers { contacts_given }
import ./high_street { entry_counts, high_street, lamp_2 }
import ./main { play }
import ./page_helpers { begin_reply, draft_to, tick_box, tick_box_in_form, ticked }
import ./things

with scenarios, test_tabs

fn answer_box(lamp: Int) -> Text { "Answer for No. {lamp}, Lamp {lamp}" }

fn ticked_lamps(tab: BrowserTab) -> List<Text> {
  ticked(tab).map(row => Text(row.cut_text(" No. ").0))
}

// Whether `place` says that the lamp's own answer was lost.
fn says_lost(tab: BrowserTab, place: Str, lamp: Int) -> Bool {
  tab.texts(css("{place} > .alert")).any(it => it.contains("lost") and it.contains("No. {lamp},"))
}

// Comes to the screen by a link, so that Back has somewhere to go.
fn ticking_tab(client: TestClient) -> BrowserTab {
  tab = client.open_tab("/")
  tab.click("One letter about many")
  for lamp in 1..=3 { tab.click(tick_box("Lamp {lamp}")) }
  tab
}

test "a half-filled reply outlasts Escape, and a reload keeps its ticks and says what it lost" {
  play(() => {
    (ann, _) = high_street()
    tab = ticking_tab(ann)
    begin_reply(tab, "2027-02-20", "It's their job")
    tab.type("Their words", "See our list")
    tab.type(answer_box(2), "It isn't their job")
    tab.click(tick_box_in_form("Lamp 3"))
    if each(false, true) {
      as_left = tab.screen()
      tab.press("escape")
      tab.click("Keep it")
      expect tab.screen() == as_left
    }

    if each(false, true) {
      tab.back()
      tab.forward()
    } else {
      tab.reload()
    }

    expect ticked_lamps(tab) == ["Lamp 1", "Lamp 2"] and tab.screen().contains("See our list")
    expect says_lost(tab, "main", 2) and not says_lost(tab, "main", 1)

    begin_reply(tab, "2027-02-20", "It's their job")
    expect says_lost(tab, "dialog", 2)
    tab.type(answer_box(2), "It isn't their job")
    expect not says_lost(tab, "dialog", 2)
    tab.click("Record")
    expect contacts_given() == ["County", "", "", "", ""] and entry_counts(ann) == [1, 1, 0, 0, 0]
    expect ann.open_tab("/things/2").screen().contains("County said it isn't their job")

    tab.click(tick_box("Lamp 2"))
    tab.click("Record a reply")
    expect tab.value(answer_box(2)) == "" and not tab.screen().contains("lost")
  })
}

test "an enquiry outlasts Escape, and residents read its words and its reference" {
  play(() => {
    (ann, _) = high_street()
    tab = ann.open_tab("/letters/new?tick=1&tick=2")
    tab.click("Record an enquiry")
    tab.type("Who was asked?", "County")
    tab.type("What was asked", "Are these yours?")
    tab.type("Their reference", "PC/7")
    tab.press("escape")
    tab.click("Keep it")
    tab.click("Record")
    expect entry_counts(ann) == [1, 1, 0, 0, 0]
    for lamp in 1..=2 {
      expect open_tab("/things/{lamp}", browser: "resident").texts(css(".history li"))
        == ["1 March 2027 The parish asked County Are these yours? Their reference: PC/7"]
    }
  })
}

test "a lost answer is still named after an enquiry is cancelled, but not after Untick all" {
  play(() => {
    tab = high_street().0.open_tab("/letters/new?tick=1&tick=2")
    tab.click("Record a reply")
    tab.type(answer_box(2), "It isn't their job")
    tab.reload()
    expect tab.has_text(css("main > .alert"), ": No. 2, Lamp 2 (High Street).")
    tab.click("Record an enquiry")
    tab.click("Cancel")
    expect says_lost(tab, "main", 2)
    tab.click("Untick all")
    tab.click(tick_box("Lamp 2"))
    expect not tab.screen().contains("lost")
  })
}

// ## Whatever has been entered, and whatever interrupts it

// Each is a field and what's typed in it, or else something to click.
const entries_to_make: List<(Text, Text?)> = [
  ("Who replied?", "County"),
  ("Date of their reply", "2027-02-20"),
  ("Their words", "See our list"),
  ("Their reference", "SL/14"),
  (answer_box(2), "It's their job"),
  (role(:radio, "It's their job"), none),
  (tick_box_in_form("Lamp 3"), none),
]

test "Escape closes an untouched form, and asks once anything has been entered" {
  play(() => {
    tab = ticking_tab(high_street().0)
    for opener in ["Record an enquiry", "Record a reply"] {
      tab.click(opener)
      tab.press("escape")
      expect tab.count(css("dialog")) == 0
    }

    tab.click("Record a reply")
    (target, typing) = entries_to_make[each(0..entries_to_make.size)]
    if typing is some(text) { tab.type(target, text) } else { tab.click(target) }
    tab.press("escape")
    expect tab.count(css("dialog")) == 2
    tab.click("Discard")
    tab.click("Record a reply")
    expect tab.value("Their words") == "" and tab.value(answer_box(2)) == ""
    expect tab.count(css(".alert"), showing: "lost") == 0
  })
}

test "what's typed to add a body doesn't count as entered in the form behind it" {
  play(() => {
    tab = ticking_tab(high_street().0)
    tab.click(each("Record an enquiry", "Record a reply"))
    tab.click("Not listed? Add a body")
    tab.type("Name", "Canal Trust")
    tab.click("Add")
    tab.press("escape")
    expect tab.count(css("dialog")) == 0
  })
}

test "Escape asks even if only part of a date has been typed" {
  play(() => {
    tab = ticking_tab(high_street().0)
    tab.click("Record a reply")
    tab.press_in("Date of their reply", "2")
    tab.press("escape")
    expect tab.is_visible("Keep it")
  })
}

test "a thing that's unticked in an enquiry or a drafted letter stays so after a reload" {
  play(() => {
    tab = ticking_tab(high_street().0)
    if each(false, true) { tab.click("Record an enquiry") } else { draft_to(tab, "County") }

    signed_in("clerk").send(Server.things.set_withdrawn(lamp_2, true))
    wait(2s)
    tab.click(tick_box_in_form("Lamp 2"))
    tab.reload()
    expect ticked_lamps(tab) == ["Lamp 1", "Lamp 3"]
  })
}

type Lamp = Int where 1 <= it <= 3
type Step = toggle(Lamp) | answer(Lamp, Bool) | reload | back_and_forward | cancel | record
type Steps = List<Step> where it.size <= 8

// What the writer has chosen. `own` has the lamps that were given an answer of their own for this
// letter, and `entered` has those that were given it since the form opened.
data Writer {
  ticked: Set<Int> = Set.of([1, 2, 3]),
  own: Set<Int> = Set(),
  entered: Set<Int> = Set(),
  counts: List<Int> = [0, 0, 0, 0, 0],
}

fn Writer.take_step(edit self, tab: BrowserTab, step: Step) {
  match step {
    :toggle(lamp) => {
      if tab.count(tick_box_in_form("Lamp {lamp}")) == 0 { return }
      tab.click(tick_box_in_form("Lamp {lamp}"))
      if @ticked.has(lamp) { _ = @ticked.swap_remove(lamp) } else { @ticked.add(lamp) }
      return
    }
    :answer(lamp, is_own) => {
      if not @ticked.has(lamp) or is_own == @entered.has(lamp) { return }
      tab.type(answer_box(lamp), if is_own { "It isn't their job" } else { "The answer for all" })
      if is_own { @own.add(lamp) } else { _ = @own.swap_remove(lamp) }
      if is_own { @entered.add(lamp) } else { _ = @entered.swap_remove(lamp) }
      return
    }
    :reload => tab.reload()
    :back_and_forward => {
      tab.back()
      tab.forward()
    }
    :cancel => {
      tab.click("Cancel")
      @own = Set()
    }
    :record => {
      if @ticked.is_empty() { return }
      tab.click("Record")
      for lamp in @ticked { @counts[lamp - 1] += 1 }
      @ticked = Set()
      @own = Set()
    }
  }

  // The form has closed, so the writer opens another.
  @entered = Set()
  expect ticked_lamps(tab) == [1, 2, 3].filter(lamp => @ticked.has(lamp)).map(lamp => "Lamp {lamp}")
  if not @ticked.has(2) { tab.click(tick_box("Lamp 2")) }
  @ticked.add(2)
  begin_reply(tab, "2027-02-20", "It's their job")
}

test "no interruption ticks a thing again or drops its answer unsaid, and none outlasts its letter" (
  answered: Lamp,
  unticked: Lamp,
  steps: Steps,
) {
  set_time_limit(2m)
  play(() => {
    (ann, _) = high_street()
    tab = ticking_tab(ann)
    begin_reply(tab, "2027-02-20", "It's their job")
    var writer = Writer {}
    opening: List<Step> = [:answer(answered, true), :toggle(unticked)]
    for step in opening + steps + [:reload] {
      writer.take_step(tab, step)
      expect tab.count(css("dialog .tick :checked")) == writer.ticked.size
      for lamp in writer.ticked {
        is_entered = writer.entered.has(lamp)
        expect tab.value(answer_box(lamp)) == if is_entered { "declined" } else { "" }
        expect says_lost(tab, "dialog", lamp) == (writer.own.has(lamp) and not is_entered)
      }
    }

    expect entry_counts(ann) == writer.counts
  })
}
