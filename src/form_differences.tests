// The forms for one thing and for many share their fields. These are the ways in which they differ.
import test_tabs { css, role }
import server/scenarios
import ./high_street { entry_counts, high_street }
import ./main { play }
import ./page_helpers { begin_reply }

with scenarios, test_tabs

test "one thing's enquiry is dated today, has no words or reference, and closes at Escape" {
  play(() => {
    tab = high_street().0.open_tab("/things/3")
    tab.click("Record an enquiry")
    expect tab.value("Date asked") == "2027-03-01"
    expect tab.count(css("dialog :is(input, select, textarea)")) == 2
    tab.type("Who was asked?", "County")
    tab.press("escape")
    expect tab.count(css("dialog")) == 0
  })
}

test "a reply opens with no date, and only one thing's has the hint about it" {
  play(() => {
    (address, has_hint) = each(("/things/3", true), ("/letters/new?tick=3", false))
    tab = high_street().0.open_tab(address)
    tab.click("Record a reply")
    expect tab.value("Date of their reply") == ""
    expect tab.is_visible("Only their latest reply counts.") == has_hint
  })
}

test "a direct contact that's been begun stays in a reply about many things, but not about one" {
  play(() => {
    (ann, _) = high_street()
    (many, one) = (ann.open_tab("/letters/new?tick=1&tick=2"), ann.open_tab("/things/3"))
    for tab in [many, one] {
      begin_reply(tab, "2027-02-20", "It's their job")
      tab.click("They gave a direct contact")
      tab.type("Phone", "01632 960123-4")
      tab.click(role(:radio, "It isn't their job"))
    }

    many.click("Record")
    expect many.texts(css(".field-error")) == ["Enter one phone number, such as 01632 960123."]
    expect many.value("Phone") == "01632 960123-4"
      and many.attribute("Phone", "aria-invalid") == "true"
    expect entry_counts(ann) == [0, 0, 0, 0, 0]
    many.type("Phone", "")
    many.click("Record")
    expect entry_counts(ann) == [1, 1, 0, 0, 0]

    expect not one.is_visible("They gave a direct contact")
    one.click("Record")
    expect one.texts(css(".history h3")) == ["County said it isn't their job"]
  })
}
