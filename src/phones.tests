// Which phone numbers can be entered, and what a resident's button dials.
import calls { Edit }
import test_tabs { BrowserTab, css, open_tab }
import server/scenarios
import ../share/contacts { Contact }
import ./account { signed_in }
import ./bodies
import ./bulk_letters { Item, Shared }
import ./helpers { reply }
import ./main { play }
import ./mill_lane { county, mill_lane, the_lamp }
import ./page_helpers { begin_reply }
import ./parish
import ./records { BodyDetails, ParishDetails }
import ./verdict { ours, said }

with scenarios

// Where the number that a resident is shown leads, or none if it isn't a link.
fn dialled(tab: BrowserTab, phone: Str) -> Text? {
  expect tab.texts(css(".contact-links > *")).has(phone.words().list().join(" "))
  if tab.count(css(".contact-links a")) == 0 { return none }
  tab.attribute(css(".contact-links a"), "href") else "a link with no address"
}

type Form = new_body | old_body | one_reply | many_replies | parish

// Fills in all of the form but its phone number. Returns that field's label, and the button's.
fn begin(tab: BrowserTab, form: Form) -> (Text, Text) {
  match form {
    :new_body => {
      tab.visit("/bodies")
      tab.click("Add a body")
      tab.type("Name", "Trust")
      ("Phone", "Add")
    }
    :old_body => {
      tab.visit("/bodies")
      tab.click("Edit County")
      ("Phone", "Save")
    }
    :one_reply | :many_replies => {
      tab.visit(if form is :one_reply { "/things/1" } else { "/letters/new?tick=1" })
      begin_reply(tab, "2027-02-20", "It's their job")
      tab.click("They gave a direct contact")
      ("Phone", "Record")
    }
    :parish => {
      tab.visit("/parish")
      ("Clerk's phone", "Save")
    }
  }
}

test "a number with too many digits is refused at its field, in every form" with test_tabs {
  set_time_limit(2m)
  play(() => {
    _ = mill_lane()
    tab = signed_in("clerk").open_tab("/")
    (field, button) = begin(tab, Form.all[each(0..Form.all.size)])
    for phone in ["01632 960123 (9-5)", "01632 960123-4", "01632 960123 01632 960124"] {
      tab.type(field, phone)
      tab.click(button)
      expect tab.texts(css(".field-error")) == ["Enter one phone number, such as 01632 960123."]
      expect tab.attribute(field, "aria-invalid") == "true" and tab.value(field) == phone
    }

    tab.type(field, "01632 960123")
    tab.click(button)
    expect tab.count(css("dialog, .field-error, .form-error")) == 0
  })
}

test "a contact that's also too long is refused for that first, except in a body's correction" {
  play(() => {
    (_, clerk) = (mill_lane(), signed_in("clerk"))
    contact = Contact { phone: "01632 960123-4", email: " ".repeat(2_000) }
    too_long = "That contact is too long. Remove the extra spaces."
    expect clerk.send(Server.bodies.add(BodyDetails { name: "Trust", contact })) fails e
      and e.message == too_long
    expect clerk.send(reply(the_lamp, county, "2027-02-20", :accepted(contact))) fails e
      and e.message == too_long
    details = ParishDetails { phone: contact.phone, email: contact.email }
    expect clerk.send(Server.parish.save(Edit.of(ParishDetails {}, details))) fails e
      and e.message == too_long

    was = BodyDetails { name: "County" }
    correction = Edit.of(was, BodyDetails { ..was, contact })
    expect clerk.send(Server.bodies.correct(county, correction)) fails e
      and e.message == "Enter one phone number, such as 01632 960123."
  })
}

test "a resident's button dials the number that's shown" with test_tabs {
  play(() => {
    (ann, _) = mill_lane()
    for (phone, number) in [
      ("101", "101"),
      ("0800 1111", "08001111"),
      ("(01632) 960123", "01632960123"),
      ("+44 1632 960123", "+441632960123"),
      ("+44 (0)1632 960123", "+441632960123"),
      ("+44 (01632) 960123", "+441632960123"),
      ("+44 01632 960123", "+441632960123"),
      ("+353 1 555 0123", "+35315550123"),
    ] {
      _ = ann.send(reply(the_lamp, county, "2027-02-20", :accepted(Contact { phone })))
      expect dialled(open_tab("/things/1", browser: "resident"), phone) == "tel:{number}"
    }
  })
}

// ## However a number is written, and wherever it's sent

// How a number may begin, how many digits that counts for, and what's dialled for it.
table Start   | written: Str | counted: Int? | dialled: Str {
  bare        | ""           | 0             | ""
  area        | "(0"         | 1             | "0"
  home        | "+44 "       | 1             | "+44"
  home_zero   | "+440"       | 1             | "+44"
  home_option | "+44 (0) "   | 1             | "+44"
  home_area   | " +44 (0"    | 1             | "+44"
  bracketed   | "(+44) 0"    | 1             | "+44"
  abroad      | "+353 "      | none          | "+353"
}

// Each is some digits, and what follows them.
table Group | digits: Str | gap: Str {
  one       | "9"         | "-"
  two       | "50"        | ""
  area      | "1632"      | ") "
  local     | "960"       | " "
}

type Groups = List<Group> where 1 <= it.size <= 4

test "every export takes just the numbers that the rule allows, and each dials as it reads" (
  start: Start,
  groups: Groups,
) with test_tabs {
  set_time_limit(2m)
  digits = groups.map(group => group.digits).join("")
  phone = "{start.written}{groups.map(group => "{group.digits}{group.gap}").join("")}"
  if phone.size > 30 or phone.bytes.count(byte => byte.is_digit()) < 3 { return }  // not a Phone
  is_allowed = start.counted is not some(count) or 3 <= count + digits.size <= 11
  play(() => {
    (_, clerk, contact) = (mill_lane(), signed_in("clerk"), Contact { phone })
    (was, date) = (BodyDetails { name: "County" }, said(1, 5, ours).exchange.date)
    shared = Shared { body: county, date, answer: :accepted, contact }
    answers = [
      clerk.post_call(Server.bodies.add(BodyDetails { name: "Trust", contact })),
      clerk.post_call(Server.bodies.correct(county, Edit.of(was, BodyDetails { ..was, contact }))),
      clerk.post_call(reply(the_lamp, county, "2027-02-20", :accepted(contact))),
      clerk.post_call(Server.bulk_letters.record([Item { thing: the_lamp }], shared)),
      clerk.post_call(Server.parish.save(Edit.of(ParishDetails {}, ParishDetails { phone }))),
    ]

    expect answers.all(answer => answer.status() == if is_allowed { 200 } else { 400 })
    if not is_allowed { return }
    tab = open_tab("/things/1", browser: "resident")
    for place in [".answer", ".colophon"] {
      expect tab.attribute(css("{place} a"), "href") == "tel:{start.dialled}{digits}"
    }
  })
}
