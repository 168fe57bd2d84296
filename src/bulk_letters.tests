import calls { Edit }
import tasks
import server/scenarios { anonymous, kill, start }
import ./account { signed_in }
import ./bodies { Score }
import ./directory
import ./helpers { add_body, add_thing, contacts_given, letter, reply }
import ./high_street {
  county, district, drain, entry_counts, high_street, housing, lamp_1, lamp_2, lamp_3, lamp_4,
  lamps,
}
import ./main { play }
import ./records { BodyDetails, ThingDetails }
import ./things
import ./verdict { ours }

with scenarios

fn countys(answer: Answer) -> Shared {
  Shared { body: county, date: time.Date.of(2027, 2, 20) else never, answer }
}

// About Lamps 1, 2 and 3, with an answer of its own for Lamp 2.
fn mixed(second: Answer) -> List<Item> {
  [Item { thing: lamp_1 }, Item { thing: lamp_2, answer: second }, Item { thing: lamp_3 }]
}

test "each thing gains an ordinary entry, and the direct contact goes with each acceptance" {
  play(() => {
    (ann, bo) = high_street()
    contact = Contact { phone: "01632 960777" }
    shared = Shared { ..countys(:accepted), contact, words: "See our list", reference: "SL/14" }
    report = bo.send(Server.bulk_letters.record(mixed(:referred(housing)), shared))
    expect report == Report { letter: LetterId(1), body: "County", count: 3, remarks: [] }
    expect entry_counts(ann) == [1, 1, 1, 0, 0]
    expect contacts_given() == ["County", "", "County", "", ""]
    expect ann.send(Server.bodies.list())[0].score == Score { accepted: 2, referred: 1 }
    for thing in lamps[..3] {
      [entry] = ann.send(Server.directory.thing(thing)).history else never
      expect (entry.date, entry.words, entry.reference) == (shared.date, "See our list", "SL/14")
      expect entry.provenance?.author == "Bo"
      expect entry.provenance?.contact == if thing == lamp_2 { none } else { some(contact) }
    }
  })
}

test "a letter leaves the names of its things and bodies to the clerk" {
  play(() => {
    (ann, bo) = high_street()
    _ = bo.send(Server.bulk_letters.record(mixed(:referred(housing)), countys(:accepted)))
    renaming = Edit.of(BodyDetails { name: "Housing" }, BodyDetails { name: "Homes" })
    expect ann.send(Server.bodies.correct(housing, renaming)) fails e and e.kind is :forbidden
    for thing in lamps[..3] {
      was = ann.send(Server.directory.thing(thing)).listing.details
      change = Edit.of(was, ThingDetails { ..was, name: "Post" })
      expect ann.send(Server.things.correct(thing, change)) fails e and e.kind is :forbidden
    }
  })
}

test "a thing is only reported as claimed twice if the letter made it so" {
  play(() => {
    (ann, _) = high_street()
    _ = ann.send(letter(lamps, district, "2027-02-01", :accepted))
    _ = ann.send(reply(lamp_1, housing, "2027-02-01", ours))
    _ = ann.send(reply(lamp_2, county, "2027-02-21", :declined))
    _ = ann.send(reply(lamp_3, county, "2027-02-20", :declined))
    report = ann.send(letter(lamps.reversed(), county, "2027-02-20", :accepted))
    expect report.remarks.map(it => (it.thing, it.recorded, it.is_newly_contested))
      == [(lamp_2, :outdated, false), (lamp_3, :displacing, true), (lamp_4, :current, true)]
  })
}

test "a letter that's wrong as a whole saves nothing, and blames no thing" {
  play(() => {
    (ann, _) = high_street()
    too_many = List.filled_by(501, i => ThingId(i + 1))
    both = "A letter is a reply or an enquiry, and can't be both."
    for (call, message) in [
      (
        letter(lamps, county, "2027-03-02", :accepted),
        "That day hasn't come yet. Use the date on the letter.",
      ),
      (letter(lamps, county, "0027-02-20", :asked), "Check the year."),
      (
        letter(lamps, BodyId(9), "2027-02-20", :accepted),
        "That body is no longer listed. Choose another.",
      ),
      (
        letter([], county, "2027-02-20", :accepted),
        "A letter covers 1 to 500 things, and 0 are ticked.",
      ),
      (
        letter(too_many, county, "2027-02-20", :accepted),
        "A letter covers 1 to 500 things, and 501 are ticked.",
      ),
      (
        letter([lamp_1, drain, lamp_1], county, "2027-02-20", :accepted),
        "A letter covers each thing once.",
      ),
      (Server.bulk_letters.record(mixed(:asked), countys(:accepted)), both),
      (Server.bulk_letters.record(mixed(:accepted), countys(:asked)), both),
    ] {
      expect ann.send(call) fails e and e.message == message
    }

    expect anonymous().send(letter(lamps, county, "2027-02-20", :accepted)) fails e
      and e.kind is :signed_out
    expect entry_counts(ann) == [0, 0, 0, 0, 0]
  })
}

test "if any entry would be refused, nothing is saved, and each thing at fault is named" {
  play(() => {
    (ann, _) = high_street()
    pointing_back = mixed(:referred(county))
    expect ann.send(Server.bulk_letters.record(pointing_back, countys(:accepted))) fails e
      and e.message.starts_with(
        "Nothing was saved. No. 2, Lamp 2 (High Street): A body can't point"
      )

    clerk = signed_in("clerk")
    for thing in [lamp_1, lamp_4] { clerk.send(Server.things.set_withdrawn(thing, true)) }
    items = mixed(:referred(BodyId(9))) + [Item { thing: lamp_4 }, Item { thing: ThingId(9) }]
    expect ann.send(Server.bulk_letters.record(items, countys(:accepted))) fails e
      and e.message
        == [
          "Nothing was saved. No. 1, Lamp 1 (High Street); No. 4, Lamp 4 (Mill Lane):",
          "The clerk has taken this out of the directory, so nothing more can be recorded.",
          "No. 2, Lamp 2 (High Street): That body is no longer listed. Choose another.",
          "No. 9: That isn't in the directory.",
        ].join(" ")

    padded = Shared { ..countys(:declined), contact: Contact { phone: " ".repeat(2_001) } }
    expect ann.send(Server.bulk_letters.record(mixed(:accepted)[1..], padded)) fails e
      and e.message.contains("saved. No. 2, Lamp 2 (High Street): That contact is too long.")
    expect entry_counts(ann) == [0, 0, 0, 0, 0]
  })
}

test "a letter is saved whole and once, even if the server crashes or its disk fails" {
  play(() => {
    clerk = signed_in("clerk")
    (body, two) = (add_body(clerk, "County"), ["A", "B"].map(name => add_thing(clerk, name)))
    recording = letter(two, body, "2027-02-01", :accepted)
    same_call = clerk.with_header("idempotency-key", "first-letter")
    _ = simulate(() => same_call.post_call(recording))
    kill()
    start([])
    expect contacts_given() is ["", ""] | ["County", "County"]
    expect same_call.send(recording).letter == LetterId(1)
    expect two.all(thing => clerk.send(Server.directory.thing(thing)).history.size == 1)
  })
}

test "a letter that meets a withdrawal is saved whole before it, or refused whole" {
  play(() => {
    clerk = signed_in("clerk")
    (body, two) = (add_body(clerk, "County"), ["A", "B"].map(name => add_thing(clerk, name)))
    recording = letter(two, body, "2027-02-01", :accepted)
    withdrawing = Server.things.set_withdrawn(two[1], true)
    (recorded, withdrawn) = simulate(only: [], () => {
      tasks.all(() => clerk.post_call(recording), () => clerk.post_call(withdrawing))
    })

    saved = two.map(thing => clerk.send(Server.directory.thing(thing)).history.size)
    expect withdrawn.status() == 200 and (recorded.status(), saved) is (200, [1, 1]) | (400, [0, 0])
  })
}
