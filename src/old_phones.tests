// Phone numbers that were saved before there was a rule for them.
import test_tabs { css, open_tab }
import server/backend
import server/saved_state
import server/scenarios { start }
import server/store
import ../share/contacts { Contact }
import ./account { signed_in }
import ./entries
import ./main { play_after }
import ./records {
  Body, BodyDetails, BodyId, Entry, EntryKey, Parish, ParishDetails, Thing, ThingDetails, ThingId,
}
import ./verdict { ours, said }

with scenarios, test_tabs

const with_hours = "01632 960123 (9-5)"

// As much of an earlier release's State as these need, with none of today's rules.
type Earlier {
  parish: Parish = Parish {},
  things: store.Table<ThingId, Thing> = store.Table(),
  bodies: store.Table<BodyId, Body> = store.Table(),
  entries: store.Table<EntryKey, Entry> = store.Table(),
}

Earlier is store.Tables

Earlier is saved_state.Stored {
  fn rules(_before: Earlier, _after: Earlier, edit _tx: saved_state.Tx) {}
}

// County has accepted Lamp 1 with a direct line, and Lamp 2 with none.
fn save_as_before() {
  (database, contact) = (saved_state.Database<Earlier>.new(), Contact { phone: with_hours })
  with saved_state.Store = database.open_in("{Env.get("DATA") else ""}") {
    database.change(backend.fake_user("ann"), (db, _) => {
      db.parish.details = ParishDetails { phone: with_hours }
      county = Body { details: BodyDetails { name: "County", contact }, author_id: "ann" }
      db.bodies.insert(BodyId(1), county)
      for (number, event) in [(1, :accepted(contact)), (2, ours)] {
        details = ThingDetails { name: "Lamp {number}", kind: :lamp }
        db.things.insert(ThingId(number), Thing { details, author_id: "ann" })
        db.entries.insert((ThingId(number), 0), said(1, 5, event))
      }
    })
  }
}

// What a resident is shown in `place` on a lamp's page, and where its links lead.
fn contact_for(lamp: Int, place: Str = ".answer") -> (List<Text>, Text?) {
  tab = open_tab("/things/{lamp}", browser: "resident")
  link = css("{place} a")
  href = if tab.count(link) > 0 { tab.attribute(link, "href") else "" } else { none }
  (tab.texts(css("{place} .contact-links")), href)
}

test "a saved number that breaks the rule is shown with no button, until it's corrected" {
  play_after(save_as_before, () => {
    expect contact_for(1) == ([with_hours], none) and contact_for(2) == ([with_hours], none)
    expect contact_for(1, ".colophon") == ([with_hours], none)

    tab = signed_in("clerk").open_tab("/bodies")
    tab.click("Edit County")
    tab.type("Phone", "01632 960123")
    tab.click("Save")
    expect contact_for(2) == (["01632 960123"], "tel:01632960123")
    expect contact_for(1) == ([with_hours], none)
  })
}

test "such a number doesn't stop anything else from being corrected or struck" {
  play_after(save_as_before, () => {
    clerk = signed_in("clerk")
    clerk.send(Server.entries.strike(ThingId(1), 0, "The wrong lamp"))
    tab = clerk.open_tab("/bodies")
    tab.click("Edit County")
    tab.type("Name", "Shire")
    tab.click("Save")
    tab.click("Parish")
    tab.type("Parish name", "Plumstead")
    tab.click("Save")

    shown = open_tab("/things/2", browser: "resident").screen()
    expect shown.contains("Shire") and shown.contains("Kept by Plumstead")
  })
}
