// Short ways for a scene to fill the parish's record and read it back, with no page.
import calls { ExportCall }
import time
import server/scenarios { TestClient, anonymous }
import ../share/contacts { Contact }
import ../share/kinds { Kind }
import ./bodies
import ./bulk_letters { Answer, Item, Report, Shared }
import ./directory
import ./entries { Recorded }
import ./records { BodyDetails, BodyId, Event, Exchange, ThingDetails, ThingId }
import ./things

pub fn add_thing(client: TestClient, name: Str, kind: Kind = :lamp, place: Str = "") -> ThingId {
  client.send(Server.things.add(ThingDetails { name, kind, place }))
}

pub fn add_body(client: TestClient, name: Str, phone: Str = "") -> BodyId {
  client.send(Server.bodies.add(BodyDetails { name, contact: Contact { phone } }))
}

// The call that records a reply or an enquiry. `day` is written as 2027-02-01.
pub fn reply(
  thing: ThingId,
  body: BodyId,
  day: Str,
  event: Event,
  words: Str = "",
) -> ExportCall<Recorded> {
  date = time.Date.parse(day) else panic("that isn't a date")
  Server.entries.record(thing, Exchange { body, date, event, words })
}

// The call that records one letter, with the same answer about each thing.
pub fn letter(
  things: [ThingId],
  body: BodyId,
  day: Str,
  answer: Answer,
  words: Str = "",
) -> ExportCall<Report> {
  date = time.Date.parse(day) else panic("that isn't a date")
  items = things.map(thing => Item { thing })
  Server.bulk_letters.record(items, Shared { body, date, answer, words })
}

// Whom residents are given for each listed thing, in order of number, or "" for nobody.
pub fn contacts_given() -> List<Text> {
  listed = anonymous().send(Server.directory.list()).sorted_by(listing => listing.id)
  listed.map(listing => listing.responsible?.name else "")
}
