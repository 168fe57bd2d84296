// What a resident is told about a thing. This is the only way that a body's contact reaches them.
import time
import ../share/contacts { Contact }
import ./records { Entry, ThingDetails, ThingId }
import ./runaround { Status }
import ./state { State }
import ./verdict

pub data Responsible { name: Text, contact: Contact, since: time.Date, reference: Text }

pub data Listing {
  key id: ThingId,
  details: ThingDetails,
  status: Status,
  responsible: Responsible?,
}

pub fn listing(db: State, id: ThingId, details: ThingDetails) -> Listing {
  entries = db.entries_of(id)
  Listing { id, details, status: runaround.status(entries), responsible: responsible(db, entries) }
}

fn responsible(db: State, entries: [Entry]) -> Responsible? {
  claim (result is none) == (verdict.sole_acceptance(entries) is none)
  claim if result is some(shown) and verdict.sole_acceptance(entries) is some(at) {
    db.bodies.row(entries[at].exchange.body)?.details.name == shown.name
  }

  acceptance = entries[try verdict.sole_acceptance(entries)].exchange
  :accepted(given) = acceptance.event else panic("it's an acceptance")
  body = db.body(acceptance.body)
  Responsible {
    name: body.name,
    contact: given.over(body.contact),
    since: acceptance.date,
    reference: acceptance.reference,
  }
}
