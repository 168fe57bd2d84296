// What a resident is told about a thing. This is the only way that a body's contact reaches them.
import time
import server/backend { User }
import ../share/contacts { Contact, is_filled_in }
import ./public_record
import ./records { Entry, Exchange, ThingDetails, ThingId }
import ./runaround { Status }
import ./state { State }
import ./updates
import ./verdict { is_sole_acceptance }

pub data Responsible { name: Text, contact: Contact, since: time.Date, reference: Text }

pub data Listing {
  key id: ThingId,
  details: ThingDetails,
  status: Status,
  responsible: Responsible?,
  updated: time.Date?,
  updated_for_council: time.Date?,  // none if `listing` was given no reader
}

// The brief's rule: there's a contact just when one body alone accepts, and all of it comes from
// the acceptance that counts.
pub spec fn is_due_contact(db: State, entries: [Entry], contact: Responsible?) -> Bool {
  match contact {
    some(shown) => any acceptance: Exchange {
      is_sole_acceptance(entries, acceptance) and is_drawn_from(db, acceptance, shown)
    }
    none => every acceptance: Exchange { not is_sole_acceptance(entries, acceptance) }
  }
}

spec fn is_drawn_from(db: State, acceptance: Exchange, shown: Responsible) -> Bool {
  acceptance.event is :accepted(given)
    and db.bodies.row(acceptance.body) is some(body)
    and shown.name == body.details.name
    and is_filled_in(shown.contact, given, body.details.contact)
    and shown.since == acceptance.date
    and shown.reference == acceptance.reference
}

pub spec fn has_due_dates(db: State, reader: User?, listing: Listing) -> Bool {
  updates.is_residents_date(db.entries_of(listing.id), listing.updated)
    and updates.is_councils_date(db, reader, listing.id, listing.updated_for_council)
}

pub spec fn is_true_to_record(db: State, listing: Listing) -> Bool {
  db.things.row(listing.id)?.details == listing.details
    and is_due_contact(db, db.entries_of(listing.id), listing.responsible)
    and listing.status == runaround.due_status(db.entries_of(listing.id))
}

// With no `reader`, it's just what a visitor gets. The desk and the list for ticking give none too,
// since they don't show the council's date.
pub fn listing(db: State, id: ThingId, details: ThingDetails, reader: User?) -> Listing {
  claim result.id == id and result.details == details
  claim is_due_contact(db, db.entries_of(id), result.responsible)
  claim result.status == runaround.due_status(db.entries_of(id))
  claim has_due_dates(db, reader, result)

  entries = public_record.of_thing(db, id)
  Listing {
    id,
    details,
    status: runaround.status(entries),
    responsible: responsible(db, entries),
    updated: updates.for_residents(entries),
    updated_for_council: if reader is some(user) {
      updates.for_council(db, user, id)
    } else {
      none
    },
  }
}

fn responsible(db: State, entries: [Entry]) -> Responsible? {
  claim is_due_contact(db, entries, result)

  acceptance = entries[try verdict.sole_acceptance(entries)].exchange
  :accepted(given) = acceptance.event else panic("it's an acceptance")
  body = db.body(acceptance.body)
  Responsible {
    name: body.name,
    contact: given.over(body.contact),
    since: acceptance.date,
    reference: acceptance.reference,
  }
}
