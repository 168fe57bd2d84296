// The directory, which anyone may read.
import time
import server/backend { Tx, User }
import ./access
import ./bulk_letters { Item, Shared }
import ./desk { Casework }
import ./entries
import ./history { ShownEntry }
import ./listings { Listing }
import ./public_record
import ./records { EntryKey, Exchange, ThingId }
import ./state { State }
import ./trail { Stop }

part proofs/directory

// In order of name.
export query list(user: User?, db: State) -> List<Listing> by anyone {
  claim succeeds and every listing in result { listings.is_true_to_record(db, listing) }
  claim succeeds and every listing in result { listings.has_due_dates(db, user, listing) }
  claim succeeds and every id: ThingId {
    db.is_listed(id) == any listing in result { listing.id == id }
  }

  by_name = db.listed_things().sorted_by(((_, details)) => details.identity())
  by_name.map(((id, details)) => listings.listing(db, id, details, reader: user))
}

pub data ThingPage {
  listing: Listing,
  stops: List<Stop>,
  history: List<ShownEntry>,
  casework: Casework?,  // none for a visitor
}

export query thing(user: User?, db: State, id: ThingId) -> ThingPage by anyone {
  claim succeeds == (db.things.row(id) is some(row) and (user is not none or not row.is_withdrawn))
  claim if succeeds {
    result.listing.id == id and listings.is_true_to_record(db, result.listing)
  }

  claim if succeeds { listings.has_due_dates(db, user, result.listing) }
  claim if succeeds and user is not none and db.has_no_gaps() {
    history.matches_keys(db, id, result.history)
  }

  claim if succeeds and user is not none {
    history.shows_just(db, db.entries_of(id), result.history)
      and result.casework is some(casework)
      and casework.case.id == id
      and desk.is_true_to_record(db, casework.case)
  }

  claim if succeeds and public_record.of_thing(db, id) returns public {
    (every stop in result.stops { trail.is_true_to_record(public, stop) })
      and if user is none { history.shows_just(db, public, result.history) }
  }

  saved = access.thing(db, user, id)
  ThingPage {
    listing: listings.listing(db, id, saved.details, reader: user),
    stops: trail.stops(db, public_record.of_thing(db, id)),
    history: history.of_thing(db, user, id),
    casework: user.map(known => desk.casework(db, known, id, saved)),
  }
}

// A thing's card and its page never give a reader two different dates.
pub proof fn card_agrees_with_page(user: User?, db: State, card: Listing) {
  require list(user, db).has(card)
  claim if thing(user, db, card.id) returns page {
    page.listing.updated == card.updated
      and page.listing.updated_for_council == card.updated_for_council
  }
}

// Whatever the working notes are, a visitor is sent the same directory and the same pages. Nothing
// calls this. It's here to be proved.
pub fn keeps_notes_secret(edit db: State, id: ThingId, take other: State) -> ProofOnly<Bool>
    fails nothing {
  claim result

  before = (outcome(() => list(none, db)), outcome(() => thing(none, db, id)))
  db.notes = other.notes
  after = (outcome(() => list(none, db)), outcome(() => thing(none, db, id)))
  proof_only(identical(before, after))
}

// Nor does it matter who recorded or struck an entry, or when, or with which others, or what has
// been struck and why. Any other record that has the same exchanges gives a visitor the same
// directory and the same pages.
pub fn keeps_record_secret(edit db: State, id: ThingId, take other: State) -> ProofOnly<Bool>
    fails nothing {
  claim result

  spec original = db
  before = (outcome(() => list(none, db)), outcome(() => thing(none, db, id)))
  db.entries = other.entries
  db.bulk_letters = other.bulk_letters
  db.names = other.names
  after = (outcome(() => list(none, db)), outcome(() => thing(none, db, id)))
  prove if public_record.has_same_exchanges(original, db) { identical(before.0, after.0) } by {
    public_record.depends_on_exchanges_alone(original, db)
  }

  prove if public_record.has_same_exchanges(original, db) { identical(before.1, after.1) } by {
    public_record.depends_on_exchanges_alone(original, db)
    if before.1 is :replied(was) and after.1 is :replied(now) {
      prove identical(was.listing, now.listing)
      prove identical(was.stops, now.stops)
      prove identical(was.history, now.history)
    }
  }

  proof_only(not public_record.has_same_exchanges(original, db) or identical(before, after))
}

type Outcome<T, E> = replied(T) | refused(E)

fn outcome<T, E>(query: fn() -> T fails E) -> Outcome<T, E> {
  :replied(query() catch failure { return :refused(failure) })
}
