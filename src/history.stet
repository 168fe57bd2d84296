// A thing's entries, as its page lists them.
import time
import server/backend { User }
import ../share/contacts { Contact }
import ./access
import ./account
import ./records { Entry, EntryKey, Event, LetterId, ThingId }
import ./state { State }
import ./verdict

// An Event with its body's name, and without an acceptance's contact, which residents only
// get from listings.stet.
pub type Said = asked | accepted | declined | referred(Text)

// A reply that's `replaced` has a later one from the same body.
pub type Standing = stands | replaced | struck

pub data StrikeNote { author: Text, at: Moment, reason: Text }

// A letter about several things, and how many.
pub data LetterNote { id: LetterId, size: Int }

// What only the council is told about an entry.
pub data Provenance {
  author: Text,
  at: Moment,
  contact: Contact?,
  letter: LetterNote?,
  strike: StrikeNote?,
  may_strike: Bool,
}

pub data ShownEntry {
  key position: Int,  // among the entries that this reader may see
  body: Text,
  date: time.Date,
  said: Said,
  words: Text,
  reference: Text,
  standing: Standing,
  provenance: Provenance?,
}

// Every saved entry is shown, and with the position that it's saved under and struck by.
pub spec fn matches_keys(db: State, thing: ThingId, history: [ShownEntry]) -> Bool {
  (every shown in history {
    db.entries.row((thing, shown.position)) is some(entry) and describes(db, entry, shown)
  })
    and every at: Int {
      db.entries.row((thing, at)) is none or any shown in history { shown.position == at }
    }
}

spec fn describes(db: State, entry: Entry, shown: ShownEntry) -> Bool {
  db.bodies.row(entry.exchange.body)?.details.name == shown.body
    and shown.date == entry.exchange.date
    and shown.words == entry.exchange.words
    and shown.reference == entry.exchange.reference
    and (shown.standing is :struck) == (entry.strike is not none)
    and match entry.exchange.event {
      :asked => shown.said is :asked
      :accepted(_) => shown.said is :accepted
      :declined => shown.said is :declined
      :referred(to) => shown.said is :referred(name) and db.bodies.row(to)?.details.name == name
    }
}

// Each of the entries is shown as it was recorded, and nothing else is. A reply is shown as
// standing just when it's the one that counts.
pub spec fn shows_just(db: State, entries: [Entry], history: [ShownEntry]) -> Bool {
  (every shown in history {
    entries.get(shown.position) is some(entry)
      and describes(db, entry, shown)
      and has_due_standing(entries, shown)
  })
    and every at in 0..entries.size {
      any shown in history { shown.position == at }
    }
}

spec fn has_due_standing(entries: [Entry], shown: ShownEntry) -> Bool {
  shown.said is :asked or (shown.standing is :stands) == verdict.counts(entries, shown.position)
}

// The latest comes first.
pub fn of_thing(db: State, user: User?, thing: ThingId) -> List<ShownEntry> {
  claim if user is not none and db.has_no_gaps() { matches_keys(db, thing, result) }
  claim if access.entries(db, user, thing) returns seen { shows_just(db, seen, result) }

  entries = access.entries(db, user, thing)
  latest = verdict.latest_replies(entries)
  positions = List.filled_by(entries.size, position => position)
  shown = positions.map(position => {
    entry = entries[position]
    exchange = entry.exchange
    ShownEntry {
      position,
      body: db.body(exchange.body).name,
      date: exchange.date,
      said: said(db, exchange.event),
      words: exchange.words,
      reference: exchange.reference,
      standing: standing(entry, is_latest_reply: latest.get(exchange.body) == position),
      provenance: user.map(known => provenance(db, known, (thing, position), entry)),
    }
  })

  prove every at, one in shown { one.position == at and describes(db, entries[at], one) }
  prove every one in shown { has_due_standing(entries, one) }
  shown.sorted_by(entry => (entry.date, entry.position)).reversed()
}

pub fn said(db: State, event: Event) -> Said {
  match event {
    :asked => :asked
    :accepted(_) => :accepted
    :declined => :declined
    :referred(to) => :referred(db.body(to).name)
  }
}

pub fn standing(entry: Entry, is_latest_reply: Bool) -> Standing {
  if entry.strike is not none { return :struck }
  if is_latest_reply or entry.exchange.event is :asked { :stands } else { :replaced }
}

fn provenance(db: State, user: User, key: EntryKey, entry: Entry) -> Provenance {
  Provenance {
    author: account.name_of(db, entry.author_id),
    at: entry.recorded_at,
    contact: entry.exchange.direct_contact(),
    letter: letter_with(db, key),
    strike: entry.strike.map(strike => StrikeNote {
      author: account.name_of(db, strike.author_id),
      at: strike.at,
      reason: strike.reason,
    }),
    may_strike: entry.strike is none and access.may_change(user, entry.author_id),
  }
}

fn letter_with(db: State, key: EntryKey) -> LetterNote? {
  for row in db.bulk_letters.all_with_key(it => it.entry, key) {
    size = row.read(letter => letter.entries.size)
    if size > 1 { return LetterNote { id: row.key(), size } }
  }

  none
}
