// A thing's entries, as its page lists them.
import time
import server/backend { User }
import ../share/contacts { Contact }
import ./access
import ./account
import ./records { Entry, Event, ThingId }
import ./state { State }
import ./verdict

// An Event with its body's name, and without an acceptance's contact, which residents only
// get from listings.stet.
pub type Said = asked | accepted | declined | referred(Text)

// A reply that's `replaced` has a later one from the same body.
pub type Standing = stands | replaced | struck

pub data StrikeNote { author: Text, at: Moment, reason: Text }

// What only the council is told about an entry.
pub data Provenance {
  author: Text,
  at: Moment,
  contact: Contact?,
  strike: StrikeNote?,
  may_strike: Bool,
}

pub data ShownEntry {
  key position: Int,  // among the entries that this reader may see
  body: Text,
  date: time.Date,
  said: Said,
  words: Text,
  reference: Text,
  standing: Standing,
  provenance: Provenance?,
}

// The latest comes first.
pub fn of_thing(db: State, user: User?, thing: ThingId) -> List<ShownEntry> {
  entries = access.entries(db, user, thing)
  latest = verdict.latest_replies(entries)
  positions = List.filled_by(entries.size, position => position)
  shown = positions.map(position => {
    entry = entries[position]
    exchange = entry.exchange
    ShownEntry {
      position,
      body: db.body(exchange.body).name,
      date: exchange.date,
      said: said(db, exchange.event),
      words: exchange.words,
      reference: exchange.reference,
      standing: standing(entry, is_latest_reply: latest.get(exchange.body) == position),
      provenance: user.map(known => provenance(db, known, entry)),
    }
  })

  shown.sorted_by(entry => (entry.date, entry.position)).reversed()
}

pub fn said(db: State, event: Event) -> Said {
  match event {
    :asked => :asked
    :accepted(_) => :accepted
    :declined => :declined
    :referred(to) => :referred(db.body(to).name)
  }
}

fn standing(entry: Entry, is_latest_reply: Bool) -> Standing {
  if entry.strike is not none { return :struck }
  if is_latest_reply or entry.exchange.event is :asked { :stands } else { :replaced }
}

fn provenance(db: State, user: User, entry: Entry) -> Provenance {
  Provenance {
    author: account.name_of(db, entry.author_id),
    at: entry.recorded_at,
    contact: entry.exchange.direct_contact(),
    strike: entry.strike.map(strike => StrikeNote {
      author: account.name_of(db, strike.author_id),
      at: strike.at,
      reason: strike.reason,
    }),
    may_strike: entry.strike is none and access.may_change(user, entry.author_id),
  }
}
