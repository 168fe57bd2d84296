// Looking back on a letter about many things. None of this is sent to visitors.
import time
import server/backend { User }
import ./access
import ./account
import ./history { Said, Standing }
import ./records { EntryKey, LetterId, ThingDetails, ThingId }
import ./state { State }
import ./verdict

pub data Covered {
  key thing: ThingId,
  details: ThingDetails,
  is_withdrawn: Bool,
  said: Said,
  standing: Standing,
}

pub data LetterPage {
  body: Text,
  date: time.Date,
  words: Text,
  reference: Text,
  author: Text,
  recorded_at: Moment,
  things: List<Covered>,
  may_strike: Bool,
}

spec fn shows(db: State, key: EntryKey, shown: Covered) -> Bool {
  shown.thing == key.0
    and shown.is_withdrawn == not db.is_listed(key.0)
    and db.entries.row(key) is some(entry)
    and (shown.standing is :struck) == (entry.strike is not none)
    and (entry.exchange.event is :asked
      or not db.has_no_gaps()
      or (shown.standing is :stands) == verdict.counts(db.entries_of(key.0), key.1))
}

export query show(user: User, db: State, id: LetterId) -> LetterPage {
  claim if succeeds {
    db.bulk_letters.row(id) is some(saved)
      and result.things.size == saved.entries.size
      and every i, key in saved.entries { shows(db, key, result.things[i]) }
  }

  letter = access.bulk_letter(db, user, id)
  first = db.entry(letter.entries[0])
  things = letter.entries.map(key => covered(db, key))
  LetterPage {
    body: db.body(first.exchange.body).name,
    date: first.exchange.date,
    words: first.exchange.words,
    reference: first.exchange.reference,
    author: account.name_of(db, first.author_id),
    recorded_at: first.recorded_at,
    may_strike: access.may_change(user, first.author_id)
      and things.any(thing => thing.standing is not :struck),
    things,
  }
}

fn covered(db: State, key: EntryKey) -> Covered {
  claim shows(db, key, result)

  (id, position) = key
  thing = db.things.get(id) else panic("an entry is about a thing that isn't listed")
  entry = db.entry(key)
  latest = verdict.latest_replies(db.entries_of(id))
  Covered {
    thing: id,
    details: thing.details,
    is_withdrawn: thing.is_withdrawn,
    said: history.said(db, entry.exchange.event),
    standing: history.standing(entry, is_latest_reply: latest.get(entry.exchange.body) == position),
  }
}
