// When a thing was last updated. Residents only get the dates on its replies and enquiries, since a
// date that moved for a working note or a strike would tell them of it.
import time
import server/backend { User }
import ./access
import ./calendar
import ./records { Entry, EntryKey, ThingId }
import ./state { State }

// ## For residents

// The latest date on an entry that isn't struck, or none if there's no such entry.
pub spec fn is_residents_date(entries: [Entry], date: time.Date?) -> Bool {
  match date {
    some(day) => (any entry in entries { entry.strike is none and entry.exchange.date == day })
      and every entry in entries { entry.strike is not none or entry.exchange.date <= day }
    none => every entry in entries { entry.strike is not none }
  }
}

// `public` is the thing's public record.
pub fn for_residents(public: [Entry]) -> time.Date? {
  claim if public.all(entry => entry.strike is none) { is_residents_date(public, result) }

  public.map(entry => entry.exchange.date).max()
}

// ## For the council

// The latest day with an entry, a strike or a note, or none if there's none. A visitor has none.
pub spec fn is_councils_date(db: State, reader: User?, thing: ThingId, date: time.Date?) -> Bool {
  user = reader else return date is none
  (date is not some(latest)
      or has_entry_on(db, thing, latest)
      or has_note_on(db, user, thing, latest))
    and every day: time.Date {
      if has_entry_on(db, thing, day) or has_note_on(db, user, thing, day) {
        date is some(latest) and day <= latest
      }
    }
}

spec fn has_entry_on(db: State, thing: ThingId, day: time.Date) -> Bool {
  any key: EntryKey {
    key.0 == thing and db.entries.row(key) is some(entry) and match entry.strike {
      some(strike) => calendar.today(strike.at) == day
      none => entry.exchange.date == day
    }
  }
}

spec fn has_note_on(db: State, user: User, thing: ThingId, day: time.Date) -> Bool {
  any key: (ThingId, Text) {
    key.0 == thing
      and db.notes.row(key) is some(stored)
      and calendar.today(access.read_note(user, stored).written_at) == day
  }
}

pub fn for_council(db: State, user: User, thing: ThingId) -> time.Date? {
  claim is_councils_date(db, user, thing, result)

  (entry_days(db, thing) + note_days(db, user, thing)).max()
}

fn entry_days(db: State, thing: ThingId) -> List<time.Date> {
  claim every day in result { has_entry_on(db, thing, day) }
  claim every day: time.Date {
    if has_entry_on(db, thing, day) { result.has(day) }
  }

  // An entry isn't dated after the day that it's recorded, so its strike is never the earlier.
  db.entries.all().under(thing).to_list().map(((_, entry)) => {
    if entry.strike is some(strike) { calendar.today(strike.at) } else { entry.exchange.date }
  })
}

fn note_days(db: State, user: User, thing: ThingId) -> List<time.Date> {
  claim every day in result { has_note_on(db, user, thing, day) }
  claim every day: time.Date {
    if has_note_on(db, user, thing, day) { result.has(day) }
  }

  rows = db.notes.all().under(thing).to_list()
  rows.map(((_, stored)) => calendar.today(access.read_note(user, stored).written_at))
}
