// When a thing was last updated. Residents only get the dates on its letters, since a date that
// moved for a working note or a strike would tell them of it.
import time
import server/backend { User }
import ./access
import ./calendar
import ./records { Entry, ThingId }
import ./state { State }

// `public` is the thing's public record.
pub fn for_residents(public: [Entry]) -> time.Date? {
  public.map(entry => entry.exchange.date).max()
}

pub fn for_council(db: State, user: User, thing: ThingId) -> time.Date? {
  entry_days = db.entries.all().under(thing).map(row => row.read(last_day))
  note_days = db.notes.all().under(thing).map(row => {
    calendar.today(row.read(stored => access.read_note(user, stored).written_at))
  })

  (entry_days + note_days).max()
}

// An entry isn't dated after the day that it's recorded, so its strike is never the earlier.
fn last_day(entry: Entry) -> time.Date {
  if entry.strike is some(strike) { calendar.today(strike.at) } else { entry.exchange.date }
}
