// How one row may change. `State.rules` puts every change to these tests. `was` is none for a row
// that's being added, and `now` is none for one that's being removed.
import server/private_rows { Private }
import ./records { Body, Entry, Note, Thing }

// Whoever is making a change.
pub data Author { id: Text, is_clerk: Bool }

pub fn Author.may_change(self, owner_id: Str) -> Bool { @is_clerk or @id == owner_id }

pub fn Author.may_save_thing(self, was: Thing?, now: Thing?) -> Bool {
  thing = now else return false
  if thing.is_withdrawn != (was?.is_withdrawn else false) and not @is_clerk { return false }
  earlier = was else return thing.author_id == @id
  thing.author_id == earlier.author_id and @may_change(earlier.author_id)
}

pub fn Author.may_save_body(self, was: Body?, now: Body?) -> Bool {
  body = now else return @is_clerk
  earlier = was else return body.author_id == @id
  body.author_id == earlier.author_id and @may_change(earlier.author_id)
}

pub fn Author.may_save_entry(self, was: Entry?, now: Entry?) -> Bool {
  entry = now else return false
  earlier = was else return entry.author_id == @id and entry.strike is none
  @may_change(earlier.author_id) and entry.strike?.author_id == @id
}

// The only change to an entry is its first strike.
pub fn keeps_record(was: Entry?, now: Entry?) -> Bool {
  earlier = was else return true
  entry = now else return false
  earlier.strike is none
    and entry.exchange == earlier.exchange
    and entry.author_id == earlier.author_id
    and entry.recorded_at == earlier.recorded_at
}

// A note is written or removed, and never edited.
pub fn Author.may_save_note(self, was: Private<Note>?, now: Private<Note>?) -> Bool {
  earlier = was else return now?.owner == @id
  now is none and @may_change(earlier.owner)
}
