// Who may see and do what. Queries and mutations get their rows from these functions, and don't
// test the user themselves. The page is sent the same answers, so it offers only what's allowed.
import calls
import server/backend { User }
import server/private_rows { Private }
import ./public_record
import ./records { Body, BodyId, BulkLetter, Entry, LetterId, Note, Thing, ThingId }
import ./roles { Role }
import ./state { State }

pub fn is_clerk(user: User) -> Bool { roles.with_rank(user.role) is :clerk }

// Whether the user may strike or correct something that `author_id` recorded.
pub fn may_change(user: User, author_id: Str) -> Bool {
  claim result == (user.id == author_id or user.role >= Role.clerk.rank())

  user.id == author_id or is_clerk(user)
}

pub fn check_may_strike(user: User, author_id: Str) {
  if not may_change(user, author_id) {
    fail calls.forbidden("Only the clerk can strike someone else's entry.")
  }
}

fn check_may_correct(user: User, author_id: Str) {
  if not may_change(user, author_id) {
    fail calls.forbidden("Only the clerk, or whoever added this, can change its details.")
  }
}

// ## Things

// A visitor can't tell a withdrawn thing from one that never was.
pub fn thing(db: State, user: User?, id: ThingId) -> Thing {
  if db.things.get(id) is some(saved) and (user is not none or not saved.is_withdrawn) {
    return saved
  }

  fail calls.not_found("That isn't in the directory.")
}

pub fn thing_to_record_on(db: State, user: User, id: ThingId) -> Thing {
  saved = thing(db, user, id)
  if saved.is_withdrawn {
    fail calls.invalid(
      "The clerk has taken this out of the directory, so nothing more can be recorded."
    )
  }

  saved
}

pub fn thing_to_correct(db: State, user: User, id: ThingId) -> Thing {
  saved = thing(db, user, id)
  check_may_correct(user, saved.author_id)
  saved
}

// For someone who may correct the thing: whether that includes its name and its place.
pub fn may_rename_thing(db: State, user: User, id: ThingId) -> Bool {
  is_clerk(user) or not db.has_anothers_entry(id, user.id)
}

pub fn check_may_rename_thing(db: State, user: User, id: ThingId) {
  if not may_rename_thing(db, user, id) {
    fail calls.forbidden(
      "Someone else has recorded an entry about this, so you can't change its name or place. Ask the clerk."
    )
  }
}

// ## Bodies

pub fn body_to_correct(db: State, user: User, id: BodyId) -> Body {
  saved = db.bodies.get(id) else fail calls.not_found("That body has been removed.")
  check_may_correct(user, saved.author_id)
  saved
}

// For someone who may correct the body: whether that includes its name.
pub fn may_rename_body(db: State, user: User, id: BodyId) -> Bool {
  is_clerk(user) or not db.is_in_anothers_entry(id, user.id)
}

pub fn check_may_rename_body(db: State, user: User, id: BodyId) {
  if not may_rename_body(db, user, id) {
    fail calls.forbidden(
      "Someone else's entry names this body, so you can't rename it. Ask the clerk."
    )
  }
}

// ## Entries

pub fn entries(db: State, user: User?, thing_id: ThingId) -> List<Entry> {
  if user is none { public_record.of_thing(db, thing_id) } else { db.entries_of(thing_id) }
}

pub fn entry_to_strike(db: State, user: User, thing_id: ThingId, position: Int) -> Entry {
  saved = db.entries.get((thing_id, position)) else fail calls.not_found("There's no such entry.")
  check_may_strike(user, saved.author_id)
  if saved.strike is not none { fail calls.invalid("That entry has already been struck.") }
  saved
}

// ## Letters about many things

// The whole council may look back on any letter.
pub fn bulk_letter(db: State, _user: User, id: LetterId) -> BulkLetter {
  db.bulk_letters.get(id) else fail calls.not_found("There's no such letter.")
}

pub fn letter_to_strike(db: State, user: User, id: LetterId) -> BulkLetter {
  saved = bulk_letter(db, user, id)
  if not saved.entries.all(key => may_change(user, db.entry(key).author_id)) {
    fail calls.forbidden("Only the clerk can strike someone else's letter.")
  }

  if saved.entries.all(key => db.entry(key).strike is not none) {
    fail calls.invalid("All of that letter has already been struck.")
  }

  saved
}

// ## Working notes

// The whole council may read every note. This is the only way into one, as main.stet claims, and it
// takes a User, which a visitor's request never has.
pub fn read_note(_user: User, stored: Private<Note>) -> Note {
  stored.read(private_rows.read_as(stored.owner)) else panic("it's read as its own author")
}
