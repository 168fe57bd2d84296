// Who may see and do what. Queries and mutations get their rows from these functions, and don't
// test the user themselves. The page is sent the same answers, so it offers only what's allowed.
import calls
import server/backend { User }
import ./records { Body, BodyId, Entry, Thing, ThingId }
import ./roles { Role }
import ./state { State }

// Whether the user may strike or correct something that `author_id` recorded.
pub fn may_change(user: User, author_id: Str) -> Bool {
  claim result == (user.id == author_id or user.role >= Role.clerk.rank())

  user.id == author_id or roles.with_rank(user.role) is :clerk
}

fn check_may_correct(user: User, author_id: Str) {
  if not may_change(user, author_id) {
    fail calls.forbidden("Only the clerk, or whoever added this, can change its details.")
  }
}

// ## Things

pub fn thing(db: State, id: ThingId) -> Thing {
  db.things.get(id) else fail calls.not_found("That isn't in the directory.")
}

pub fn thing_to_correct(db: State, user: User, id: ThingId) -> Thing {
  saved = thing(db, id)
  check_may_correct(user, saved.author_id)
  saved
}

// ## Bodies

pub fn body_to_correct(db: State, user: User, id: BodyId) -> Body {
  saved = db.bodies.get(id) else fail calls.not_found("That body has been removed.")
  check_may_correct(user, saved.author_id)
  saved
}

// ## Entries

pub fn may_see_entry(user: User?, entry: Entry) -> Bool { user is not none or entry.strike is none }

pub fn entry_to_strike(db: State, user: User, thing_id: ThingId, position: Int) -> Entry {
  saved = db.entries.get((thing_id, position)) else fail calls.not_found("There's no such entry.")
  if not may_change(user, saved.author_id) {
    fail calls.forbidden("Only the clerk can strike someone else's entry.")
  }

  if saved.strike is not none { fail calls.invalid("That entry has already been struck.") }
  saved
}
