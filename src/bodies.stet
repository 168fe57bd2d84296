// The council's address book of outside bodies.
import calls { Edit, Seen }
import server/backend { Staff, User }
import ./access
import ./records { Body, BodyDetails, BodyId, ThingId }
import ./runaround
import ./state { State }
import ./verdict

// How many things in the directory have each latest reply from a body, and how many await one.
pub data Score { accepted: Int = 0, declined: Int = 0, referred: Int = 0, awaited: Int = 0 }

pub data BodyCard {
  key id: BodyId,
  details: BodyDetails,
  score: Score,
  may_correct: Bool,
  may_rename: Bool,
  may_remove: Bool,
}

export query list(user: User, db: State) -> List<BodyCard> {
  by_body = scores(db)
  db.bodies.all_by(it => it.name).map(row => {
    may_correct = access.may_change(user, row.value().author_id)
    BodyCard {
      id: row.key(),
      details: row.value().details,
      score: by_body.get(row.key()) else Score {},
      may_correct,
      may_rename: may_correct and access.may_rename_body(db, user, row.key()),
      may_remove: access.is_clerk(user) and not is_on_record(db, row.key()),
    }
  })
}

fn scores(db: State) -> Map<BodyId, Score> {
  var by_body = Map<BodyId, Score>()
  for (thing, _) in db.listed_things() {
    entries = db.entries_of(thing)
    for body, _ in runaround.awaited(entries) { by_body.get_or_insert(body, Score {}).awaited += 1 }
    for body, at in verdict.latest_replies(entries) {
      edit score = by_body.get_or_insert(body, Score {})
      match entries[at].exchange.event {
        :accepted(_) => score.accepted += 1
        :declined => score.declined += 1
        :referred(_) => score.referred += 1
        :asked => {}
      }
    }
  }

  by_body
}

// The listed things that a body owes a reply about, as its score counts them.
pub data Owed { key id: BodyId, name: Text, things: List<ThingId> }

export query owed(_user: User, db: State) -> List<Owed> {
  var by_body = Map<BodyId, List<ThingId>>()
  for (thing, _) in db.listed_things() {
    for body, _ in runaround.awaited(db.entries_of(thing)) {
      by_body.get_or_insert(body, []).push(thing)
    }
  }

  all = by_body.map((id, things) => Owed { id, name: db.body(id).name, things })
  all.sorted_by(body => records.name_key(body.name))
}

export mutation add(user: User, edit db: State, details: BodyDetails) -> BodyId {
  details.contact.check("contact.phone")
  db.bodies_added += 1
  id = BodyId(db.bodies_added)
  check_is_new(db, id, details.name)
  db.bodies.insert(id, Body { details, author_id: user.id })
  id
}

export mutation correct(
  user: User,
  edit db: State,
  id: BodyId,
  change: Edit<BodyDetails>,
) -> BodyDetails {
  var body = access.body_to_correct(db, user, id)
  details = change.over(body.details)
  if details.name != body.details.name { access.check_may_rename_body(db, user, id) }
  details.contact.check(
    "contact.phone",
    saved_phone: body.details.contact.phone,
    is_phone_first: true,
  )
  body.details = details
  check_is_new(db, id, body.details.name)
  db.bodies.put(id, body)
  body.details
}

// For a body that was added by mistake.
export mutation remove(_: Staff, edit db: State, id: BodyId, seen: Seen<BodyDetails>) {
  saved = db.bodies.get(id) else return
  seen.check_unchanged(saved.details)
  if is_on_record(db, id) {
    fail calls.invalid("An entry names {saved.details.name}, so it has to stay listed.")
  }

  db.bodies.remove(id)
}

fn is_on_record(db: State, id: BodyId) -> Bool { db.entries.count_by(it => it.body, id) > 0 }

fn check_is_new(db: State, id: BodyId, name: Str) {
  (other_id, other) = db.bodies.find(it => it.name, records.name_key(name)) else return
  if other_id != id {
    fail calls.invalid("{other.details.name} is already listed.", field: "name")
  }
}
