// The council's address book of outside bodies.
import calls { Edit }
import unicode
import server/backend { User }
import ./access
import ./records { Body, BodyDetails, BodyId }
import ./state { State }

pub data BodyCard { key id: BodyId, details: BodyDetails, may_correct: Bool }

export query list(user: User, db: State) -> List<BodyCard> {
  db.bodies.all_by(it => it.name).map(row => BodyCard {
    id: row.key(),
    details: row.value().details,
    may_correct: access.may_change(user, row.value().author_id),
  })
}

export mutation add(user: User, edit db: State, details: BodyDetails) -> BodyId {
  db.bodies_added += 1
  id = BodyId(db.bodies_added)
  check_is_new(db, id, details.name)
  db.bodies.insert(id, Body { details, author_id: user.id })
  id
}

export mutation correct(
  user: User,
  edit db: State,
  id: BodyId,
  change: Edit<BodyDetails>,
) -> BodyDetails {
  var body = access.body_to_correct(db, user, id)
  body.details = change.over(body.details)
  check_is_new(db, id, body.details.name)
  db.bodies.put(id, body)
  body.details
}

fn check_is_new(db: State, id: BodyId, name: Str) {
  (other_id, other) = db.bodies.find(it => it.name, unicode.name_key(name)) else return
  if other_id != id {
    fail calls.invalid("{other.details.name} is already listed.", field: "name")
  }
}
