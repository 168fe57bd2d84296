// Adding a thing to the directory, correcting it and taking it out.
import calls { Edit }
import server/backend { Staff, User }
import ./access
import ./records { Thing, ThingDetails, ThingId }
import ./state { State }

export mutation add(user: User, edit db: State, details: ThingDetails) -> ThingId {
  id = ThingId(db.things.size() + 1)  // None is ever removed, so this one is free.
  check_is_new(db, id, details)
  db.things.insert(id, Thing { details, author_id: user.id })
  id
}

export mutation correct(
  user: User,
  edit db: State,
  id: ThingId,
  change: Edit<ThingDetails>,
) -> ThingDetails {
  var thing = access.thing_to_correct(db, user, id)
  details = change.over(thing.details)
  if details.name != thing.details.name or details.place != thing.details.place {
    access.check_may_rename_thing(db, user, id)
  }

  thing.details = details
  check_is_new(db, id, thing.details)
  db.things.put(id, thing)
  thing.details
}

// For a thing that has gone, or was listed by mistake.
export mutation set_withdrawn(staff: Staff, edit db: State, id: ThingId, is_withdrawn: Bool) {
  thing = access.thing(db, User.of_staff(staff), id)
  db.things.put(id, Thing { ..thing, is_withdrawn })
}

// If one lamp had two listings, two bodies could each seem to be alone in accepting it.
fn check_is_new(db: State, id: ThingId, details: ThingDetails) {
  (other_id, other) = db.things.find(it => it.identity, details.identity()) else return
  if other_id == id { return }
  advice = if other.is_withdrawn { " It was taken out, and the clerk can put it back." } else { "" }
  fail calls.invalid("That's already listed, as number {Int(other_id)}.{advice}", field: "name")
}
