// Adding a thing to the directory, and correcting it.
import calls { Edit }
import server/backend { User }
import ./access
import ./records { Thing, ThingDetails, ThingId }
import ./state { State }

export mutation add(user: User, edit db: State, details: ThingDetails) -> ThingId {
  id = ThingId(db.things.size() + 1)  // None is ever removed, so this one is free.
  check_is_new(db, id, details)
  db.things.insert(id, Thing { details, author_id: user.id })
  id
}

export mutation correct(
  user: User,
  edit db: State,
  id: ThingId,
  change: Edit<ThingDetails>,
) -> ThingDetails {
  var thing = access.thing_to_correct(db, user, id)
  thing.details = change.over(thing.details)
  check_is_new(db, id, thing.details)
  db.things.put(id, thing)
  thing.details
}

// If one lamp had two listings, two bodies could each seem to be alone in accepting it.
fn check_is_new(db: State, id: ThingId, details: ThingDetails) {
  if db.things.find(it => it.identity, details.identity()) is some((other, _)) and other != id {
    fail calls.invalid("That's already listed, as number {Int(other)}.", field: "name")
  }
}
