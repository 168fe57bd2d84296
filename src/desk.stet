// The council's side of each thing. None of this is sent to visitors.
import server/backend { User }
import ./access
import ./listings { Listing }
import ./next_steps { Precedents, Step }
import ./notes { ShownNote }
import ./records { Thing, ThingDetails, ThingId }
import ./state { State }

pub data Case { key id: ThingId, listing: Listing, steps: List<Step>, untried: List<Text> }

// Every thing that isn't settled, or that's settled in spite of a circle.
export query cases(_user: User, db: State) -> List<Case> {
  known = next_steps.precedents(db)
  all = db.listed_things().map(((id, details)) => case_for(db, id, details, known))
  all.filter(case => case.listing.status is not :settled or not case.steps.is_empty())
}

pub data WithdrawnThing { key id: ThingId, name: Text }

export query withdrawn(_user: User, db: State) -> List<WithdrawnThing> {
  var found = List<WithdrawnThing>()
  for row in db.things.all() {
    thing = row.value()
    if thing.is_withdrawn {
      found.push(WithdrawnThing { id: row.key(), name: thing.details.name })
    }
  }

  found
}

pub data Casework {
  case: Case,
  notes: List<ShownNote>,
  may_correct: Bool,
  may_withdraw: Bool,
  is_withdrawn: Bool,
}

pub fn casework(db: State, user: User, id: ThingId, thing: Thing) -> Casework {
  Casework {
    case: case_for(db, id, thing.details, next_steps.precedents(db)),
    notes: notes.of_thing(db, user, id),
    may_correct: access.may_change(user, thing.author_id),
    may_withdraw: access.is_clerk(user),
    is_withdrawn: thing.is_withdrawn,
  }
}

fn case_for(db: State, id: ThingId, details: ThingDetails, known: Precedents) -> Case {
  entries = db.entries_of(id)
  Case {
    id,
    listing: listings.listing(db, id, details),
    steps: next_steps.steps(db, entries, details.kind, known),
    untried: next_steps.untried(db, entries),
  }
}
