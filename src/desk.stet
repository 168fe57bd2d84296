// The council's work on things that aren't straightforward. None of this is sent to visitors.
import server/backend { User }
import ./listings { Listing }
import ./next_steps { Precedents, Step }
import ./records { ThingDetails, ThingId }
import ./state { State }

pub data Case { key id: ThingId, listing: Listing, steps: List<Step>, untried: List<Text> }

// Every thing that isn't settled, or that's settled in spite of a circle.
export query cases(_user: User, db: State) -> List<Case> {
  known = next_steps.precedents(db)
  all = db.things.all().map(row => case_for(db, row.key(), row.value().details, known))
  all.filter(case => case.listing.status is not :settled or not case.steps.is_empty())
}

pub fn case_for(db: State, id: ThingId, details: ThingDetails, known: Precedents) -> Case {
  entries = db.entries_of(id)
  Case {
    id,
    listing: listings.listing(db, id, details),
    steps: next_steps.steps(db, entries, details.kind, known),
    untried: next_steps.untried(db, entries),
  }
}
