// The directory, which anyone may read.
import server/backend { User }
import ./access
import ./desk { Casework }
import ./history { ShownEntry }
import ./listings { Listing }
import ./records { ThingId }
import ./state { State }
import ./trail { Stop }

// In order of name.
export query list(db: State) -> List<Listing> by anyone {
  by_name = db.listed_things().sorted_by(((_, details)) => details.identity())
  by_name.map(((id, details)) => listings.listing(db, id, details))
}

pub data ThingPage {
  listing: Listing,
  stops: List<Stop>,
  history: List<ShownEntry>,
  casework: Casework?,  // none for a visitor
}

export query thing(user: User?, db: State, id: ThingId) -> ThingPage by anyone {
  saved = access.thing(db, user, id)
  ThingPage {
    listing: listings.listing(db, id, saved.details),
    stops: trail.stops(db, db.entries_of(id)),
    history: history.of_thing(db, user, id),
    casework: user.map(known => desk.casework(db, known, id, saved)),
  }
}
