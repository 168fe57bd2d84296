// The directory, which anyone may read.
import server/backend { User }
import ./access
import ./records { ThingDetails, ThingId }
import ./state { State }

pub data Listing { key id: ThingId, details: ThingDetails }

export query list(db: State) -> List<Listing> by anyone {
  db.things.all().map(row => Listing { id: row.key(), details: row.value().details })
}

pub data ThingPage { listing: Listing, may_correct: Bool }

export query thing(user: User?, db: State, id: ThingId) -> ThingPage by anyone {
  saved = access.thing(db, id)
  ThingPage {
    listing: Listing { id, details: saved.details },
    may_correct: user is some(known) and access.may_change(known, saved.author_id),
  }
}
