// The directory, which anyone may read.
import server/backend { User }
import ./access
import ./history { ShownEntry }
import ./listings { Listing }
import ./records { ThingId }
import ./state { State }

// In order of name.
export query list(db: State) -> List<Listing> by anyone {
  db.things
    .all_by(it => it.identity)
    .map(row => listings.listing(db, row.key(), row.value().details))
}

pub data ThingPage { listing: Listing, history: List<ShownEntry>, may_correct: Bool }

export query thing(user: User?, db: State, id: ThingId) -> ThingPage by anyone {
  saved = access.thing(db, id)
  ThingPage {
    listing: listings.listing(db, id, saved.details),
    history: history.of_thing(db, user, id),
    may_correct: user is some(known) and access.may_change(known, saved.author_id),
  }
}
