// The directory, which anyone may read.
import ./records { ThingDetails, ThingId }
import ./state { State }

pub data Listing { key id: ThingId, details: ThingDetails }

export query list(db: State) -> List<Listing> by anyone {
  db.things.all().map(row => Listing { id: row.key(), details: row.value().details })
}
