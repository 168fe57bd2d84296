// Short ways for a scene to fill the parish's record.
import server/scenarios { TestClient }
import ../share/kinds { Kind }
import ./records { ThingDetails, ThingId }
import ./things

pub fn add_thing(client: TestClient, name: Str, kind: Kind = :lamp, place: Str = "") -> ThingId {
  client.send(Server.things.add(ThingDetails { name, kind, place }))
}
