// Short ways for a scene to fill the parish's record.
import server/scenarios { TestClient }
import ../share/contacts { Contact }
import ../share/kinds { Kind }
import ./bodies
import ./records { BodyDetails, BodyId, ThingDetails, ThingId }
import ./things

pub fn add_thing(client: TestClient, name: Str, kind: Kind = :lamp, place: Str = "") -> ThingId {
  client.send(Server.things.add(ThingDetails { name, kind, place }))
}

pub fn add_body(client: TestClient, name: Str, phone: Str = "") -> BodyId {
  client.send(Server.bodies.add(BodyDetails { name, contact: Contact { phone } }))
}
