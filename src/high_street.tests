// The parish for the scenes about one letter for many things.
import server/scenarios { TestClient }
import ../share/contacts { Contact }
import ./bodies
import ./directory
import ./helpers { add_body, add_thing }
import ./people { councillor }
import ./records { BodyDetails, BodyId, ThingId }

pub const county = BodyId(1)
pub const district = BodyId(2)
pub const housing = BodyId(3)

pub const lamp_1 = ThingId(1)
pub const lamp_2 = ThingId(2)
pub const lamp_3 = ThingId(3)
pub const lamp_4 = ThingId(4)
pub const drain = ThingId(5)
pub const lamps: List<ThingId> = [lamp_1, lamp_2, lamp_3, lamp_4]

// Ann adds the bodies and the things, and there are no entries. Returns Ann and Bo.
pub fn high_street() -> (TestClient, TestClient) {
  (ann, bo) = (councillor("Ann"), councillor("Bo"))
  contact = Contact { email: "help@county.example" }
  _ = ann.send(Server.bodies.add(BodyDetails { name: "County", contact }))
  _ = (add_body(ann, "District"), add_body(ann, "Housing"))
  for number in 1..=3 { _ = add_thing(ann, "Lamp {number}", place: "High Street") }
  _ = add_thing(ann, "Lamp 4", place: "Mill Lane")
  _ = add_thing(ann, "Drain", :drain, "High Street")
  (ann, bo)
}

// How many entries each of the five things has, struck or not.
pub fn entry_counts(client: TestClient) -> List<Int> {
  (lamps + [drain]).map(thing => Int(client.send(Server.directory.thing(thing)).history.size))
}
