// The smallest parish, for the scenes that are about one thing.
import server/scenarios { TestClient }
import ./helpers { add_body, add_thing }
import ./people { councillor }
import ./records { BodyId, ThingId }

pub const county = BodyId(1)
pub const district = BodyId(2)

pub const the_lamp = ThingId(1)

// Ann adds the bodies and the lamp, and there are no entries. Returns Ann and Bo.
pub fn mill_lane() -> (TestClient, TestClient) {
  (ann, bo) = (councillor("Ann"), councillor("Bo"))
  _ = (add_body(ann, "County"), add_body(ann, "District"))
  _ = add_thing(ann, "Lamp 4", place: "Mill Lane")
  (ann, bo)
}
