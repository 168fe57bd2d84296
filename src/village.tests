// A made-up parish with one of every tangle. Scenes read their answers back from it, and it's what
// to take screenshots of.
import calls { Edit }
import server/scenarios { TestClient }
import ../share/contacts { Contact }
import ./account { signed_in }
import ./bodies
import ./helpers { add_thing, reply }
import ./parish
import ./people { councillor }
import ./records { BodyDetails, BodyId, Event, ParishDetails, ThingId }
import ./verdict { ours }

pub const county = BodyId(1)
pub const district = BodyId(2)
pub const water = BodyId(3)
pub const housing_trust = BodyId(4)
pub const drainage = BodyId(5)

pub const post_office_lamp = ThingId(1)
pub const gully = ThingId(2)
pub const hedge = ThingId(3)

// Fills the record, and returns the two councillors who did.
pub fn village() -> (TestClient, TestClient) {
  (ann, bo) = (councillor("Ann"), councillor("Bo"))
  plumstead = ParishDetails {
    name: "Plumstead",
    phone: "01632 960100",
    email: "clerk@plumstead.example",
  }

  _ = signed_in("clerk").send(Server.parish.save(Edit.of(ParishDetails {}, plumstead)))
  add_bodies(ann)
  add_tangles(ann, bo)
  add_the_rest(bo)
  (ann, bo)
}

fn add_bodies(ann: TestClient) {
  for i, (name, short) in [
    ("Barset County Council", "county"),
    ("Silverbridge District Council", "district"),
    ("Wessex Vale Water", "water"),
    ("Hiram's Housing Trust", "housing"),
    ("Lower Eve Drainage Board", "drainage"),
  ] {
    contact = Contact {
      phone: "01632 96000{i + 1}",
      email: "help@{short}.example",
      website: "https://{short}.example/report",
    }

    _ = ann.send(Server.bodies.add(BodyDetails { name, contact }))
  }
}

fn add_tangles(ann: TestClient, bo: TestClient) {
  _ = add_thing(ann, "Lamp outside the Post Office", :lamp, "High Street, column 14")
  lighting = Event.accepted(Contact { team: "Street lighting team", phone: "01632 960777" })
  _ = ann.send(
    reply(
      post_office_lamp,
      district,
      "2026-11-03",
      :referred(county),
      "Lighting on adopted roads is a county matter.",
    )
  )
  _ = ann.send(
    reply(post_office_lamp, county, "2026-12-08", lighting, "Column 14 is on our inventory.")
  )
  _ = bo.send(
    reply(post_office_lamp, county, "2026-11-17", :declined, "We have no record of this column.")
  )

  _ = add_thing(ann, "Gully that floods", :drain, "Mill Lane, by the ford")
  _ = ann.send(
    reply(
      gully,
      district,
      "2026-10-12",
      :referred(county),
      "Highway drainage rests with the county.",
    )
  )
  _ = bo.send(
    reply(
      gully,
      county,
      "2026-11-20",
      :referred(water),
      "The gully is clear. The fault is in the sewer that it drains to.",
    )
  )
  _ = ann.send(
    reply(
      gully,
      water,
      "2027-01-15",
      :referred(district),
      "This is a culverted watercourse and not a public sewer.",
    )
  )
  _ = bo.send(reply(gully, housing_trust, "2027-01-20", :referred(county)))

  _ = add_thing(bo, "Overgrown hedge", :hedge, "Church Walk, behind the almshouses")
  _ = ann.send(reply(hedge, housing_trust, "2027-01-08", ours, "Our gardener cuts it each autumn."))
  _ = bo.send(reply(hedge, district, "2027-02-02", ours, "It's on our grounds contract."))
}

fn add_the_rest(bo: TestClient) {
  shelter = add_thing(bo, "Bus shelter", :furniture, "Barchester Road, northbound")
  _ = bo.send(reply(shelter, county, "2027-02-11", :referred(district)))

  stile = add_thing(bo, "Broken stile", :path, "Footpath 7, Glebe Field")
  _ = bo.send(reply(stile, county, "2027-01-18", :asked))
  _ = bo.send(reply(stile, district, "2027-02-22", :asked))

  lamp = add_thing(bo, "Lamp by the garages", :lamp, "Pound Close")
  _ = bo.send(reply(lamp, housing_trust, "2027-02-01", :declined))

  ditch = add_thing(bo, "Roadside ditch", :drain, "Mill Lane, below the allotments")
  _ = bo.send(reply(ditch, drainage, "2026-09-14", ours))

  _ = add_thing(bo, "Fingerpost", :sign, "Hogglestock crossroads")
}
