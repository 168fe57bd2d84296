import server/scenarios { anonymous, wait }
import ./account { signed_in }
import ./helpers { add_body, add_thing, reply }
import ./main { play }
import ./people { councillor }
import ./verdict { ours }

with scenarios

test "a councillor is told when a reply is older than one that's on record" {
  play(() => {
    ann = councillor("Ann")
    (lamp, county) = (add_thing(ann, "Lamp"), add_body(ann, "County"))
    expect ann.send(reply(lamp, county, "2027-02-10", ours)) is :current
    expect ann.send(reply(lamp, county, "2027-02-09", :declined)) is :outdated
    expect ann.send(reply(lamp, county, "2027-02-10", :declined)) is :current
  })
}

test "a reply can't be dated after today in England, or in an impossible year" {
  play(() => {
    ann = councillor("Ann")
    (lamp, county) = (add_thing(ann, "Lamp"), add_body(ann, "County"))
    _ = ann.send(reply(lamp, county, "2027-03-01", ours))
    expect ann.send(reply(lamp, county, each("2027-03-02", "2072-01-01"), ours)) fails e
      and e.message.starts_with("That day hasn't come yet.")
    expect ann.send(reply(lamp, county, "0027-02-01", ours)) fails e
      and e.message == "Check the year."

    // It's now just after midnight on 29 March in England, and still the 28th in UTC.
    wait(24h * 27 + 14h + 5m)
    _ = ann.send(reply(lamp, county, "2027-03-29", ours))
  })
}

test "a reply is about a listed thing and listed bodies, and points to another" {
  play(() => {
    ann = councillor("Ann")
    (lamp, county) = (add_thing(ann, "Lamp"), add_body(ann, "County"))
    (day, unknown) = ("2027-02-01", records.BodyId(9))
    expect ann.send(reply(ThingId(9), county, day, ours)) fails e and e.kind is :not_found
    expect ann.send(reply(lamp, unknown, day, ours)) fails e and e.kind is :invalid
    expect ann.send(reply(lamp, county, day, :referred(unknown))) fails e and e.kind is :invalid
    expect ann.send(reply(lamp, county, day, :referred(county))) fails e
      and e.message.starts_with("A body can't point to itself.")
    expect anonymous().send(reply(lamp, county, day, ours)) fails e and e.kind is :signed_out
  })
}

test "a councillor strikes their own entry, and only the clerk strikes someone else's" {
  play(() => {
    (ann, bo, clerk) = (councillor("Ann"), councillor("Bo"), signed_in("clerk"))
    (lamp, county) = (add_thing(bo, "Lamp"), add_body(bo, "County"))
    for day in ["2027-02-01", "2027-02-02"] { _ = ann.send(reply(lamp, county, day, ours)) }

    (first, second) = (Server.entries.strike(lamp, 0, ""), Server.entries.strike(lamp, 1, ""))
    expect bo.send(first) fails e and e.message == "Only the clerk can strike someone else's entry."
    expect anonymous().send(first) fails e and e.kind is :signed_out
    ann.send(first)
    clerk.send(second)
    expect ann.send(second) fails e and e.message == "That entry has already been struck."
    expect clerk.send(Server.entries.strike(lamp, 2, "")) fails e and e.kind is :not_found
  })
}
