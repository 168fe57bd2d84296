import test_tabs { css, open_tab }
import server/scenarios { TestClient, anonymous, becomes_true, checkpoint }
import ./account { mailed_code, signed_in }
import ./directory
import ./entries
import ./helpers { add_body, add_thing, reply }
import ./main { play }
import ./people
import ./reset
import ./roles { Role }
import ./verdict { ours }
import ./notes

// Returns someone whom the clerk has invited, and their account's id.
pub fn invited(name: Str, role: Role = :councillor) -> (TestClient, Text) {
  (clerk, since) = (signed_in("clerk"), checkpoint())
  clerk.send(Server.people.invite(name, "{name.lower_ascii()}@example.com", role))
  anonymous().send(Server.reset.set_password(mailed_code(name, since), "a-password"))
  (signed_in(name), id_of(clerk, name))
}

pub fn councillor(name: Str) -> TestClient { invited(name).0 }

pub fn id_of(staff: TestClient, name: Str) -> Text {
  everyone = staff.send(Server.people.list())
  copy (everyone.first_where(it => it.email == "{name.lower_ascii()}@example.com")
    else panic("not listed")).id
}

test "the clerk invites a deputy, demotes them, and disables them" with scenarios, test_tabs {
  play(() => {
    (office, since) = (signed_in("clerk").open_tab("/account"), checkpoint())
    office.click("People")
    office.type("Their name", "ann")
    office.type("Their email", "ann@example.com")
    office.type("Their role", "clerk")
    office.click("Invite")
    anonymous().send(Server.reset.set_password(mailed_code("ann", since), "a-password"))

    ann = signed_in("ann")
    expect ann.send(Server.people.list()).size == 2
    office.click("Change ann@example.com")
    office.click("Make councillor")
    expect ann.send(Server.people.list()) fails e and e.kind is :forbidden
    office.click("Change ann@example.com")
    office.click("Disable")
    expect ann.send(Server.people.list()) fails e and e.kind is :signed_out
  })
}

test "a councillor can't invite anyone, give a role or disable an account" with scenarios {
  play(() => {
    ((ann, ann_id), (_, bo_id)) = (invited("ann"), invited("bo"))
    inviting = Server.people.invite("cy", "cy@example.com", :councillor)
    expect ann.send(inviting) fails e and e.kind is :forbidden
    expect ann.send(Server.people.set_role(ann_id, :clerk)) fails e and e.kind is :forbidden
    expect ann.send(Server.people.set_disabled(bo_id, true)) fails e and e.kind is :forbidden
  })
}

test "a clerk can disable another, even the first, but not themselves" with scenarios {
  play(() => {
    ((ann, ann_id), first) = (invited("ann", :clerk), signed_in("clerk"))
    ann.send(Server.people.set_disabled(id_of(ann, "clerk"), true))
    expect first.send(Server.people.list()) fails e and e.kind is :signed_out
    expect ann.send(Server.people.set_disabled(ann_id, true)) fails e and e.kind is :forbidden
  })
}

test "a councillor who has left sees no more than a resident, and their replies still count"
    with scenarios {
  play(() => {
    (ann, ann_id) = invited("ann")
    lamp = add_thing(ann, "Lamp")
    _ = ann.send(reply(lamp, add_body(ann, "County"), "2027-02-01", ours))
    ann.send(Server.notes.add(lamp, "Ring Dave"))
    signed_in("clerk").send(Server.people.set_disabled(ann_id, true))

    expect not ann.post_call(Server.directory.thing(lamp)).contains("Dave")
    expect ann.send(Server.entries.strike(lamp, 0, "")) fails e and e.kind is :signed_out
    expect anonymous().send(Server.directory.thing(lamp)).listing.responsible?.name == "County"
  })
}

test "a clerk who is demoted can't strike from a dialog that was already open"
    with scenarios, test_tabs {
  play(() => {
    ((deputy, deputy_id), clerk) = (invited("ann", :clerk), signed_in("clerk"))
    lamp = add_thing(clerk, "Lamp")
    _ = clerk.send(reply(lamp, add_body(clerk, "County"), "2027-02-01", ours))
    tab = deputy.open_tab("/things/1")
    tab.click("Strike 1 February 2027: County said it's their job")
    clerk.send(Server.people.set_role(deputy_id, :councillor))
    tab.click("Strike it")
    expect tab.is_visible("Only the clerk can strike someone else's entry.")
  })
}

test "a strike that's half made is dropped when its maker is signed out" with scenarios, test_tabs {
  play(() => {
    (ann, ann_id) = invited("ann")
    (lamp, county) = (add_thing(ann, "Lamp"), add_body(ann, "County"))
    for day in 1..=3 { _ = ann.send(reply(lamp, county, "2027-02-0{day}", ours)) }
    ann.send(Server.entries.strike(lamp, 0, ""))
    tab = ann.open_tab("/things/1")
    tab.click("Strike 2 February 2027: County said it's their job")

    // To a visitor, the entry with that position is the one of 3 February.
    signed_in("clerk").send(Server.people.set_disabled(ann_id, true))
    expect becomes_true(1m, () => tab.count(css(".byline")) == 0)
    expect tab.count(css(".history li")) == 2 and not tab.is_visible("Strike it")
  })
}
