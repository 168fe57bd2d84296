// What becomes of the invitations that a clerk has sent, once they're no longer a working clerk.
import server/scenarios { TestClient, anonymous, checkpoint, kill, start }
import ./account { mailed_code, signed_in }
import ./main { play }
import ./people { invited }
import ./reset
import ./roles { Role }

with scenarios

// Returns the code in their link.
fn invite(sender: TestClient, name: Str, role: Role = :councillor) -> Text {
  since = checkpoint()
  sender.send(Server.people.invite(name, "{name.lower_ascii()}@example.com", role))
  mailed_code(name, since)
}

// Whether the link let them in.
fn joins(code: Str) -> Bool {
  anonymous().send(Server.reset.set_password(code, "a-password")) catch refused {
    expect refused.code == "bad-link"
    return false
  }

  true
}

fn listed(clerk: TestClient) -> List<Text> {
  clerk.send(Server.people.list()).map(person => person.name).sorted()
}

test "a clerk who is disabled or demoted loses the open invitations that they were last to send" {
  play(() => {
    (clerk, (bo, bo_id)) = (signed_in("clerk"), invited("Bo"))
    clerk.send(Server.people.set_role(bo_id, :clerk))
    (cy, di, flo) = (invite(bo, "Cy", :clerk), invite(bo, "Di"), invite(bo, "Flo"))
    _ = invite(bo, "Ed")
    expect joins(di)
    ed = invite(clerk, "Ed")
    if each(false, true) {
      kill()
      start([])
    }

    (removal, restoration) = each(
      (Server.people.set_disabled(bo_id, true), Server.people.set_disabled(bo_id, false)),
      (Server.people.set_role(bo_id, :councillor), Server.people.set_role(bo_id, :clerk)),
    )

    clerk.send(removal)
    expect not joins(cy) and not joins(flo)
    expect listed(clerk) == ["Bo", "Di", "Ed", "The clerk"]
    expect signed_in("Di").send(Server.account.my_name()) == "Di" and joins(ed)

    clerk.send(restoration)
    expect not joins(cy) and joins(invite(clerk, "Cy", :clerk))
  })
}
