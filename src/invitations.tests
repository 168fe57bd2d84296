// What becomes of the invitations that a clerk has sent, once they're no longer a working clerk.
import tasks
import server/scenarios { TestClient, anonymous, checkpoint, kill, start }
import ./account { mailed_code, signed_in }
import ./main { play }
import ./people { id_of, invited }
import ./reset
import ./roles { Role }

with scenarios

// Returns the code in their link.
fn invite(sender: TestClient, name: Str, role: Role = :councillor) -> Text {
  since = checkpoint()
  sender.send(Server.people.invite(name, "{name.lower_ascii()}@example.com", role))
  mailed_code(name, since)
}

// Whether the link let them in.
fn joins(code: Str) -> Bool {
  anonymous().send(Server.reset.set_password(code, "a-password")) catch refused {
    expect refused.code == "bad-link"
    return false
  }

  true
}

fn listed(clerk: TestClient) -> List<Text> {
  clerk.send(Server.people.list()).map(person => person.name).sorted()
}

test "a clerk who is disabled or demoted loses the open invitations that they were last to send" {
  play(() => {
    (clerk, (bo, bo_id)) = (signed_in("clerk"), invited("Bo"))
    clerk.send(Server.people.set_role(bo_id, :clerk))
    (cy, di, flo) = (invite(bo, "Cy", :clerk), invite(bo, "Di"), invite(bo, "Flo"))
    _ = invite(bo, "Ed")
    expect joins(di)
    ed = invite(clerk, "Ed")
    if each(false, true) {
      kill()
      start([])
    }

    (removal, restoration) = each(
      (Server.people.set_disabled(bo_id, true), Server.people.set_disabled(bo_id, false)),
      (Server.people.set_role(bo_id, :councillor), Server.people.set_role(bo_id, :clerk)),
    )

    clerk.send(removal)
    expect not joins(cy) and not joins(flo)
    expect listed(clerk) == ["Bo", "Di", "Ed", "The clerk"]
    expect signed_in("Di").send(Server.account.my_name()) == "Di" and joins(ed)

    clerk.send(restoration)
    expect not joins(cy) and joins(invite(clerk, "Cy", :clerk))
  })
}

test "an invitation that meets its sender's removal is refused or withdrawn" {
  play(() => {
    (clerk, (bo, bo_id)) = (signed_in("clerk"), invited("Bo", :clerk))
    inviting = Server.people.invite("Cy", "cy@example.com", :clerk)
    removal =
      each(Server.people.set_disabled(bo_id, true), Server.people.set_role(bo_id, :councillor))
    (_, removed) = simulate(only: [], () => {
      tasks.all(() => bo.post_call(inviting), () => clerk.post_call(removal))
    })

    expect removed.status() == 200 and listed(clerk) == ["Bo", "The clerk"]
  })
}

test "an acceptance that meets its sender's removal makes an account that stays, or none" {
  play(() => {
    (clerk, (bo, bo_id)) = (signed_in("clerk"), invited("Bo", :clerk))
    accepting = Server.reset.set_password(invite(bo, "Cy"), "a-password")
    removal = Server.people.set_disabled(bo_id, true)
    (accepted, removed) = simulate(only: [], () => {
      tasks.all(() => anonymous().post_call(accepting), () => clerk.post_call(removal))
    })

    expect removed.status() == 200 and listed(clerk).has("Cy") == (accepted.status() == 200)
  })
}

// ## Whatever the clerks do, in whatever order

type Deputy = bo | cy
type Guest = di | ed | flo

// A sender of none is the first clerk, who makes all the other changes too.
type Step =
  | send(Deputy?, Guest, Role)
  | accept(Guest)
  | withdraw(Guest)
  | disable(Deputy)
  | enable(Deputy)
  | give_role(Deputy, Role)
  | restart

type Steps = List<Step> where it.size <= 12

data Standing { id: Text, role: Role = :clerk, is_disabled: Bool = false }

fn Standing.is_working_clerk(self) -> Bool { @role is :clerk and not @is_disabled }

data Link { code: Text, sender: Deputy? }

// Only a working clerk's invitations should stay open. `open` has the links that work.
data Model {
  deputies: Map<Deputy, Standing>,
  open: Map<Guest, Link> = Map(),
  joined: Set<Guest> = Set(),
  codes: List<Text> = [],
}

fn Model.take_step(edit self, clerk: TestClient, step: Step) {
  match step {
    :send(sender, guest, role) => {
      if @joined.has(guest) { return }
      if sender is some(deputy) and not @deputies[deputy].is_working_clerk() { return }
      client = if sender is some(deputy) { signed_in(deputy.name) } else { clerk }
      code = invite(client, guest.name, role)
      @open[guest] = Link { code, sender }
      @codes.push(code)
    }
    :accept(guest) => {
      expect joins((@open.swap_remove(guest) else return).code)
      @joined.add(guest)
    }
    :withdraw(guest) => {
      _ = @open.swap_remove(guest) else return
      clerk.send(Server.people.withdraw(id_of(clerk, guest.name)))
    }
    :disable(deputy) | :enable(deputy) => {
      @deputies[deputy].is_disabled = step is :disable(_)
      clerk.send(Server.people.set_disabled(@deputies[deputy].id, step is :disable(_)))
    }
    :give_role(deputy, role) => {
      @deputies[deputy].role = role
      clerk.send(Server.people.set_role(@deputies[deputy].id, role))
    }
    :restart => {
      kill()
      start([])
    }
  }

  deputies = copy @deputies
  @open.retain((_, link) => link.sender is not some(deputy) or deputies[deputy].is_working_clerk())
}

test "a link works just while its sender has been a working clerk ever since" (
  sent_first: (Role, Role),
  steps: Steps,
) {
  set_time_limit(2m)
  play(() => {
    clerk = signed_in("clerk")
    var model = Model {
      deputies: Map.of(Deputy.all, it => (it, Standing { id: invited(it.name, :clerk).1 })),
    }

    opening: List<Step> = [:send(:bo, :di, sent_first.0), :send(:cy, :ed, sent_first.1)]
    for step in opening + steps {
      model.take_step(clerk, step)
      guests = Guest.all.filter(guest => model.open.has(guest) or model.joined.has(guest))
      expect listed(clerk) == ["The clerk", "bo", "cy"] + guests.map(guest => Text(guest.name))
    }

    for code in model.codes {
      expect joins(code) == model.open.any((_, link) => link.code == code)
    }
  })
}
