// What the council could do next about a thing.
import time
import ../share/contacts { Contact }
import ../share/kinds { Kind }
import ./records { BodyId, Entry }
import ./runaround { Wait }
import ./state { State }
import ./verdict

// A body to write to. `replied` and `reference` are from its reply that counts, if it has one.
pub data Addressee { id: BodyId, name: Text, email: Text, replied: time.Date?, reference: Text }

pub type Purpose =
  | break_circle  // Each addressee points to the next, and the last to the first.
  | settle_claims
  | follow_referral(List<Text>)  // from these bodies
  | try_likely(Int)              // The addressee looks after this many things of the same kind.
  | chase(Wait)

pub data Step { purpose: Purpose, to: List<Addressee> }

// How many things of each kind a body alone has accepted.
pub type Precedents = Map<(Kind, BodyId), Int>

pub fn precedents(db: State) -> Precedents {
  var counts = Precedents()
  for (id, details) in db.listed_things() {
    entries = db.entries_of(id)
    at = verdict.sole_acceptance(entries) else continue
    counts.get_or_insert((details.kind, entries[at].exchange.body), 0) += 1
  }

  counts
}

spec fn Step.bodies(self) -> [BodyId] { @to.map(addressee => addressee.id) }

// The steps have every circle, every rival claim and, until a thing is settled, every body to ask.
pub spec fn misses_nothing(entries: [Entry], steps: [Step]) -> Bool {
  is_settled = any at in 0..entries.size { verdict.accepts_alone(entries, at) }
  (every circle: List<BodyId> {
    if runaround.is_runaround(entries, circle) {
      any step in steps {
        step.purpose is :break_circle and runaround.has_all(step.bodies(), circle)
      }
    }
  })
    and (every at, entry in entries {
      if verdict.accepts(entries, at) and not is_settled {
        any step in steps {
          step.purpose is :settle_claims and step.bodies().has(entry.exchange.body)
        }
      }
    })
    and every body: BodyId {
      if runaround.is_next_to_ask(entries, body) and not is_settled {
        any step in steps {
          step.purpose is :follow_referral(_) and step.bodies() == [body]
        }
      }
    }
}

// No draft tells a body of a circle, a claim, a referral or a wait that the record doesn't bear
// out.
pub spec fn is_borne_out(entries: [Entry], step: Step) -> Bool {
  match step.purpose {
    :break_circle => runaround.is_runaround(entries, step.bodies())
    :settle_claims => step.to.size > 1
      and step.bodies().all_distinct(body => body)
      and every body in step.bodies() {
        any at, entry in entries { verdict.accepts(entries, at) and entry.exchange.body == body }
      }
    :follow_referral(_) => every body in step.bodies() { runaround.is_next_to_ask(entries, body) }
    :chase(wait) => every body in step.bodies() { runaround.is_wait_for(entries, body, wait) }
    :try_likely(_) => true  // This is only tested.
  }
}

pub fn steps(db: State, entries: [Entry], kind: Kind, known: Precedents) -> List<Step> {
  claim misses_nothing(entries, result)
  claim every step in result { is_borne_out(entries, step) }
  claim if any at in 0..entries.size { verdict.accepts_alone(entries, at) } {
    result.is_empty() or any circle: List<BodyId> { runaround.is_runaround(entries, circle) }
  }

  var found = List<Step>()
  claimants = verdict.acceptances(entries).map(at => entries[at].exchange.body)
  if claimants.size > 1 { found.push(step(db, entries, :settle_claims, claimants)) }

  for circle in runaround.circles_among(entries) {
    found.push(step(db, entries, :break_circle, circle))
  }

  // Once a thing is settled there's nobody more to ask, though a circle is still worth knowing of.
  if claimants.size == 1 { return found }

  pointing = runaround.referrals(entries)
  (unasked, awaited) = (runaround.unasked(entries), runaround.awaited(entries))
  for body in unasked {
    referrers = pointing.keys().filter(from => pointing.get(from) == body)
    found.push(step(db, entries, :follow_referral(referrers.map(from => db.body(from).name)), [
      body,
    ]))
  }

  for body, wait in awaited { found.push(step(db, entries, :chase(wait), [body])) }

  has_no_lead = claimants.is_empty() and unasked.is_empty() and awaited.is_empty()
  if has_no_lead and likeliest(entries, kind, known) is some((body, count)) {
    found.push(step(db, entries, :try_likely(count), [body]))
  }

  found
}

// Of the bodies that haven't been asked, the one that looks after the most things of this kind.
fn likeliest(entries: [Entry], kind: Kind, known: Precedents) -> (BodyId, Int)? {
  if kind is :other { return none }  // These have nothing in common.
  var best: (BodyId, Int)? = none
  for (its_kind, body), count in known {
    if its_kind != kind or runaround.has_been_asked(entries, body) { continue }
    if count > (best?.1 else 0) { best = (body, count) }
  }

  best
}

// The names of all the listed bodies that haven't been asked, for when there's no better lead.
pub fn untried(db: State, entries: [Entry]) -> List<Text> {
  ids = db.bodies.all_by(it => it.name).keys()
  ids.filter(id => not runaround.has_been_asked(entries, id)).map(id => db.body(id).name)
}

fn step(db: State, entries: [Entry], purpose: Purpose, bodies: [BodyId]) -> Step {
  claim result.purpose == purpose and result.bodies() == bodies

  latest = verdict.latest_replies(entries)
  Step {
    purpose,
    to: bodies.map(id => {
      (body, reply) = (db.body(id), latest.get(id).map(at => entries[at].exchange))
      direct = reply?.direct_contact() else Contact {}
      Addressee {
        id,
        name: body.name,
        email: direct.over(body.contact).email.trim(),
        replied: reply?.date,
        reference: reply?.reference else "",
      }
    }),
  }
}
