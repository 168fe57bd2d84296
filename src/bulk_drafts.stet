// What's on record for a letter to one body about many things. The page puts it into words.
import time
import server/backend { Now, User }
import ./bulk_letters
import ./records { BodyId, ThingDetails, ThingId }
import ./runaround
import ./state { State }

// Why the body is being asked about a thing.
pub type Lead =
  | awaited(time.Date)    // since then
  | referred(List<Text>)  // by these bodies
  | no_lead

pub data Topic { key id: ThingId, details: ThingDetails, lead: Lead }

// The topics are in order of number.
pub data Brief { body: BodyId, name: Text, email: Text, topics: List<Topic> }

// It's refused if sending it couldn't be recorded.
export query brief(user: User, db: State, now: Now, things: List<ThingId>, body: BodyId) -> Brief {
  bulk_letters.check_may_ask(db, user, now, things, body)
  details = db.body(body)
  Brief {
    body,
    name: details.name,
    email: details.contact.email.trim(),
    topics: things.sorted().map(id => Topic {
      id,
      details: db.things.get(id)?.details else panic("it was checked"),
      lead: lead(db, id, body),
    }),
  }
}

fn lead(db: State, thing: ThingId, body: BodyId) -> Lead {
  entries = db.entries_of(thing)
  if runaround.awaited(entries).get(body) is some(wait) { return :awaited(wait.since) }
  pointing = runaround.referrals(entries)
  referrers = pointing.keys().filter(from => pointing.get(from) == body)
  if referrers.is_empty() { :no_lead } else { :referred(referrers.map(from => db.body(from).name)) }
}
