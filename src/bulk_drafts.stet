// What's on record for a draft to one body about many things. The page puts it into words.
import time
import server/backend { Now, User }
import ./bulk_letters
import ./records { BodyId, Entry, ThingDetails, ThingId }
import ./runaround { Wait }
import ./state { State }

// Why the body is being asked about a thing.
pub type Lead =
  | awaited(time.Date)    // since then
  | referred(List<Text>)  // by these bodies
  | no_lead

pub data Topic { key id: ThingId, details: ThingDetails, lead: Lead }

// The topics are in order of number.
pub data Brief { body: BodyId, name: Text, email: Text, topics: List<Topic> }

spec fn is_true_to_record(db: State, body: BodyId, topic: Topic) -> Bool {
  db.things.row(topic.id)?.details == topic.details
    and is_due_lead(db.entries_of(topic.id), body, topic.lead)
}

spec fn is_due_lead(entries: [Entry], body: BodyId, lead: Lead) -> Bool {
  is_awaited = any at in 0..entries.size { runaround.owes_answer(entries, body, at) }
  is_referred = any from: BodyId { runaround.refers(entries, from, body) }
  match lead {
    :awaited(since) => any wait: Wait {
      runaround.is_wait_for(entries, body, wait) and wait.since == since
    }
    :referred(_) => is_referred and not is_awaited
    :no_lead => not is_referred and not is_awaited
  }
}

// It's refused if sending it couldn't be recorded.
export query brief(user: User, db: State, now: Now, things: List<ThingId>, body: BodyId) -> Brief {
  claim if succeeds { result.topics.map(topic => topic.id) == things.sorted() }
  claim if succeeds {
    every topic in result.topics { is_true_to_record(db, body, topic) }
  }

  bulk_letters.check_may_ask(db, user, now, things, body)
  details = db.body(body)
  Brief {
    body,
    name: details.name,
    email: details.contact.email.trim(),
    topics: things.sorted().map(id => Topic {
      id,
      details: db.things.get(id)?.details else panic("it was checked"),
      lead: lead(db, id, body),
    }),
  }
}

fn lead(db: State, thing: ThingId, body: BodyId) -> Lead {
  claim is_due_lead(db.entries_of(thing), body, result)

  entries = db.entries_of(thing)
  if runaround.awaited(entries).get(body) is some(wait) { return :awaited(wait.since) }
  pointing = runaround.referrals(entries)
  referrers = pointing.keys().filter(from => pointing.get(from) == body)
  if referrers.is_empty() { :no_lead } else { :referred(referrers.map(from => db.body(from).name)) }
}
