// Where each body stands on a thing, in an order that can be drawn as a trail of arrows.
import time
import ./history { Said }
import ./records { BodyId, Entry }
import ./runaround { Referrals, Wait }
import ./state { State }
import ./verdict

pub data LatestReply { said: Said, date: time.Date }

pub data Stop {
  key id: BodyId,
  name: Text,
  reply: LatestReply?,
  awaited_since: time.Date?,
  points_to: Size?,  // the position of another stop
  is_in_circle: Bool,
}

// A body is drawn with its reply that counts and its wait, and is marked just when it's in a
// circle.
pub spec fn is_true_to_record(entries: [Entry], stop: Stop) -> Bool {
  stop.is_in_circle == (any circle: List<BodyId> {
    runaround.is_runaround(entries, circle) and circle.has(stop.id)
  })
    and has_due_wait(entries, stop)
    and every at, entry in entries {
      if verdict.counts(entries, at) and entry.exchange.body == stop.id {
        stop.reply?.date == entry.exchange.date
      }
    }
}

spec fn has_due_wait(entries: [Entry], stop: Stop) -> Bool {
  match stop.awaited_since {
    some(since) => any wait: Wait {
      runaround.is_wait_for(entries, stop.id, wait) and wait.since == since
    }
    none => every at in 0..entries.size { not runaround.owes_answer(entries, stop.id, at) }
  }
}

pub fn stops(db: State, entries: [Entry]) -> List<Stop> {
  claim every stop in result { is_true_to_record(entries, stop) }

  (latest, awaited) = (verdict.latest_replies(entries), runaround.awaited(entries))
  pointing = runaround.referrals(entries)
  circles = runaround.circles_among(entries)
  asked = entries.filter(entry => entry.strike is none).map(entry => entry.exchange.body)
  order = in_chains(asked, pointing)
  order.map(id => Stop {
    id,
    name: db.body(id).name,
    reply: latest.get(id).map(at => latest_reply(db, entries[at])),
    awaited_since: awaited.get(id)?.since,
    points_to: if pointing.get(id) is some(to) { order.find(to) } else { none },
    is_in_circle: circles.any(circle => circle.has(id)),
  })
}

fn latest_reply(db: State, entry: Entry) -> LatestReply {
  LatestReply { said: history.said(db, entry.exchange.event), date: entry.exchange.date }
}

// Lists each body once, followed where possible by the one that it points to. Chains start from
// the bodies that nobody points to, so an arrow only runs backwards to close a circle or to join
// another chain.
fn in_chains(asked: [BodyId], pointing: Referrals) -> List<BodyId> {
  targets = Set.of(pointing.values())
  var order = List<BodyId>()
  for start in asked.sorted_by(body => targets.has(body)) {
    var body = start
    while not order.has(body) {
      order.push(body)
      body = pointing.get(body) else break
    }
  }

  order
}
