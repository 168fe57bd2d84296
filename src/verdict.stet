// Which of a thing's replies count, and whose job that makes it. `entries` are always one thing's,
// in the order that they were recorded, and an entry is known by its position among them.
import ./records { BodyId, Entry, Exchange }

// The brief's rule: a reply counts unless it's struck, or its body has given a later one that
// isn't. Of two with the same date, the later is the one that was recorded last.
pub spec fn counts(entries: [Entry], at: Int) -> Bool {
  0 <= at < entries.size
    and entries[at].strike is none
    and entries[at].exchange.event is not :asked
    and every i, other in entries {
      if other.exchange.body == entries[at].exchange.body
          and other.strike is none
          and other.exchange.event is not :asked {
        other.exchange.date < entries[at].exchange.date
          or (other.exchange.date == entries[at].exchange.date and i <= at)
      }
    }
}

pub spec fn accepts(entries: [Entry], at: Int) -> Bool {
  counts(entries, at) and entries[at].exchange.event is :accepted(_)
}

pub spec fn accepts_alone(entries: [Entry], at: Int) -> Bool {
  accepts(entries, at)
    and every other in 0..entries.size { other == at or not accepts(entries, other) }
}

pub spec fn is_sole_acceptance(entries: [Entry], exchange: Exchange) -> Bool {
  any at, entry in entries { accepts_alone(entries, at) and entry.exchange == exchange }
}

// The reply that counts, for each body that has one.
pub fn latest_replies(entries: [Entry]) -> Map<BodyId, Size> {
  claim every body, at in result { counts(entries, at) and entries[at].exchange.body == body }
  claim every at, entry in entries {
    if counts(entries, at) { result.get(entry.exchange.body) == at }
  }

  // No body's replies are all passed over.
  claim every entry in entries {
    entry.strike is not none or entry.exchange.event is :asked or result.has(entry.exchange.body)
  }

  var latest = Map<BodyId, Size>()
  for at, entry in entries {
    exchange = entry.exchange
    if entry.strike is not none or exchange.event is :asked { continue }
    if latest.get(exchange.body) is some(best) and exchange.date < entries[best].exchange.date {
      continue
    }

    latest[exchange.body] = at
  }

  latest
}

// The replies that count and say "it's ours".
pub fn acceptances(entries: [Entry]) -> List<Size> {
  claim every at: Size { result.has(at) == accepts(entries, at) }
  claim result.all_distinct(at => at)

  latest_replies(entries).values().filter(at => entries[at].exchange.event is :accepted(_))
}

// The acceptance whose contact residents are given.
pub fn sole_acceptance(entries: [Entry]) -> Size? {
  claim if result is some(at) { accepts(entries, at) }
  claim every at in 0..entries.size { (result == at) == accepts_alone(entries, at) }

  // Nobody is sent to a body that has since said that the job isn't theirs.
  claim if result is some(at) {
    every later in entries {
      if later.exchange.body == entries[at].exchange.body
          and later.exchange.date > entries[at].exchange.date {
        later.strike is not none or later.exchange.event is :asked
      }
    }
  }

  [only] = acceptances(entries) else return none
  only
}
