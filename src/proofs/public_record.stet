// Why the public record gives the same answers as the whole one.
part of public_record

// `public` has the entries that aren't struck, in order, and `sources` says where each came from.
spec fn is_copy(public: [Entry], entries: [Entry], sources: [Int]) -> Bool {
  sources.size == public.size
    and (every i, at in sources {
      0 <= at < entries.size
        and entries[at].strike is none
        and public[i].strike is none
        and public[i].exchange == entries[at].exchange
    })
    and (every i, at in sources {
      every j in 0..i { sources[j] < at }
    })
    and every at, entry in entries { entry.strike is not none or sources.has(at) }
}

proof fn same_replies(public: [Entry], entries: [Entry], sources: [Int]) {
  require is_copy(public, entries, sources)
  claim every i, at in sources { counts(public, i) == counts(entries, at) }
}

proof fn same_waits(public: [Entry], entries: [Entry], sources: [Int]) {
  require is_copy(public, entries, sources)
  claim every i, at in sources {
    runaround.is_unanswered(public, i) == runaround.is_unanswered(entries, at)
  }
}

proof fn same_acceptances(public: [Entry], entries: [Entry], sources: [Int]) {
  require is_copy(public, entries, sources)
  claim every i, at in sources { verdict.accepts(public, i) == verdict.accepts(entries, at) }
  claim every i, at in sources {
    verdict.accepts_alone(public, i) == verdict.accepts_alone(entries, at)
  }

  same_replies(public, entries, sources)
}

proof fn same_verdict(public: [Entry], entries: [Entry], sources: [Int]) {
  require is_copy(public, entries, sources)
  claim every exchange: Exchange {
    is_sole_acceptance(public, exchange) == is_sole_acceptance(entries, exchange)
  }

  same_acceptances(public, entries, sources)
}

proof fn same_referrals(public: [Entry], entries: [Entry], sources: [Int]) {
  require is_copy(public, entries, sources)
  claim every from: BodyId {
    every to: BodyId {
      runaround.refers(public, from, to) == runaround.refers(entries, from, to)
    }
  }

  same_replies(public, entries, sources)
}

proof fn same_status(public: [Entry], entries: [Entry], sources: [Int]) {
  require is_copy(public, entries, sources)
  claim due_status(public) == due_status(entries)

  same_acceptances(public, entries, sources)
  same_referrals(public, entries, sources)
  same_waits(public, entries, sources)
  prove every bodies: List<BodyId> {
    runaround.is_runaround(public, bodies) == runaround.is_runaround(entries, bodies)
  }

  prove every body: BodyId {
    runaround.is_next_to_ask(public, body) == runaround.is_next_to_ask(entries, body)
  }
}
