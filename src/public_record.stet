// What a visitor may know of a thing's entries. Their pages are made from this alone, so nothing in
// them, even a gap in the numbers, can tell of a struck entry or of who recorded one.
import ./records { BodyId, Entry, Exchange, ThingId }
import ./runaround { due_status }
import ./state { State }
import ./verdict { counts, is_sole_acceptance }

part proofs/public_record

// The replies and enquiries that aren't struck, in the order that they were recorded.
spec fn exchanges(entries: [Entry]) -> [Exchange] {
  entries.filter(entry => entry.strike is none).map(entry => entry.exchange)
}

// The entries hold these exchanges, and nothing else.
spec fn is_just(public: [Entry], kept: [Exchange]) -> Bool {
  public.size == kept.size and every i, entry in public {
    entry.exchange == kept[i]
      and entry.author_id == ""
      and entry.recorded_at == Moment.epoch()
      and entry.strike is none
  }
}

pub spec fn has_same_exchanges(one: State, other: State) -> Bool {
  opaque

  every thing: ThingId {
    if one.entries_of(thing) returns ones {
      if other.entries_of(thing) returns others { exchanges(ones) == exchanges(others) }
    }
  }
}

pub proof fn depends_on_exchanges_alone(one: State, other: State) {
  require has_same_exchanges(one, other)
  claim every thing: ThingId {
    if of_thing(one, thing) returns ones {
      if of_thing(other, thing) returns others { identical(ones, others) }
    }
  }
}

pub fn of_thing(db: State, thing: ThingId) -> List<Entry> {
  claim is_just(result, exchanges(db.entries_of(thing)))

  from_entries(db.entries_of(thing))
}

fn from_entries(entries: [Entry]) -> List<Entry> {
  claim is_just(result, exchanges(entries))

  // Leaving the rest out makes no difference to whose job it is, or to where the thing stands.
  claim every exchange: Exchange {
    is_sole_acceptance(result, exchange) == is_sole_acceptance(entries, exchange)
  }

  claim due_status(result) == due_status(entries)

  var public = List<Entry>()
  spec var sources: [Int] = []
  for at, entry in entries {
    invariant is_just(public, exchanges(entries[..at]))
    invariant is_copy(public, entries[..at], sources)

    if entry.strike is not none { continue }
    public.push(Entry { exchange: entry.exchange, author_id: "", recorded_at: Moment.epoch() })
    spec sources = sources + [at]
  }

  proof same_verdict(public, entries, sources)
  proof same_status(public, entries, sources)
  public
}
