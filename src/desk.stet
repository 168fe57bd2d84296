// The council's side of each thing. None of this is sent to visitors.
import server/backend { User }
import ./access
import ./listings { Listing }
import ./next_steps { Precedents, Step }
import ./notes { ShownNote }
import ./runaround
import ./records { BodyId, Entry, Thing, ThingDetails, ThingId }
import ./state { State }

pub data Case { key id: ThingId, listing: Listing, steps: List<Step>, untried: List<Text> }

pub spec fn is_true_to_record(db: State, case: Case) -> Bool {
  case.listing.id == case.id
    and listings.is_true_to_record(db, case.listing)
    and next_steps.misses_nothing(db.entries_of(case.id), case.steps)
    and every step in case.steps { next_steps.is_borne_out(db.entries_of(case.id), step) }
}

spec fn needs_attention(entries: [Entry]) -> Bool {
  runaround.due_status(entries) is not :settled
    or any bodies: List<BodyId> { runaround.is_runaround(entries, bodies) }
}

// Every thing that isn't settled, or that's settled in spite of a circle.
export query cases(_user: User, db: State) -> List<Case> {
  claim succeeds and every case in result { db.is_listed(case.id) and is_true_to_record(db, case) }
  claim succeeds and every id: ThingId {
    if db.is_listed(id) and needs_attention(db.entries_of(id)) {
      any case in result { case.id == id }
    }
  }

  // The page tells the clerk that any settled thing here still has a circle.
  claim succeeds and every case in result { needs_attention(db.entries_of(case.id)) }

  known = next_steps.precedents(db)
  all = db.listed_things().map(((id, details)) => case_for(db, id, details, known))
  all.filter(case => case.listing.status is not :settled or not case.steps.is_empty())
}

pub data WithdrawnThing { key id: ThingId, name: Text }

export query withdrawn(_user: User, db: State) -> List<WithdrawnThing> {
  var found = List<WithdrawnThing>()
  for row in db.things.all() {
    thing = row.value()
    if thing.is_withdrawn {
      found.push(WithdrawnThing { id: row.key(), name: thing.details.name })
    }
  }

  found
}

// A thing that a letter might be about.
pub data Choice { key id: ThingId, listing: Listing, is_withdrawn: Bool }

// By number. Those that have been taken out come in the same list, so that a page never has a
// ticked thing twice, or not at all.
export query choices(_user: User, db: State) -> List<Choice> {
  db.things.all().to_list().map(((id, thing)) => Choice {
    id,
    listing: listings.listing(db, id, thing.details, reader: none),
    is_withdrawn: thing.is_withdrawn,
  })
}

pub data Casework {
  case: Case,
  notes: List<ShownNote>,
  may_correct: Bool,
  may_rename: Bool,  // or move
  may_withdraw: Bool,
  is_withdrawn: Bool,
}

pub fn casework(db: State, user: User, id: ThingId, thing: Thing) -> Casework {
  claim result.case.id == id
  claim if db.things.row(id)?.details == thing.details { is_true_to_record(db, result.case) }

  may_correct = access.may_change(user, thing.author_id)
  Casework {
    case: case_for(db, id, thing.details, next_steps.precedents(db)),
    notes: notes.of_thing(db, user, id),
    may_correct,
    may_rename: may_correct and access.may_rename_thing(db, user, id),
    may_withdraw: access.is_clerk(user),
    is_withdrawn: thing.is_withdrawn,
  }
}

fn case_for(db: State, id: ThingId, details: ThingDetails, known: Precedents) -> Case {
  claim result.id == id
  claim if db.things.row(id)?.details == details { is_true_to_record(db, result) }
  claim if not result.steps.is_empty() { needs_attention(db.entries_of(id)) }

  entries = db.entries_of(id)
  Case {
    id,
    listing: listings.listing(db, id, details, reader: none),
    steps: next_steps.steps(db, entries, details.kind, known),
    untried: next_steps.untried(db, entries),
  }
}
