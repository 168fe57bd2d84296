// Recording a reply or an enquiry never makes a date earlier, for any thing or any reader. Nothing
// calls these. They're here to be proved.
part of directory

spec fn is_no_earlier(now: time.Date?, was: time.Date?) -> Bool {
  was is not some(earlier) or (now is some(day) and earlier <= day)
}

// `State.invariants` keeps every saved state free of gaps.
spec fn sets_no_date_back(before: State, after: State, was: Listing, now: Listing) -> Bool {
  if before.has_no_gaps()
      and after.has_no_gaps()
      and before.entries_of(was.id) returns _
      and after.entries_of(was.id) returns _ {
    is_no_earlier(now.updated, was.updated)
      and is_no_earlier(now.updated_for_council, was.updated_for_council)
  }
}

proof fn adding_sets_no_date_back(
  before: State,
  after: State,
  reader: User?,
  was: Listing,
  now: Listing,
) {
  require was.id == now.id
    and listings.has_due_dates(before, reader, was)
    and listings.has_due_dates(after, reader, now)
  require identical(before.notes, after.notes)
  require every key: EntryKey {
    before.entries.row(key) is none or after.entries.row(key) == before.entries.row(key)
  }

  claim sets_no_date_back(before, after, was, now)

  if before.has_no_gaps()
      and after.has_no_gaps()
      and before.entries_of(was.id) returns _
      and after.entries_of(was.id) returns _ {
    prove every at, entry in before.entries_of(was.id) { after.entries_of(was.id).get(at) == entry }
  }
}

pub fn entry_sets_no_date_back(
  user: User,
  edit db: State,
  edit tx: Tx,
  about: ThingId,
  exchange: Exchange,
  reader: User?,
  id: ThingId,
) -> ProofOnly<Bool> {
  claim if succeeds { result }

  spec before = db
  was = thing(reader, db, id).listing
  _ = entries.record(user, edit db, edit tx, about, exchange)
  now = thing(reader, db, id).listing
  proof adding_sets_no_date_back(before, db, reader, was, now)
  proof_only(sets_no_date_back(before, db, was, now))
}

pub fn letter_sets_no_date_back(
  user: User,
  edit db: State,
  edit tx: Tx,
  items: List<Item>,
  shared: Shared,
  reader: User?,
  id: ThingId,
) -> ProofOnly<Bool> {
  claim if succeeds { result }

  spec before = db
  was = thing(reader, db, id).listing
  _ = bulk_letters.record(user, edit db, edit tx, items, shared)
  now = thing(reader, db, id).listing
  proof adding_sets_no_date_back(before, db, reader, was, now)
  proof_only(sets_no_date_back(before, db, was, now))
}
