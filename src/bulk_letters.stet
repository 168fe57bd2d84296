// Recording one letter about many things, and striking it. Each thing gains an ordinary entry, by
// way of entries.stet, and the letter only says which entries those are.
import calls
import time
import server/backend { Tx, User }
import ../share/contacts { Contact, may_enter_phone }
import ../share/letter_size { most_things }
import ../share/naming { numbered }
import ./access
import ./calendar
import ./entries { Recorded }
import ./records { BodyId, BulkLetter, Entry, EntryKey, Exchange, LetterId, Line, ThingId, Words }
import ./roles { Role }
import ./state { State }
import ./verdict

// An Event without its contact, which a letter gives once.
pub type Answer = asked | accepted | declined | referred(BodyId)

// What a letter says of all its things, unless one has an answer of its own.
pub data Shared {
  body: BodyId,
  date: time.Date,
  answer: Answer,
  contact: Contact = Contact {},
  words: Words = "",
  reference: Line = "",
}

pub data Item { thing: ThingId, answer: Answer? = none }

fn Shared.about(self, item: Item) -> Exchange {
  Exchange {
    body: @body,
    date: @date,
    event: match item.answer else @answer {
      :asked => :asked
      :accepted => :accepted(@contact)
      :declined => :declined
      :referred(to) => :referred(to)
    },
    words: @words,
    reference: @reference,
  }
}

// A thing that the recorder should look at. `is_newly_contested` is if this made it claimed twice.
pub data Remark { key thing: ThingId, name: Text, recorded: Recorded, is_newly_contested: Bool }

// The remarks are in order of number.
pub data Report { key letter: LetterId, body: Text, count: Int, remarks: List<Remark> }

// The entry that a thing is due: what the letter says of them all, and the thing's own answer if it
// has one.
spec fn is_due(entry: Entry, item: Item, shared: Shared) -> Bool {
  exchange = entry.exchange
  exchange.body == shared.body
    and exchange.date == shared.date
    and exchange.words == shared.words
    and exchange.reference == shared.reference
    and entry.strike is none
    and match item.answer else shared.answer {
      :asked => exchange.event is :asked
      :accepted => exchange.event is :accepted(given) and given == shared.contact
      :declined => exchange.event is :declined
      :referred(to) => exchange.event is :referred(named) and named == to
    }
}

// Where a thing's next entry goes.
spec fn next_key(db: State, thing: ThingId) -> EntryKey {
  (thing, db.entries.count_in(:under(thing)))
}

// Each of the things has gained its entry in the author's name, and no other entry has changed.
spec fn has_gained(
  before: State,
  after: State,
  author_id: Str,
  items: [Item],
  shared: Shared,
) -> Bool {
  (every item in items {
    key = next_key(before, item.thing)
    before.entries.row(key) is none
      and after.entries.row(key) is some(entry)
      and is_due(entry, item, shared)
      and entry.author_id == author_id
      and key.1 < next_key(after, item.thing).1
  })
    and (every key: EntryKey {
      after.entries.row(key) == before.entries.row(key)
        or any item in items { key == next_key(before, item.thing) }
    })
    and every thing: ThingId { next_key(before, thing).1 <= next_key(after, thing).1 }
}

// What's needed of a letter, and no more, for it to be recorded.
spec fn is_recordable(db: State, now: Moment, items: [Item], shared: Shared) -> Bool {
  1 <= items.size <= 500
    and items.all_distinct(item => item.thing)
    and may_enter_phone(shared.contact.phone)
    and every item in items {
      db.is_listed(item.thing)
        and entries.is_recordable(db, shared.about(item), now)
        and ((item.answer else shared.answer) is :asked) == (shared.answer is :asked)
    }
}

export mutation record(
  user: User,
  edit db: State,
  edit tx: Tx,
  items: List<Item>,
  shared: Shared,
) -> Report {
  claim succeeds == is_recordable(old db, (old tx).now, items, shared)
  claim if fails { identical(db, old db) }
  claim if succeeds { has_gained(old db, db, user.id, items, shared) }
  claim identical(db.things, (old db).things) and identical(db.bodies, (old db).bodies)
  claim if succeeds {
    result.count == items.size
      and (old db).bulk_letters.row(result.letter) is none
      and db.bulk_letters.differs_only_at((old db).bulk_letters, result.letter)
      and db.bulk_letters.row(result.letter) is some(saved)
      and saved.entries == items.map(item => next_key(old db, item.thing))
  }

  check(db, user, tx.now, items, shared)
  remarks = items.filter_map(item => remark_on(db, user, tx.now, item.thing, shared.about(item)))
  keys = items.map(item => (item.thing, db.entries.count_under(item.thing)))
  spec before = db
  for done, item in items {
    invariant has_gained(before, db, user.id, items[..done], shared)
    invariant every i in done..items.size {
      next_key(db, items[i].thing) == next_key(before, items[i].thing)
    }

    entries.add(edit db, user, tx.now, item.thing, shared.about(item))
  }

  letter = LetterId(db.bulk_letters.size() + 1)  // None is ever removed, so this one is free.
  db.bulk_letters.insert(letter, BulkLetter { entries: keys })
  Report {
    letter,
    body: db.body(shared.body).name,
    count: items.size,
    remarks: remarks.sorted_by(remark => remark.thing),
  }
}

// Records that one letter about all of these went to the body today.
export mutation record_asking(
  user: User,
  edit db: State,
  edit tx: Tx,
  things: List<ThingId>,
  body: BodyId,
) -> Report {
  spec asking = Exchange { body, date: calendar.today((old tx).now), event: :asked }
  claim every key: EntryKey {
    db.entries.row(key) == (old db).entries.row(key)
      or (things.has(key.0) and db.entries.row(key)?.exchange == asking)
  }

  claim if succeeds {
    db.bulk_letters.row(result.letter) is some(saved) and saved.entries.map(key => key.0) == things
  }

  record(user, edit db, edit tx, things.map(thing => Item { thing }), enquiry(body, tx.now))
}

// Fails as `record_asking` would.
pub fn check_may_ask(db: State, user: User, now: Moment, things: [ThingId], body: BodyId) {
  check(db, user, now, things.map(thing => Item { thing }), enquiry(body, now))
}

fn enquiry(body: BodyId, now: Moment) -> Shared {
  Shared { body, date: calendar.today(now), answer: :asked }
}

fn check(db: State, user: User, now: Moment, items: [Item], shared: Shared) {
  claim succeeds == is_recordable(db, now, items, shared)

  check_choice(items.map(item => item.thing))
  if items.any(item => ((item.answer else shared.answer) is :asked) != (shared.answer is :asked)) {
    fail calls.invalid("A letter is a reply or an enquiry, and can't be both.")
  }

  // A wrong date, body or phone number isn't the fault of any one thing. The contact's length is
  // checked below, for each thing that's accepted.
  entries.check(db, Exchange { body: shared.body, date: shared.date, event: :asked }, now)
  shared.contact.check_phone("contact.phone")

  var faults = Map<Text, List<Text>>()
  for done, item in items {
    invariant faults.is_empty() == every i in 0..done {
      db.is_listed(items[i].thing) and entries.is_recordable(db, shared.about(items[i]), now)
    }

    reason = refusal(db, user, now, item.thing, shared.about(item)) else continue
    faults.get_or_insert(reason, []).push(name_of(db, item.thing))
  }

  if not faults.is_empty() {
    sentences = faults.map((reason, names) => "{names.join("; ")}: {reason}")
    fail calls.invalid("Nothing was saved. {sentences.join(" ")}")
  }
}

fn check_choice(things: [ThingId]) {
  if not 1 <= things.size <= most_things {
    fail calls.invalid("A letter covers 1 to {most_things} things, and {things.size} are ticked.")
  }

  if not are_distinct(things) { fail calls.invalid("A letter covers each thing once.") }
}

fn are_distinct(things: [ThingId]) -> Bool {
  claim result == things.all_distinct(thing => thing)

  var seen = Set<ThingId>()
  for done, thing in things {
    invariant every other: ThingId { seen.has(other) == things[..done].has(other) }

    if seen.has(thing) { return false }
    seen.add(thing)
  }

  true
}

// Why the entry would be refused on its own.
fn refusal(db: State, user: User, now: Moment, thing: ThingId, exchange: Exchange) -> Text? {
  claim (result is none) == (db.is_listed(thing) and entries.is_recordable(db, exchange, now))

  _ = access.thing_to_record_on(db, user, thing) catch refused { return refused.message }
  entries.check(db, exchange, now) catch refused { return refused.message }
  none
}

fn name_of(db: State, thing: ThingId) -> Text {
  details = db.things.get(thing)?.details else return "No. {Int(thing)}"
  numbered(Int(thing), details.name, details.place)
}

// What there will be to say about a thing, once the exchange is recorded. It's tried on a copy of
// the thing's entries, since a remark compares how things stand before and after.
fn remark_on(db: State, user: User, now: Moment, thing: ThingId, exchange: Exchange) -> Remark? {
  var record = db.entries_of(thing)
  (recorded, was_contested) = (entries.effect_of(exchange, record), is_contested(record))
  record.push(Entry { exchange, author_id: user.id, recorded_at: now })
  is_newly_contested = is_contested(record) and not was_contested
  if recorded is :current and not is_newly_contested { return none }
  Remark { thing, name: name_of(db, thing), recorded, is_newly_contested }
}

fn is_contested(record: [Entry]) -> Bool { verdict.acceptances(record).size > 1 }

// Returns how many entries went. A letter never gains one, so that's never more than was shown.
export mutation strike(user: User, edit db: State, edit tx: Tx, id: LetterId, reason: Line) -> Int {
  spec keys = (old db).bulk_letters.row(id)?.entries else []
  claim succeeds
    == ((any key in keys { (old db).entries.row(key)?.strike is none }) and every key in keys {
      (old db).entries.row(key)?.author_id == user.id or user.role >= Role.clerk.rank()
    })

  claim if succeeds {
    every key in keys {
      db.entries.row(key)?.strike is some(made)
        and ((old db).entries.row(key)?.strike is not none or made.reason == reason)
    }
  }

  // It touches no other entry, and one that's already struck keeps its own strike and reason.
  claim every key: EntryKey {
    db.entries.row(key) == (old db).entries.row(key)
      or (keys.has(key) and (old db).entries.row(key)?.strike is none)
  }

  var struck = 0
  for key in access.letter_to_strike(db, user, id).entries {
    invariant every other: EntryKey {
      db.entries.row(other) == (old db).entries.row(other)
        or db.entries.row(other)?.strike?.reason == reason
    }

    if db.entry(key).strike is not none { continue }
    entries.strike(user, edit db, edit tx, key.0, key.1, reason)
    struck += 1
  }

  struck
}
