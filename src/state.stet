// What the server saves, and the rules that it follows. Rows are held in memory, and each change is
// synced to a log on disk before the reply is sent.
import server/members
import server/private_rows { Private }
import server/saved_state
import server/store
import ../share/contacts { Contact, may_enter_phone }
import ./calendar
import ./records {
  Body, BodyDetails, BodyId, BodyIndexes, BulkLetter, BulkLetterIndexes, LetterId, Entry,
  EntryIndexes, EntryKey, Name, Note, Parish, Thing, ThingDetails, ThingId, ThingIndexes,
}
import ./roles { Role }
import ./rules { Author }

part proofs/state

pub type State {
  pub parish: Parish = Parish {},

  // By user id. Show these to others, and not email addresses.
  pub names: store.Table<Text, Name> = store.Table(),

  // By user id, the clerk who was last to send their invitation. The earliest accounts have none.
  pub inviters: store.Table<Text, Text> = store.Table(),

  pub things: store.Table<ThingId, Thing, store.InMemory, ThingIndexes> = store.Table(),
  pub bodies: store.Table<BodyId, Body, store.InMemory, BodyIndexes> = store.Table(),
  pub bodies_added: Int = 0,  // so that a removed body's id isn't used again
  pub entries: store.Table<EntryKey, Entry, store.InMemory, EntryIndexes> = store.Table(),
  pub bulk_letters: store.Table<LetterId, BulkLetter, store.InMemory, BulkLetterIndexes> =
    store.Table(),

  // By thing and id. A note's owner is its author.
  pub notes: store.Table<(ThingId, Text), Private<Note>> = store.Table(),
}

pub State is store.Tables

pub spec fn State.is_listed(self, thing: ThingId) -> Bool {
  @things.row(thing)?.is_withdrawn == false
}

// The things that are in the directory, by number.
pub fn State.listed_things(self) -> List<(ThingId, ThingDetails)> {
  claim every (id, details) in result { @is_listed(id) and @things.row(id)?.details == details }
  claim every id: ThingId {
    if @is_listed(id) {
      any listed in result { listed.0 == id }
    }
  }

  all = @things.all().to_list()
  all.filter(((_, thing)) => not thing.is_withdrawn).map(((id, thing)) => (id, thing.details))
}

// Each thing's entries are numbered from 0, with none skipped. `invariants` keeps this true.
pub spec fn State.has_no_gaps(self) -> Bool {
  every key: EntryKey {
    if @entries.row(key) is not none { 0 <= key.1 < @entries.count_in(:under(key.0)) }
  }
}

fn State.finds_no_gap(self) -> Bool {
  claim if result { @has_no_gaps() }

  for (thing, position) in @entries.all().keys() {
    if not 0 <= position < @entries.count_under(thing) { return false }
  }

  true
}

pub proof fn starts_with_no_gaps() { claim State {}.has_no_gaps() }

// A thing's entries, in the order that they were recorded.
pub fn State.entries_of(self, thing: ThingId) -> List<Entry> {
  // An entry's place in this list is the position in its key, and none is left out.
  claim if @has_no_gaps() {
    every at: Int { @entries.row((thing, at)) == result.get(at) }
  }

  rows = @entries.all().under(thing).to_list()
  spec positions = rows.map(row => row.0.1)
  prove every i, row in rows {
    row.0 == (thing, positions[i]) and @entries.row(row.0) == row.1
  }

  prove rows.size == @entries.count_in(:under(thing))
  prove if @has_no_gaps() {
    every i, position in positions { position == i }
  } by {
    prove every position in positions { 0 <= position < positions.size }
    prove every i in 1..positions.size { positions[i - 1] < positions[i] }
    rises_by_ones(positions)
  }

  rows.map(((_, entry)) => entry)
}

// For a body that an entry names, which `invariants` keeps listed.
pub fn State.body(self, id: BodyId) -> BodyDetails {
  @bodies.get(id)?.details else panic("an entry names a body that isn't listed")
}

// For an entry that a letter has, which `rules` keeps on record.
pub fn State.entry(self, key: EntryKey) -> Entry {
  @entries.get(key) else panic("a letter has an entry that isn't saved")
}

// Whether someone else has recorded a reply or an enquiry about the thing, even one that's struck.
pub fn State.has_anothers_entry(self, thing: ThingId, user_id: Str) -> Bool {
  claim result == any key: EntryKey {
    key.0 == thing and @entries.row(key) is some(entry) and entry.author_id != user_id
  }

  for row in @entries.all().under(thing) {
    if row.read(entry => entry.author_id != user_id) { return true }
  }

  false
}

// The same for a body, which may be named only as the one to ask.
pub fn State.is_in_anothers_entry(self, body: BodyId, user_id: Str) -> Bool {
  claim result == any key: EntryKey {
    @entries.row(key) is some(entry)
      and entry.exchange.bodies().has(body)
      and entry.author_id != user_id
  }

  for row in @entries.all_with_key(it => it.body, body) {
    if row.read(entry => entry.author_id != user_id) { return true }
  }

  false
}

pub fn State.is_anothers_name(self, name: Str, user_id: Str) -> Bool {
  wanted = records.name_key(name)
  @names.all().to_list().any(((id, theirs)) => id != user_id and records.name_key(theirs) == wanted)
}

pub const database = saved_state.Database<State>.new()

// Users sign in with an email address that they've shown is theirs. Their session is in a cookie.
pub const store_options: saved_state.Options = saved_state.Options {
  members: members.Options {
    token_transport: :cookie,
    names: :confirmed_emails,
    // So that a clerk who leaves can be removed by another.
    top_role: Role.clerk.rank(),
  },
}

pub State is saved_state.Stored {
  keeps_members = true
  keeps_jobs = true
  staff_role = Role.clerk.rank()  // The lowest rank for an export that takes `Staff`.

  // This runs after every change. If a rule is broken, nothing is saved, and each `proved require`
  // shows that no mutation ever breaks one. rules.stet has the tests for each kind of row.
  fn rules(before: State, after: State, edit tx: saved_state.Tx) {
    // A new table won't compile until it's listed, as a reminder to give it a rule.
    State {
      parish: _,
      names: _,
      inviters: _,
      things: _,
      bodies: _,
      bodies_added: _,
      entries: _,
      bulk_letters: _,
      notes,
    } = after

    author = Author { id: tx.user_id, is_clerk: tx.role >= Role.clerk.rank() }
    parish_rules(before, after, author, edit tx)
    directory_rules(before, after, author, edit tx)
    entry_rules(before, after, author, edit tx)
    contact_rules(before, after, edit tx)

    // The groups' rules are only proved of the mutations while this has a `proved require` too.
    own_notes = notes.all_changes(before.notes, (_, was, now) => author.may_save_note(was, now))
    kept_own_notes = tx.keeps_rule(
      "notes are in their author's name, and only the clerk strikes someone else's",
      own_notes,
    )
    proved require kept_own_notes
  }

  // A new release also tests these on the rows that it starts with.
  fn invariants(before: State, after: State, edit checks: saved_state.Checks) {
    State { things, bodies, entries, .. } = after

    all_listed = entries.all_changes(
      before.entries,
      ((thing, _), was, _) => was is not none or things.has(thing),
    )
      and entries.all_new_values(
        before.entries,
        entry => entry.exchange,
        exchange => exchange.bodies().all(body => bodies.has(body)),
      )
    kept_all_listed =
      checks.keeps_rule("an entry is about a listed thing and listed bodies", all_listed)
    proved require kept_all_listed

    none_missed = bodies.all_changes(before.bodies, (id, _, _) => {
      bodies.has(id) or entries.count_by(it => it.body, id) == 0
    })

    kept_none_missed = checks.keeps_rule("a body that an entry names isn't removed", none_missed)
    proved require kept_none_missed

    no_gaps = entries.all_changes(before.entries, ((thing, position), was, now) => {
      now is not none and (was is not none or 0 <= position < entries.count_under(thing))
    })

    kept_no_gaps = checks.keeps_rule("a thing's entries are numbered from 0, with no gaps", no_gaps)
    proved require kept_no_gaps

    // The same rule for a start, whose `before` is empty, in a form that the next proof can follow.
    checks.guard_rule(
      "the saved entries have no gaps",
      before.entries.size() > 0 or after.finds_no_gap(),
    )
    proved require if before.has_no_gaps() and checks.have_passed() { after.has_no_gaps() }
  }
}

// ## The groups of `State.rules`

// The parish's details, and its people's names and invitations.
fn parish_rules(before: State, after: State, author: Author, edit tx: saved_state.Tx) {
  kept_parish = tx.keeps_rule(
    "only the clerk can change the parish's details",
    author.is_clerk or after.parish == before.parish,
  )
  proved require kept_parish

  own_name = after.names.all_changes(before.names, (id, _, _) => author.may_change(id))
  kept_own_name = tx.keeps_rule("only the clerk can set someone else's name", own_name)
  proved require kept_own_name

  // A new account may be a namesake, as when someone comes back with another address.
  no_disguise = after.names.all_changes(before.names, (id, was, now) => {
    author.is_clerk or was is none or now is not some(name) or not before.is_anothers_name(name, id)
  })

  kept_no_disguise = tx.keeps_rule("a councillor can't take someone else's name", no_disguise)
  proved require kept_no_disguise

  // This tests every row, since it's a change to the sender's account that would break it.
  vouched_for = after.inviters.all().to_list().all(((id, sender_id)) => {
    tx.members.get(id)?.invited != true
      or (tx.members.get(sender_id) is some(sender)
        and sender.role >= Role.clerk.rank()
        and not sender.disabled)
  })

  tx.guard_rule("an open invitation's sender is a working clerk", vouched_for)
}

// Who may change a thing or a body.
fn directory_rules(before: State, after: State, author: Author, edit tx: saved_state.Tx) {
  own_things =
    after.things.all_changes(before.things, (_, was, now) => author.may_save_thing(was, now))
  kept_own_things = tx.keeps_rule(
    "only the clerk can withdraw a thing or change someone else's, and nobody can remove one",
    own_things,
  )
  proved require kept_own_things

  own_bodies =
    after.bodies.all_changes(before.bodies, (_, was, now) => author.may_save_body(was, now))
  kept_own_bodies = tx.keeps_rule("only the clerk can change someone else's body", own_bodies)
  proved require kept_own_bodies

  // An entry only holds ids, so whoever changes what those stand for changes what it says.
  same_things = after.things.all_changes(before.things, (id, was, now) => {
    author.is_clerk
      or was is not some(earlier)
      or (now?.details.name == earlier.details.name and now?.details.place == earlier.details.place)
      or not before.has_anothers_entry(id, author.id)
  })

  kept_same_things = tx.keeps_rule(
    "only the clerk can rename or move a thing that has someone else's entry",
    same_things,
  )
  proved require kept_same_things

  same_bodies = after.bodies.all_changes(before.bodies, (id, was, now) => {
    author.is_clerk
      or was is not some(earlier)
      or now?.details.name == earlier.details.name
      or not before.is_in_anothers_entry(id, author.id)
  })

  kept_same_bodies =
    tx.keeps_rule("only the clerk can rename a body that someone else's entry names", same_bodies)
  proved require kept_same_bodies
}

// Replies and enquiries, and the letters that they came in.
fn entry_rules(before: State, after: State, author: Author, edit tx: saved_state.Tx) {
  own_entries =
    after.entries.all_changes(before.entries, (_, was, now) => author.may_save_entry(was, now))
  kept_own_entries = tx.keeps_rule(
    "entries are in their author's name, and only the clerk strikes someone else's",
    own_entries,
  )
  proved require kept_own_entries

  only_struck =
    after.entries.all_changes(before.entries, (_, was, now) => rules.keeps_record(was, now))
  kept_only_struck =
    tx.keeps_rule("an entry is never reworded or erased, and is struck only once", only_struck)
  proved require kept_only_struck

  still_listed = after.entries.all_changes(before.entries, ((thing, _), was, _) => {
    was is not none or after.things.get(thing)?.is_withdrawn != true
  })

  kept_still_listed = tx.keeps_rule("a thing that's taken out gains no entries", still_listed)
  proved require kept_still_listed

  // So a letter never gains a thing, and all of its entries are its recorder's.
  whole_letters = after.bulk_letters.all_changes(before.bulk_letters, (_, was, now) => {
    was is none
      and now is some(letter)
      and letter.entries.all(key => after.entries.has(key) and not before.entries.has(key))
  })

  kept_whole_letters = tx.keeps_rule(
    "a letter has only entries that were recorded with it, and never changes",
    whole_letters,
  )
  proved require kept_whole_letters

  not_ahead = after.entries.all_new_values(
    before.entries,
    entry => entry.exchange.date,
    date => date <= calendar.today(tx.now),
  )
  kept_not_ahead = tx.keeps_rule("nothing is dated after today", not_ahead)
  proved require kept_not_ahead
}

// These aren't invariants, so that a release can start on contacts that were saved before them.
fn contact_rules(before: State, after: State, edit tx: saved_state.Tx) {
  short_contacts = all_new_contacts(before, after, (_, now) => now.is_short())
  kept_short_contacts =
    tx.keeps_rule("no contact is long enough to swamp the directory", short_contacts)
  proved require kept_short_contacts

  // An earlier number can stay while the rest is corrected.
  good_phones = all_new_contacts(before, after, (was, now) => {
    was?.phone == now.phone or may_enter_phone(now.phone)
  })

  kept_good_phones = tx.keeps_rule("a new phone number follows the rule", good_phones)
  proved require kept_good_phones
}

// Tests the contact of each body and acceptance that has a new one, and the clerk's if any of the
// parish's details changed. `is_allowed` is also given the contact that it replaces.
inline fn all_new_contacts(
  before: State,
  after: State,
  is_allowed: fn(Contact?, Contact) -> Bool,
) -> Bool {
  after.bodies.all_changes(before.bodies, (_, was, now) => {
    now is not some(body)
      or was?.details.contact == body.details.contact
      or is_allowed(was?.details.contact, body.details.contact)
  })
    and after.entries.all_new_values(
      before.entries,
      entry => entry.exchange.event,
      event => event is not :accepted(given) or is_allowed(none, given),
    )
    and (after.parish == before.parish
      or is_allowed(before.parish.details.contact(), after.parish.details.contact()))
}
