// The rows that the server saves. A form shows the message that follows each `where`.
import time
import unicode
import server/store
import ../share/contacts { Contact, EmailAddress, Phone }
import ../share/kinds { Kind }
import ../share/typing { straightened }

pub type Name = Text
  where not it.is_blank() and it.char_count() <= 100, "Enter a name of up to 100 characters."

// Names that have the same key are the same, however they were typed.
pub fn name_key(name: Str) -> Text { unicode.name_key(straightened(name)) }

pub type Line = Text where it.char_count() <= 200, "Keep this to 200 characters."

pub type Words = Text where it.char_count() <= 2_000, "Keep this to 2,000 characters."

// The phone and the email are the clerk's. Every part is blank on a new server.
pub data ParishDetails { name: Line = "", phone: Phone = "", email: EmailAddress = "" }

pub fn ParishDetails.contact(self) -> Contact { Contact { phone: @phone, email: @email } }

pub data Parish { details: ParishDetails = ParishDetails {} }

// ## Things

// Things are numbered from 1, as they're added.
pub type ThingId = distinct Int

pub data ThingDetails { name: Name, kind: Kind, place: Line = "" }

// Two things with the same identity are one.
pub fn ThingDetails.identity(self) -> (Text, Text) { (name_key(@name), name_key(@place)) }

// A thing that the clerk has withdrawn is out of the directory, but keeps its record.
pub data Thing { details: ThingDetails, author_id: Text, is_withdrawn: Bool = false }

pub data ThingIndexes { identity: store.Index<(Text, Text)> }

pub ThingIndexes is store.Indexes<ThingId, Thing> {
  fn add_keys(edit self, _id: ThingId, thing: Thing) {
    @identity.add_unique(thing.details.identity())
  }
}

// ## Bodies

pub type BodyId = distinct Int

pub data BodyDetails { name: Name, contact: Contact = Contact {} }

pub data Body { details: BodyDetails, author_id: Text }

pub data BodyIndexes { name: store.Index<Text> }

pub BodyIndexes is store.Indexes<BodyId, Body> {
  fn add_keys(edit self, _id: BodyId, body: Body) { @name.add_unique(name_key(body.details.name)) }
}

// ## Entries

// The parish has `asked` a body, or the body has replied in one of three ways. An acceptance may
// give a closer contact than the address book has.
pub type Event = asked | accepted(Contact) | declined | referred(BodyId)

// A reply or an enquiry about one thing, whether it went by post, by email or by phone.
pub data Exchange {
  body: BodyId,
  date: time.Date,
  event: Event,
  words: Words = "",
  reference: Line = "",
}

// Every body that it names.
pub fn Exchange.bodies(self) -> List<BodyId> {
  if @event is :referred(to) { [@body, to] } else { [@body] }
}

pub fn Exchange.direct_contact(self) -> Contact? {
  if @event is :accepted(given) and given != Contact {} { given } else { none }
}

pub data Strike { author_id: Text, at: Moment, reason: Line }

// An exchange, as a councillor recorded it.
pub data Entry { exchange: Exchange, author_id: Text, recorded_at: Moment, strike: Strike? = none }
  where exchange.event != :referred(exchange.body)

// The thing, and the entry's position among that thing's, from 0.
pub type EntryKey = (ThingId, Int)

pub data EntryIndexes { body: store.Index<BodyId> }

pub EntryIndexes is store.Indexes<EntryKey, Entry> {
  fn add_keys(edit self, _key: EntryKey, entry: Entry) {
    @body.add(entry.exchange.body)
    if entry.exchange.event is :referred(to) { @body.add(to) }
  }
}

// ## Letters about many things

pub type LetterId = distinct Int

// The entries that were recorded together, one for each thing. They don't know of it themselves, so
// it can't affect what counts or what a visitor is sent.
pub data BulkLetter { entries: List<EntryKey> }

pub data BulkLetterIndexes { entry: store.Index<EntryKey> }

pub BulkLetterIndexes is store.Indexes<LetterId, BulkLetter> {
  fn add_keys(edit self, _id: LetterId, letter: BulkLetter) {
    for key in letter.entries { @entry.add_unique(key) }
  }
}

// ## Working notes

pub type NoteText = Text
  where not it.is_blank() and it.char_count() <= 2_000, "Write a note of up to 2,000 characters."

pub data Note { text: NoteText, written_at: Moment }
