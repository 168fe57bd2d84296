// The rows that the server saves. A form shows the message that follows each `where`.
import ../share/kinds { Kind }

pub type Name = Text
  where not it.is_blank() and it.char_count() <= 100, "Enter a name of up to 100 characters."

pub type Line = Text where it.char_count() <= 200, "Keep this to 200 characters."

// ## Things

// Things are numbered from 1, as they're added.
pub type ThingId = distinct Int

pub data ThingDetails { name: Name, kind: Kind, place: Line = "" }

pub data Thing { details: ThingDetails, author_id: Text }
