// How a letter or a message names a thing.

// As in "Lamp 4 (Mill Lane)".
pub fn described(name: Str, place: Str) -> Text {
  if place.is_blank() { name.trim() } else { "{name.trim()} ({place.trim()})" }
}

// For a list, in which several things may have one name.
pub fn numbered(number: Int, name: Str, place: Str) -> Text {
  "No. {number}, {described(name, place)}"
}

expect numbered(7, "Lamp ", " Mill Lane") == "No. 7, Lamp (Mill Lane)"
expect numbered(7, "Lamp", " ") == "No. 7, Lamp"
