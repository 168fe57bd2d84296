// How the address holds a set of things. A number for each would soon be too long for a server, so
// "7.BQ" is the first one's number, and then a bit for each number from there on, in base64.
import codec
import ../../src/records { ThingId }

// The values of a query parameter. There's none if the set is empty.
pub fn packed(things: [ThingId]) -> List<Text> {
  numbers = things.map(thing => Int(thing))
  (some(first), some(last)) = (numbers.min(), numbers.max()) else return []
  var bits = List.filled((last - first) / 8 + 1, u8(0))
  for number in numbers { bits[(number - first) / 8] |= 1 << ((number - first) % 8) }
  ["{first}.{codec.base64_url(bits)}"]
}

// A value may also be one thing's plain number. Anything else is ignored.
pub fn unpacked(values: [Text]) -> Set<ThingId> {
  var things = Set<ThingId>()
  for value in values {
    (start, rest) = value.cut('.')
    first = start.to_int() else continue
    encoded = rest else {
      things.add(ThingId(first))
      continue
    }

    bits = codec.from_base64_exact(encoded, codec.base64_url_safe) else continue
    for at in 0..bits.size * 8 {
      if (bits[at / 8] >> (at % 8)) & 1 == 1 {
        things.add(ThingId(first.checked_add(at) else break))
      }
    }
  }

  things
}
