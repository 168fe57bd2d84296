// The one search, for the directory and for the list where things are ticked.
import text_search
import ../../share/kinds { Kind }
import ../../share/typing { straightened }
import ../../src/listings { Listing }

pub data Found { listings: List<Listing>, is_loose: Bool }

pub fn find(listed: [Listing], search: Str, kind: Kind?) -> Found {
  matching = listed.filter(listing => matches(listing, search))
  Found {
    listings: matching.filter(listing => kind is none or listing.details.kind == kind),
    is_loose: false,
  }
}

// Each word may match a different part, as in "mill lane drain".
fn matches(listing: Listing, search: Str) -> Bool {
  details = listing.details
  body = listing.responsible?.name else ""
  kind = "{details.kind.label} {details.kind.plural}"
  text = straightened("{details.name} {details.place} {kind} {body}")
  typed = straightened(search)
  typed.words().list().all(word => text_search.contains(text, word))
}
