// The one search, for the directory and for the list where things are ticked.
import text_search
import ../../share/kinds { Kind }
import ../../share/typing { straightened }
import ../../src/listings { Listing }

pub data Found { listings: List<Listing>, is_loose: Bool }

pub fn find(listed: [Listing], search: Str, kind: Kind?) -> Found {
  // So a search for one road never passes off a thing in another as a match.
  claim if not result.is_loose {
    every listing in result.listings { mentions(listing, search) }
  }

  matching = listed.filter(listing => matches(listing, search))
  Found {
    listings: matching.filter(listing => kind is none or listing.details.kind == kind),
    is_loose: false,
  }
}

spec fn mentions(listing: Listing, search: Str) -> Bool {
  (details, typed) = (listing.details, comparable(search))
  comparable(details.name).contains(typed)
    or comparable(details.place).contains(typed)
    or comparable(details.kind.label).contains(typed)
    or comparable(details.kind.plural).contains(typed)
    or comparable(listing.responsible?.name else "").contains(typed)
}

pub proof fn finds_by_own_name_and_place(listed: [Listing], listing: Listing, search: Str) {
  require listed.has(listing)
  require search == listing.details.name or search == listing.details.place
  claim find(listed, search, none).listings.has(listing) and not find(listed, search, none).is_loose
}

pub proof fn kind_only_narrows(listed: [Listing], search: Str, kind: Kind) {
  claim find(listed, search, kind).listings
    == find(listed, search, none).listings.filter(listing => listing.details.kind == kind)
}

// Case, accents, extra spaces and the kind of apostrophe make no difference to this.
fn comparable(text: Str) -> Text { text_search.fold(straightened(text)) }

// Each word may match a different part, as in "mill lane drain".
fn matches(listing: Listing, search: Str) -> Bool {
  details = listing.details
  body = listing.responsible?.name else ""
  kind = "{details.kind.label} {details.kind.plural}"
  text = straightened("{details.name} {details.place} {kind} {body}")
  typed = straightened(search)
  typed.words().list().all(word => text_search.contains(text, word))
}
