// The one search, for the directory and for the list where things are ticked.
import text_search
import unicode
import ../../share/kinds { Kind }
import ../../share/typing { straightened }
import ../../src/listings { Listing }

// `is_loose` says that there are listings, and that none of them has the whole search.
pub data Found { listings: List<Listing>, is_loose: Bool }

// `listed` has to be every listed thing, of any kind, since one that has the whole search shuts out
// all that only have its words.
pub fn find(listed: [Listing], search: Str, kind: Kind?) -> Found {
  // So a search for one road never passes off a thing in another as a match.
  claim if not result.is_loose {
    every listing in result.listings { mentions(listing, search) }
  }

  typed = comparable(search)
  fits = listed.map(listing => (listing, fit(listing, typed)))
  needed: Fit = if fits.any(it => it.1 is :whole) { :whole } else { :each_word }
  matching = fits.filter(it => it.1 == needed).map(it => it.0)
  listings = matching.filter(listing => kind is none or listing.details.kind == kind)
  Found { is_loose: needed is :each_word and not listings.is_empty(), listings }
}

spec fn mentions(listing: Listing, search: Str) -> Bool {
  (details, typed) = (listing.details, comparable(search))
  comparable(details.name).contains(typed)
    or comparable(details.place).contains(typed)
    or comparable(details.kind.label).contains(typed)
    or comparable(details.kind.plural).contains(typed)
    or comparable(listing.responsible?.name else "").contains(typed)
}

pub proof fn finds_by_own_name_and_place(listed: [Listing], listing: Listing, search: Str) {
  require listed.has(listing)
  require search == listing.details.name or search == listing.details.place
  claim find(listed, search, none).listings.has(listing) and not find(listed, search, none).is_loose
}

pub proof fn kind_only_narrows(listed: [Listing], search: Str, kind: Kind) {
  claim find(listed, search, kind).listings
    == find(listed, search, none).listings.filter(listing => listing.details.kind == kind)
}

// Case, accents, extra spaces and the kind of apostrophe make no difference to this.
fn comparable(text: Str) -> Text { text_search.fold(straightened(text)) }

type Fit = whole | each_word | neither

fn fit(listing: Listing, typed: Str) -> Fit {
  details = listing.details
  body = listing.responsible?.name else ""
  texts: [Str] = [details.name, details.place, details.kind.label, details.kind.plural, body]
  parts = texts.map(comparable)
  if parts.any(part => has_at_word_start(part, typed)) { return :whole }

  // Each word may be in a different part, as in "mill lane drain".
  has_each = typed.words().list().all(word => parts.any(part => part.contains(word)))
  if has_each { :each_word } else { :neither }
}

// An apostrophe inside a word doesn't start another, so "neill" isn't a word of "o'neill".
fn has_at_word_start(text: Str, typed: Str) -> Bool {
  claim if result { text.contains(typed) }
  claim if text.starts_with(typed) { result }

  prove if text.starts_with(typed) { appears_at(text, typed, 0) }
  if not text.contains(typed) { return false }
  if text.starts_with(typed) { return true }
  var is_in_word = false
  for (at, char) in unicode.char_indices(text) {
    if not is_in_word and text.bytes[at..].starts_with(typed) { return true }
    is_in_word = unicode.is_word_char(char) or (is_in_word and char == '\'')
  }

  false
}
