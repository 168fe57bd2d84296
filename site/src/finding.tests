// The search against a model, which works on lists of plain words and never on the text as typed.
import ../../src/listings { Responsible }

// These begin, end or hide inside one another, and in the kinds' names.
table Word  | plain: Str  | written: Str | mistyped: Str {
  high      | "high"      | "High"       | "HIGH"
  highfield | "highfield" | "Highfield"  | "highfíeld"
  field     | "field"     | "Field"      | "fie\u{ad}ld"
  street    | "street"    | "Street"     | "STREET"
  st        | "st"        | "St"         | "sT"
  tree      | "tree"      | "Tree"       | "tre\u{301}e"
  lamps     | "lamps"     | "Lamps"      | "LAMPS"
  oneill    | "o'neill"   | "O’Néill"    | "o`neill"
  neill     | "neill"     | "Néill"      | "NEILL"
}

type Phrase = List<Word> where it.size <= 3
type Sort = lamp | hedge

data Sample { name: Phrase, place: Phrase, sort: Sort, body: Phrase? } where not name.is_empty()

type Samples = List<Sample> where it.size <= 5

fn Sort.kind(self) -> Kind {
  if self is :lamp { :lamp } else { :hedge }
}

fn plain(phrase: [Word]) -> List<Str> { phrase.map(word => word.plain) }

fn written(phrase: [Word]) -> Text { phrase.map(word => word.written).join(" ") }

// A page's tests can't build the server's records, so this fills in generated ones.
fn Sample.listing(self, take listing: Listing, acceptance: Responsible) -> Listing {
  listing.details.name = written(@name)
  listing.details.place = written(@place)
  listing.details.kind = @sort.kind()
  listing.responsible = @body.map(body => Responsible { ..acceptance, name: written(body) })
  listing
}

fn Sample.word_lists(self) -> List<List<Str>> {
  kind_names: List<List<Str>> = match @sort {
    :lamp => [["street", "lamp"], ["lamps"]]
    :hedge => [["hedge,", "tree", "or", "verge"], ["hedges", "and", "trees"]]
  }

  kind_names + [plain(@name), plain(@place), plain(@body else [])]
}

fn Sample.has_in_a_row(self, search: [Str]) -> Bool {
  last = search.last() else return true
  for words in @word_lists() {
    for end in search.size - 1..words.size {
      if words[end + 1 - search.size..end] == search[..search.size - 1]
          and words[end].starts_with(last) {
        return true
      }
    }
  }

  false
}

fn Sample.has_scattered(self, search: [Str]) -> Bool {
  search.all(sought => @word_lists().any(words => words.any(word => word.contains(sought))))
}

test "a search finds just what the rule says, however it's typed" (
  samples: Samples,
  sort: Sort?,
  blank: Listing,
  acceptance: Responsible,
) {
  listed = samples.map(sample => sample.listing(blank, acceptance))
  var searches: List<List<Word>> = [[]]
  for first in Word.all {
    searches.push([first])
    for second in Word.all { searches.push([first, second]) }
  }

  for sample in samples {
    searches.extend([sample.name, sample.place, sample.name + sample.place])
  }

  for search in searches {
    words = plain(search)
    is_whole = samples.any(sample => sample.has_in_a_row(words))
    due = samples
      .filter(sample => if is_whole {
        sample.has_in_a_row(words)
      } else {
        sample.has_scattered(words)
      })
      .filter(sample => sort is none or sample.sort == sort)
      .map(sample => sample.listing(blank, acceptance))

    typed = " {search.map(word => word.mistyped).join(" \u{a0}")} "
    found = find(listed, typed, sort.map(it => it.kind()))
    expect found.listings == due
    expect found.is_loose == (not is_whole and not due.is_empty())
  }
}

test has_at_word_start {
  "high street", "street"        => true
  "high street", "gh street"     => false
  "high street", "hi street"     => false
  "high street", "high street 4" => false
  "street tree", "tree"          => true
  "stoke-on-trent", "trent"      => true
  "lamp (north end)", "north"    => true
  "lamp (north end)", "(north"   => true
  "the 'old forge'", "old"       => true
  "st john's road", "s road"     => false
  "lamp 14", "4"                 => false
  "άγιος νικόλαος", "ος"         => false
  "#4", "#4"                     => true
  "", ""                         => true
}
