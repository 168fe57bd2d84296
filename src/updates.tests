// Each reader's dates against a model, on generated days of council work.
import server/backend
import server/saved_state
import ./bodies
import ./bulk_letters { Item, Shared }
import ./directory
import ./entries
import ./notes
import ./records { BodyDetails, BodyId, Event, Exchange, LetterId, ThingDetails }
import ./things
import ./verdict { ours }

type Pair = Int where 1 <= it <= 2
type Nth = Int where 0 <= it <= 2
type Hours = Int where 1 <= it <= 30

// An entry that's -1 days old is dated tomorrow.
type Age = Int where -1 <= it <= 3

type Step =
  | record(thing: Pair, body: Pair, age: Age, is_enquiry: Bool)
  | record_for_both(body: Pair, age: Age)
  | strike(thing: Pair, position: Nth)
  | strike_letter(number: Pair)
  | write_note(thing: Pair)
  | strike_note(thing: Pair, nth: Nth)
  | pass(Hours)

type Steps = List<Step> where it.size <= 24

// Days are counted from 1 July 2027. `letter` is 0 for an entry that was recorded singly.
data ModelEntry { day: Int, letter: Int = 0, struck_on: Int? = none }
data ModelThing { entries: List<ModelEntry> = [], note_days: List<Int> = [] }

// `hour` is counted from that day's midnight in England, and starts just before the next.
data Run { db: State, model: List<ModelThing>, hour: Int = 23, letters: Int = 0 }

fn date_of(day: Int) -> time.Date { time.Date.parse("2027-07-01")?.plus_days(day) else never }

fn ann() -> User { backend.fake_user("ann") }

fn Run.today(self) -> Int { @hour / 24 }

fn Run.take_step(edit self, step: Step, edit tx: backend.Tx) {
  today = @today()
  match step {
    :record(thing, body, age, is_enquiry) => {
      event: Event = if is_enquiry { :asked } else { ours }
      exchange = Exchange { body: BodyId(body), date: date_of(today - age), event }
      _ = entries.record(ann(), edit @db, edit tx, ThingId(thing), exchange) catch _ {
        expect age < 0
        return
      }

      @model[thing - 1].entries.push(ModelEntry { day: today - age })
    }
    :record_for_both(body, age) => {
      items = [1, 2].map(thing => Item { thing: ThingId(thing) })
      shared = Shared { body: BodyId(body), date: date_of(today - age), answer: :declined }
      _ = bulk_letters.record(ann(), edit @db, edit tx, items, shared) catch _ {
        expect age < 0
        return
      }

      @letters += 1
      for edit thing in @model {
        thing.entries.push(ModelEntry { day: today - age, letter: @letters })
      }
    }
    :strike(thing, position) => {
      entries.strike(ann(), edit @db, edit tx, ThingId(thing), position, "") catch _ { return }
      @model[thing - 1].entries[position].struck_on = today
    }
    :strike_letter(number) => {
      _ = bulk_letters.strike(ann(), edit @db, edit tx, LetterId(number), "") catch _ { return }
      for edit thing in @model {
        for edit entry in thing.entries {
          if entry.letter == number and entry.struck_on is none { entry.struck_on = today }
        }
      }
    }
    :write_note(thing) => {
      notes.add(ann(), edit @db, edit tx, ThingId(thing), "A hunch")
      @model[thing - 1].note_days.push(today)
    }
    :strike_note(thing, nth) => {
      oldest_first = notes.of_thing(@db, ann(), ThingId(thing)).reversed()
      notes.strike(ann(), edit @db, ThingId(thing), oldest_first.get(nth)?.id else return)
      _ = @model[thing - 1].note_days.remove(nth)
    }
    :pass(hours) => @hour += hours
  }
}

// The latest day of an entry, a note or a strike. A resident only knows of unstruck entries.
fn ModelThing.due(self, is_council: Bool) -> time.Date? {
  dated = @entries.filter(entry => is_council or entry.struck_on is none).map(entry => entry.day)
  private = @note_days + @entries.filter_map(entry => entry.struck_on)
  (if is_council { dated + private } else { dated }).max().map(date_of)
}

test "each reader's card and page have the latest day that they may know of" (steps: Steps) {
  var run = Run { db: State {}, model: [ModelThing {}, ModelThing {}] }
  for name in ["A", "B"] {
    _ = bodies.add(ann(), edit run.db, BodyDetails { name })
    _ = things.add(ann(), edit run.db, ThingDetails { name, kind: :lamp })
  }

  midnight = time.parse("2027-07-01T00:00:00+01:00") else never
  for number, step in steps {
    var tx = saved_state.fake_tx("ann", midnight + 1h * run.hour + 1s * number, 0)
    run.take_step(step, edit tx)
    for reader in [none, some(ann())] {
      for i, card in directory.list(reader, run.db) {
        expect card == directory.thing(reader, run.db, card.id).listing
        expect card.updated == run.model[i].due(is_council: false)
        expect card.updated_for_council
          == if reader is none { none } else { run.model[i].due(is_council: true) }
        for day in [card.updated, card.updated_for_council] {
          expect day is not some(shown) or shown <= date_of(run.today())
        }
      }
    }
  }
}
