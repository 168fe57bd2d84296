// Two parishes get the same post. One records each letter whole, and the other an entry at a time.
import server/backend
import server/saved_state
import ../share/contacts { Contact }
import ./bodies
import ./bulk_letters { Answer, Item, Shared }
import ./directory
import ./entries
import ./records { BodyDetails, BodyId, EntryKey, Event, Exchange, LetterId, ThingDetails, ThingId }
import ./state { State }
import ./things
import ./verdict { said }

type Small = Int where 1 <= it <= 3
type Reply = ours | not_ours | ask(Small)

// `replies` has one for each of the three things, or none if the letter leaves it out.
data Post { body: Small, day: Small, is_enquiry: Bool, replies: (Reply?, Reply?, Reply?) }

type Step =
  | record(Post)
  | strike_letter(Small)
  | strike_entry(thing: Small, place: Small)
  | set_withdrawn(thing: Small, is_withdrawn: Bool)

type Steps = List<Step> where it.size <= 20

// `letters` has the keys that each of the letters got in `singly`.
data Twins { whole: State, singly: State, letters: List<List<EntryKey>> = [] }

const direct = Contact { phone: "01632 960777" }

fn ann() -> backend.User { backend.fake_user("ann") }

fn anns_change() -> backend.Tx {
  saved_state.fake_tx("ann", said(1, 10, :asked).exchange.date.start_of_day(), 0)
}

fn is_claimed_twice(db: State, thing: ThingId) -> Bool {
  directory.thing(ann(), db, thing).listing.status is :claimed_twice
}

fn Twins.record(edit self, post: Post) {
  var tx = anns_change(), items = List<Item>(), keys = List<EntryKey>()
  var singly = copy @singly, remarks = List<(ThingId, entries.Recorded, Bool)>(), is_refused = false
  (body, date) = (BodyId(post.body), said(1, post.day, :asked).exchange.date)
  for i, given in [post.replies.0, post.replies.1, post.replies.2] {
    (thing, reply) = (ThingId(i + 1), given else continue)
    (answer, event): (Answer, Event) = match reply {
      _ if post.is_enquiry => (:asked, :asked)
      :ours => (:accepted, :accepted(direct))
      :not_ours => (:declined, :declined)
      :ask(to) => (:referred(BodyId(to)), :referred(BodyId(to)))
    }

    items.push(Item { thing, answer })
    keys.push((thing, singly.entries_of(thing).size))
    exchange = Exchange { body, date, event, words: "See our list", reference: "SL/14" }
    recorded = entries.record(ann(), edit singly, edit tx, thing, exchange) catch _ {
      is_refused = true
      continue
    }

    is_new_rival = is_claimed_twice(singly, thing) and not is_claimed_twice(@singly, thing)
    if recorded is not :current or is_new_rival { remarks.push((thing, recorded, is_new_rival)) }
  }

  for_all: Answer = if post.is_enquiry { :asked } else { :declined }
  shared = Shared {
    body,
    date,
    answer: for_all,
    contact: direct,
    words: "See our list",
    reference: "SL/14",
  }

  report = bulk_letters.record(ann(), edit @whole, edit tx, items, shared) catch _ {
    expect is_refused or items.is_empty()
    return
  }

  expect not is_refused and report.count == items.size
  expect report.remarks.map(it => (it.thing, it.recorded, it.is_newly_contested)) == remarks
  @singly = singly
  @letters.push(keys)
}

fn strike_one(edit db: State, key: EntryKey, reason: Str) -> Bool {
  var tx = anns_change()
  entries.strike(ann(), edit db, edit tx, key.0, key.1, reason) catch _ { return false }
  true
}

fn Twins.take_step(edit self, step: Step) {
  match step {
    :record(post) => @record(post)
    :strike_letter(number) => {
      var tx = anns_change(), struck = 0
      for key in copy (@letters.get(number - 1) else return) {
        if strike_one(edit @singly, key, "Whole") { struck += 1 }
      }

      gone = bulk_letters.strike(ann(), edit @whole, edit tx, LetterId(number), "Whole") catch _ {
        0
      }

      expect gone == struck
    }
    :strike_entry(thing, place) => {
      key = (ThingId(thing), place - 1)
      expect strike_one(edit @whole, key, "Alone") == strike_one(edit @singly, key, "Alone")
    }
    :set_withdrawn(thing, is_withdrawn) => {
      _ = @whole.things.update(ThingId(thing), row => { row.is_withdrawn = is_withdrawn })
      @singly.things = copy @whole.things
    }
  }
}

test "residents get just what they would if each entry were recorded and struck singly" (
  steps: Steps,
) {
  var db = State {}
  for name in ["A", "B", "C"] {
    _ = bodies.add(ann(), edit db, BodyDetails { name })
    _ = things.add(ann(), edit db, ThingDetails { name, kind: :lamp })
  }

  var twins = Twins { whole: copy db, singly: copy db }
  for step in steps {
    twins.take_step(step)
    expect twins.whole.entries.all().to_list() == twins.singly.entries.all().to_list()
  }

  listed = directory.list(none, twins.whole)
  expect listed == directory.list(none, twins.singly)
  for listing in listed {
    expect directory.thing(none, twins.whole, listing.id)
      == directory.thing(none, twins.singly, listing.id)
  }
}
