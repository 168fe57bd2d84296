// Recording what a body was asked and what it replied, and striking a mistake.
import calls
import server/backend { Tx, User }
import ../share/contacts { may_enter_phone }
import ./access
import ./calendar
import ./records { BodyId, Entry, Event, Exchange, Line, Strike, ThingId }
import ./roles { Role }
import ./state { State }
import ./verdict

// A reply is `outdated` if the same body's later one was already on record. It's `displacing` if it
// takes the place of a different answer of the same date, which may really have been the later.
pub type Recorded = current | displacing | outdated

// Parish councils began in 1894, so an earlier year is a slip, such as 0027 for 2027.
const first_year = 1894

// What's needed of an exchange, and no more, for it to be recorded.
pub spec fn is_recordable(db: State, exchange: Exchange, now: Moment) -> Bool {
  exchange.date.year >= 1894
    and exchange.date <= calendar.today(now)
    and db.bodies.row(exchange.body) is not none
    and (exchange.event is not :accepted(given)
      or (given.is_short() and may_enter_phone(given.phone)))
    and if exchange.event is :referred(to) { to != exchange.body and db.bodies.row(to) is not none }
}

export mutation record(
  user: User,
  edit db: State,
  edit tx: Tx,
  thing: ThingId,
  exchange: Exchange,
) -> Recorded {
  spec key = (thing, (old db).entries.count_in(:under(thing)))
  claim succeeds == ((old db).is_listed(thing) and is_recordable(old db, exchange, (old tx).now))
  claim if succeeds {
    db.entries.row(key)?.exchange == exchange and db.entries.differs_only_at((old db).entries, key)
  }

  recorded = effect_of(exchange, db.entries_of(thing))
  add(edit db, user, tx.now, thing, exchange)
  recorded
}

// What recording an exchange will do, given the thing's entries so far.
pub fn effect_of(exchange: Exchange, entries: [Entry]) -> Recorded {
  // Nobody is told that a reply counts when a later one does.
  claim (result is :outdated)
    == (exchange.event is not :asked and any later in entries {
      later.exchange.body == exchange.body
        and later.exchange.date > exchange.date
        and later.exchange.event is not :asked
        and later.strike is none
    })

  if exchange.event is :asked { return :current }
  some(at) = verdict.latest_replies(entries).get(exchange.body) else return :current

  counting = entries[at].exchange
  if counting.date > exchange.date { return :outdated }
  if counting.date < exchange.date { return :current }
  if is_same_answer(counting.event, exchange.event) { :current } else { :displacing }
}

fn is_same_answer(a: Event, b: Event) -> Bool {
  a == b or (a is :accepted(_) and b is :accepted(_))
}

// Records that one draft went to all of these today.
export mutation record_asking(
  user: User,
  edit db: State,
  edit tx: Tx,
  thing: ThingId,
  bodies: List<BodyId>,
) {
  for body in Set.of(bodies) {
    add(edit db, user, tx.now, thing, Exchange {
      body,
      date: calendar.today(tx.now),
      event: :asked,
    })
  }
}

pub fn add(edit db: State, user: User, now: Moment, thing: ThingId, exchange: Exchange) {
  _ = access.thing_to_record_on(db, user, thing)
  check(db, exchange, now)
  position = db.entries.count_under(thing)
  db.entries.insert((thing, position), Entry { exchange, author_id: user.id, recorded_at: now })
}

pub fn check(db: State, exchange: Exchange, now: Moment) {
  if exchange.date > calendar.today(now) {
    fail calls.invalid("That day hasn't come yet. Use the date on the letter.", field: "date")
  }

  if exchange.date.year < first_year { fail calls.invalid("Check the year.", field: "date") }

  if exchange.event is :accepted(given) { given.check("event.accepted.phone") }

  if not exchange.bodies().all(body => db.bodies.has(body)) {
    fail calls.invalid("That body is no longer listed. Choose another.")
  }

  if exchange.event == :referred(exchange.body) {
    fail calls.invalid(
      "A body can't point to itself. If it named another of its own teams, record that team's reply when it comes."
    )
  }
}

// An entry never changes except by being struck, so a screen that's behind can't mislead anyone
// about what they're striking.
export mutation strike(
  user: User,
  edit db: State,
  edit tx: Tx,
  thing: ThingId,
  position: Int,
  reason: Line,
) {
  spec key = (thing, position)
  claim succeeds
    == ((old db).entries.row(key) is some(was)
      and was.strike is none
      and (was.author_id == user.id or user.role >= Role.clerk.rank()))
  claim if succeeds {
    db.entries.row(key)?.strike is some(made) and made.reason == reason
  }

  claim db.entries.differs_only_at((old db).entries, key)

  var entry = access.entry_to_strike(db, user, thing, position)
  entry.strike = Strike { author_id: user.id, at: tx.now, reason }
  db.entries.put((thing, position), entry)
}
