// Which things one letter is about, and which of them have an answer of their own.
//
// The address holds the ticks, so they outlast a reload, as when a phone comes back from its email.
// It also holds which things were given their own answers, but not what those were, since a reload
// may come after the letter was saved, and they'd then slip into the next.
//
// `clear` ends all of that, and `forget_answers` leaves just the ticks.
import ../../src/bulk_letters { Answer }
import ../../src/desk { Choice }
import ../../src/records { ThingId }
import ./packing { packed, unpacked }

// `tick` and `own` are the address's two parameters, and the handlers give them new values.
pub helper letter_ticks(
  choices: List<Choice>,
  tick: List<Text>,
  own: List<Text>,
  on.tick: List<Text>,
  on.own: List<Text>,
) {
  // A reload keeps these two.
  pub live ids = unpacked(tick)
  live answered = unpacked(own)

  // It loses this.
  pub var own_answers = Map<ThingId, Answer>()

  // A thing that's taken out stays ticked, so that it's never left out of a letter unnoticed.
  pub live things = choices.filter(thing => @ids.has(thing.id))

  // The ticked things whose own answers went with a reload, and haven't been given again.
  pub live lost =
    @things.filter(thing => @answered.has(thing.id) and not @own_answers.has(thing.id))

  pub fn set_ticked(changed: [ThingId], is_ticked: Bool) {
    on.tick(repacked(@ids, changed, is_ticked))
  }

  // With none, the thing goes back to the answer for all.
  pub fn set_own_answer(thing: ThingId, answer: Answer?) {
    if answer is some(given) {
      @own_answers[thing] = given
    } else {
      _ = @own_answers.swap_remove(thing)
    }

    on.own(repacked(@answered, [thing], answer is not none))
  }

  pub fn forget_answers() {
    on.own([])
    @own_answers = Map()
  }

  pub fn clear() {
    on.tick([])
    forget_answers()
  }

  // `set`, with `changed` in it or out of it.
  fn repacked(set: Set<ThingId>, changed: [ThingId], is_in: Bool) -> List<Text> {
    changed_ids = Set.of(changed)
    known = choices.map(thing => thing.id)
    packed(known.filter(id => if changed_ids.has(id) { is_in } else { set.has(id) }))
  }
}
