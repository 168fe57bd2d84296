// Where the council ticks the things that one letter is about. The ticks are in the address, so
// they outlast a reload, as when a phone comes back from its email.
import router
import ../../share/kinds { Kind }
import ../../share/letter_size { most_things }
import ../../src/bodies { Owed }
import ../../src/bulk_drafts { Brief }
import ../../src/desk { Choice }
import ../../src/records { BodyId, ThingId }
import ./bulk_forms { BulkEntryDialog, LostAnswers }
import ./bulk_letter_dialog { AddresseeDialog, BulkLetterDialog }
import ./directory_screen { LooserMatches, SearchBoard }
import ./finding
import ./layout { Shell }
import ./packing { packed, unpacked }
import ./ticks { TickBox }

// A letter keeps its brief, so that nobody else's change can alter its text or what it's about.
type Form = reply | enquiry | addressee | letter(Brief)

// `to` is the body, if this is a letter that the desk has offered. `own` has the things that were
// given their own answers in the reply's form. The answers aren't kept, since a reload may come
// after the letter was saved, and they'd then slip into the next.
view TickScreen(
  to: BodyId? = none,
  edit search: Text = "",
  edit kind: Kind? = none,
  edit tick: List<Text> = [],
  edit own: List<Text> = [],
) at "/letters/new" in Shell {
  live things = await Server.desk.choices()
  live owed = await Server.bodies.owed()
  live listed = @things.filter(thing => not thing.is_withdrawn).map(thing => thing.listing)
  live found = finding.find(@listed, @search, @kind)
  live found_ids = Set.of(@found.listings.map(listing => listing.id))
  live awaited = Set.of(@owed.first_where(body => body.id == to)?.things else [])

  // The desk's things come first, and stay where they are as the ticks change.
  var suggested = if to is none { Set<ThingId>() } else { unpacked(@tick) }
  live matching = @things
    .filter(thing => @found_ids.has(thing.id))
    .sorted_by(thing => not (@suggested.has(thing.id) or @awaited.has(thing.id)))
  live ticked = unpacked(@tick)
  live answered = unpacked(@own)

  // A thing that's taken out stays ticked, so that it's never left out of a letter unnoticed.
  live chosen = @things.filter(thing => @ticked.has(thing.id))
  live taken_out = @chosen.filter(thing => thing.is_withdrawn)
  live is_ready = 1 <= @chosen.size <= most_things
  var open: Form? = none

  fn begin_letter() {
    if to is some(body) {
      @open = :letter(await Server.bulk_drafts.brief(@chosen.map(thing => thing.id), body))
    } else {
      @open = :addressee
    }
  }

  fn finish() {
    @open = none
    if to is none { untick_all() } else { router.replace("/desk") }
  }

  fn untick_all() {
    @tick = []
    @own = []
  }

  fn set_ticked(ids: [ThingId], is_ticked: Bool) { @tick = repacked(@ticked, ids, is_ticked) }

  // `set`, with `ids` in it or out of it.
  fn repacked(set: Set<ThingId>, ids: [ThingId], is_in: Bool) -> List<Text> {
    changed = Set.of(ids)
    known = @things.map(thing => thing.id)
    packed(known.filter(id => if changed.has(id) { is_in } else { set.has(id) }))
  }

  <title>"One letter about many things"</title>
  <SearchBoard
    title="One letter about many things"
    blurb={
      if to is none {
        "Tick what it's about. Ticks stay when you search again."
      } else {
        "The desk's things are ticked, unless a wait isn't overdue. Change the ticks, and then draft it."
      }
    }
    listings={@listed}
    search={edit @search}
    kind={edit @kind}
  />
  if @open != :reply {
    <LostAnswers things={@chosen.filter(thing => @answered.has(thing.id))}/>
  }
  if @found.is_loose { <LooserMatches/> }
  <div class="row">
    <button
      disabled={@matching.is_empty()}
      on.click={set_ticked(@matching.map(thing => thing.id), true)}
    >
      "Tick all that match ({@matching.size})"
    </button>
    if not @owed.is_empty() { <span class="muted">"or all that are awaited from"</span> }
    for body in @owed {
      <OwedButton body={body} on.press={set_ticked(body.things, true)}/>
    }
  </div>
  if @matching.is_empty() { <p class="empty">"Nothing that's listed matches."</p> }
  <ul class="ticks no-print" data-never-store="">
    for thing in @taken_out + @matching {
      <li>
        <TickBox
          thing={thing}
          is_ticked={@ticked.has(thing.id)}
          on.change={set_ticked([thing.id], value)}
        />
        if @awaited.has(thing.id) { <span class="badge awaited">"Awaiting their reply"</span> }
      </li>
    }
  </ul>
  <div class="tick-bar card no-print">
    <Count chosen={@chosen} on.clear={untick_all()}/>
    <div class="row actions">
      if to is none {
        <button class="primary" disabled={not @is_ready} on.click={@open = :reply}>
          "Record a reply"
        </button>
        <button disabled={not @is_ready} on.click={@open = :enquiry}>"Record an enquiry"</button>
      }
      <button
        class.primary={to is not none}
        disabled={not @is_ready}
        on.click={await begin_letter()}
      >
        "Draft a letter"
      </button>
    </div>
  </div>
  match @open {
    some(:reply | :enquiry) => <BulkEntryDialog
      is_reply={@open == :reply}
      choices={@things}
      ticked={@ticked}
      answered={@answered}
      on.tick={set_ticked([value.0], value.1)}
      on.answer={@own = repacked(@answered, [value.0], value.1)}
      on.recorded={finish()}
      on.close={
        if @open == :reply { @own = [] }
        @open = none
      }
    />
    some(:addressee) => <AddresseeDialog
      things={@chosen.map(thing => thing.id)}
      on.draft={@open = :letter(value)}
      on.close={@open = none}
    />
    some(:letter(brief)) => <BulkLetterDialog
      brief={brief}
      choices={@things}
      ticked={@ticked}
      on.tick={set_ticked([value.0], value.1)}
      on.recorded={finish()}
      on.close={@open = none}
    />
    none => {}
  }
}

view OwedButton(body: Owed, on.press) {
  <button
    class="owed"
    aria-label="Tick all that {body.name} owes a reply about"
    on.click={on.press()}
  >
    "{body.name} ({body.things.size})"
  </button>
}

view Count(chosen: List<Choice>, on.clear) {
  <div class="row">
    <p role="status">
      <strong>"{chosen.size} ticked"</strong>
      if chosen.size > most_things {
        <span class="danger">", but a letter covers at most {most_things}"</span>
      }
    </p>
    <button class="ghost" disabled={chosen.is_empty()} on.click={on.clear()}>"Untick all"</button>
  </div>
}
