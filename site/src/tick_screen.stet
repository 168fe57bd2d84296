// Where the council ticks the things that one letter is about.
import router
import ../../share/kinds { Kind }
import ../../share/letter_size { most_things }
import ../../src/bodies { Owed }
import ../../src/bulk_drafts { Brief }
import ../../src/desk { Choice }
import ../../src/records { BodyId, ThingId }
import ./bulk_forms { BulkEnquiryDialog, BulkReplyDialog }
import ./bulk_letter_dialog { AddresseeDialog, BulkLetterDialog }
import ./directory_screen { LooserMatches, SearchBoard }
import ./finding
import ./layout { Shell }
import ./own_answers { LostAnswers }
import ./tick_box { TickBox }
import ./ticks { letter_ticks }

// A letter keeps its brief, so that nobody else's change can alter its text or what it's about.
type Form = reply | enquiry | addressee | letter(Brief)

// `to` is the body, if this is a letter that the desk has offered. ticks.stet explains `tick` and
// `own`.
view TickScreen(
  to: BodyId? = none,
  edit search: Text = "",
  edit kind: Kind? = none,
  edit tick: List<Text> = [],
  edit own: List<Text> = [],
) at "/letters/new" in Shell {
  live things = await Server.desk.choices()
  live owed = await Server.bodies.owed()
  live ticks = letter_ticks(@things, @tick, @own, on.tick: @tick = value, on.own: @own = value)
  live listed = @things.filter(thing => not thing.is_withdrawn).map(thing => thing.listing)
  live found = finding.find(@listed, @search, @kind)
  live found_ids = Set.of(@found.listings.map(listing => listing.id))
  live awaited = Set.of(@owed.first_where(body => body.id == to)?.things else [])

  // The desk's things come first, and stay where they are as the ticks change.
  var suggested = if to is none { Set<ThingId>() } else { @ticks.ids }
  live matching = @things
    .filter(thing => @found_ids.has(thing.id))
    .sorted_by(thing => not (@suggested.has(thing.id) or @awaited.has(thing.id)))
  live taken_out = @ticks.things.filter(thing => thing.is_withdrawn)
  live is_ready = 1 <= @ticks.things.size <= most_things
  var open: Form? = none

  fn begin_letter() {
    if to is some(body) {
      @open = :letter(await Server.bulk_drafts.brief(@ticks.things.map(thing => thing.id), body))
    } else {
      @open = :addressee
    }
  }

  fn finish() {
    @open = none
    if to is none { @ticks.clear() } else { router.replace("/desk") }
  }

  <title>"One letter about many things"</title>
  <SearchBoard
    title="One letter about many things"
    blurb={
      if to is none {
        "Tick what it's about. Ticks stay when you search again."
      } else {
        "The desk's things are ticked, unless a wait isn't overdue. Change the ticks, and then draft it."
      }
    }
    listings={@listed}
    search={edit @search}
    kind={edit @kind}
  />
  if @open != :reply {
    <LostAnswers things={@ticks.lost}/>
  }
  if @found.is_loose { <LooserMatches/> }
  <div class="row">
    <button
      disabled={@matching.is_empty()}
      on.click={@ticks.set_ticked(@matching.map(thing => thing.id), true)}
    >
      "Tick all that match ({@matching.size})"
    </button>
    if not @owed.is_empty() { <span class="muted">"or all that are awaited from"</span> }
    for body in @owed {
      <OwedButton body={body} on.press={@ticks.set_ticked(body.things, true)}/>
    }
  </div>
  if @matching.is_empty() { <p class="empty">"Nothing that's listed matches."</p> }
  <ul class="ticks no-print" data-never-store="">
    for thing in @taken_out + @matching {
      <li>
        <TickBox
          thing={thing}
          is_ticked={@ticks.ids.has(thing.id)}
          on.change={@ticks.set_ticked([thing.id], value)}
        />
        if @awaited.has(thing.id) { <span class="badge awaited">"Awaiting their reply"</span> }
      </li>
    }
  </ul>
  <div class="tick-bar card no-print">
    <Count ticked={@ticks.things} on.clear={@ticks.clear()}/>
    <div class="row actions">
      if to is none {
        <button class="primary" disabled={not @is_ready} on.click={@open = :reply}>
          "Record a reply"
        </button>
        <button disabled={not @is_ready} on.click={@open = :enquiry}>"Record an enquiry"</button>
      }
      <button
        class.primary={to is not none}
        disabled={not @is_ready}
        on.click={await begin_letter()}
      >
        "Draft a letter"
      </button>
    </div>
  </div>
  match @open {
    some(:reply) => <BulkReplyDialog
      choices={@things}
      ticks={@ticks}
      on.recorded={finish()}
      on.close={
        @ticks.forget_answers()
        @open = none
      }
    />
    some(:enquiry) => <BulkEnquiryDialog
      choices={@things}
      ticks={@ticks}
      on.recorded={finish()}
      on.close={@open = none}
    />
    some(:addressee) => <AddresseeDialog
      things={@ticks.things.map(thing => thing.id)}
      on.draft={@open = :letter(value)}
      on.close={@open = none}
    />
    some(:letter(brief)) => <BulkLetterDialog
      brief={brief}
      choices={@things}
      ticks={@ticks}
      on.recorded={finish()}
      on.close={@open = none}
    />
    none => {}
  }
}

view OwedButton(body: Owed, on.press) {
  <button
    class="owed"
    aria-label="Tick all that {body.name} owes a reply about"
    on.click={on.press()}
  >
    "{body.name} ({body.things.size})"
  </button>
}

view Count(ticked: List<Choice>, on.clear) {
  <div class="row">
    <p role="status">
      <strong>"{ticked.size} ticked"</strong>
      if ticked.size > most_things {
        <span class="danger">", but a letter covers at most {most_things}"</span>
      }
    </p>
    <button class="ghost" disabled={ticked.is_empty()} on.click={on.clear()}>"Untick all"</button>
  </div>
}
