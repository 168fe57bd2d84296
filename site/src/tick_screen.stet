// Where the council ticks the things that one letter is about.
import ../../share/kinds { Kind }
import ../../src/bodies { Owed }
import ../../src/desk { Choice }
import ../../src/listings { Listing }
import ../../src/records { BodyId, ThingId }
import ./finding
import ./layout { Shell }
import ./own_answers { LostAnswers }
import ./search_board { LooserMatches, SearchBoard }
import ./tick_bar { Form, TickBar }
import ./tick_box { TickBox }
import ./ticks { letter_ticks }

// `to` is the body, if this is a letter that the desk has offered. ticks.stet explains `tick` and
// `own`.
view TickScreen(
  to: BodyId? = none,
  edit search: Text = "",
  edit kind: Kind? = none,
  edit tick: List<Text> = [],
  edit own: List<Text> = [],
) at "/letters/new" in Shell {
  live choices = await Server.desk.choices()
  live owed = await Server.bodies.owed()
  live listed = @choices.filter(thing => not thing.is_withdrawn).map(thing => thing.listing)
  live found = finding.find(@listed, @search, @kind)
  live ticks = letter_ticks(@choices, @tick, @own, on.tick: @tick = value, on.own: @own = value)
  var open: Form? = none

  <title>"One letter about many things"</title>
  <SearchBoard
    title="One letter about many things"
    blurb={
      if to is none {
        "Tick what it's about. Ticks stay when you search again."
      } else {
        "The desk's things are ticked, unless a wait isn't overdue. Change the ticks, and then draft it."
      }
    }
    listings={@listed}
    search={edit @search}
    kind={edit @kind}
  />

  // The reply's form names these itself.
  if @open != :reply { <LostAnswers things={@ticks.lost}/> }
  if @found.is_loose { <LooserMatches/> }
  <Matches to={to} choices={@choices} found={@found.listings} owed={@owed} ticks={@ticks}/>
  <TickBar to={to} choices={@choices} ticks={@ticks} open={edit @open}/>
}

// The things that the search has found, each with its box, and the buttons that tick many at once.
view Matches(
  to: BodyId?,
  choices: List<Choice>,
  found: List<Listing>,
  owed: List<Owed>,
  ticks: letter_ticks,
) {
  live found_ids = Set.of(found.map(listing => listing.id))
  live awaited = Set.of(owed.first_where(body => body.id == to)?.things else [])
  live taken_out = ticks.things.filter(thing => thing.is_withdrawn)

  // The desk's things come first, and stay where they are as the ticks change.
  var suggested = if to is none { Set<ThingId>() } else { ticks.ids }
  live matching = choices
    .filter(thing => @found_ids.has(thing.id))
    .sorted_by(thing => not (@suggested.has(thing.id) or @awaited.has(thing.id)))

  <div class="row">
    <button
      disabled={@matching.is_empty()}
      on.click={ticks.set_ticked(@matching.map(thing => thing.id), true)}
    >
      "Tick all that match ({@matching.size})"
    </button>
    if not owed.is_empty() { <span class="muted">"or all that are awaited from"</span> }
    for body in owed {
      <OwedButton body={body} on.press={ticks.set_ticked(body.things, true)}/>
    }
  </div>
  if @matching.is_empty() { <p class="empty">"Nothing that's listed matches."</p> }
  <ul class="ticks no-print" data-never-store="">
    for thing in @taken_out + @matching {
      <li>
        <TickBox
          thing={thing}
          is_ticked={ticks.ids.has(thing.id)}
          on.change={ticks.set_ticked([thing.id], value)}
        />
        if @awaited.has(thing.id) { <span class="badge awaited">"Awaiting their reply"</span> }
      </li>
    }
  </ul>
}

view OwedButton(body: Owed, on.press) {
  <button
    class="owed"
    aria-label="Tick all that {body.name} owes a reply about"
    on.click={on.press()}
  >
    "{body.name} ({body.things.size})"
  </button>
}
