// The council's desk: everything that has no contact yet, sorted by what's wrong.
import ../../src/desk { Case }
import ../../src/next_steps { Purpose }
import ../../src/runaround { Status }
import ./layout { Shell }
import ./draft_dialog { Errand, DraftDialog }
import ./offers { Offers }
import ./step_list { StepList }
import ./wording { KindIcon, status_tone }

table Tray | title: Str         | advice: Str                                  | color: Status {
  circles  | "Going in circles" | "Write to them all at once, so that they have to answer each other." | :circle
  claims   | "Claimed twice"    | "Residents get no contact until just one of them accepts." | :claimed_twice
  to_ask   | "Next to ask"      | "There's a body here that nobody has asked." | :to_ask
  waiting  | "Awaiting a reply" | "A reply is overdue after four weeks."       | :waiting
  no_lead  | "No lead"          | "No reply points anywhere new, so someone has to choose whom to try." | :not_started
}

table tray_for(purpose: Purpose) -> Tray {
  :break_circle                         => :circles
  :settle_claims                        => :claims
  :follow_referral(_) or :try_likely(_) => :to_ask
  :chase(_)                             => :waiting
}

// The cases that belong here, each with just this tray's steps. A thing with two troubles is in two
// trays.
fn Tray.contents(self, cases: [Case]) -> List<Case> {
  if self is :no_lead { return cases.filter(case => case.steps.is_empty()) }
  narrowed = cases.map(case => Case {
    ..case,
    steps: case.steps.filter(step => tray_for(step.purpose) == self),
  })

  narrowed.filter(case => not case.steps.is_empty())
}

view DeskScreen() at "/desk" in Shell {
  live cases = await Server.desk.cases()
  live withdrawn = await Server.desk.withdrawn()
  live settled = @cases.filter(case => case.listing.status is :settled)
  live open = @cases.filter(case => case.listing.status is not :settled)
  var errand: Errand? = none

  <title>"The desk"</title>
  <hgroup>
    <h1>"The desk"</h1>
    if not @open.is_empty() {
      <p>"{@open.size.with_noun("thing has", "things have")} no contact yet."</p>
    }
  </hgroup>
  <div class="tallies">
    for tray in Tray.all key tray {
      <Tally tray={tray} count={tray.contents(@open).size}/>
    }
  </div>
  if @open.is_empty() {
    <p class="empty">
      "The desk is clear. Add a thing in the directory, and it waits here until one body accepts it."
    </p>
  }
  <Offers cases={@open}/>
  for tray in Tray.all key tray {
    held = tray.contents(@open)
    if held.is_empty() { continue }
    <section id="tray-{tray.name}">
      <hgroup><h2>{tray.title}</h2> <p>{tray.advice}</p></hgroup>
      <CaseList cases={held} on.write={@errand = value}/>
    </section>
  }
  if not @settled.is_empty() {
    <details id="tray-settled">
      <summary>"Settled, though others still point in a circle ({@settled.size})"</summary>
      <CaseList cases={@settled} on.write={@errand = value}/>
    </details>
  }
  if not @withdrawn.is_empty() {
    <details>
      <summary>"Taken out of the directory ({@withdrawn.size})"</summary>
      <ul>
        for thing in @withdrawn {
          <li><a href="/things/{Int(thing.id)}">{thing.name}</a></li>
        }
      </ul>
    </details>
  }
  if @errand is some(errand) {
    <DraftDialog errand={errand} on.close={@errand = none}/>
  }
}

view Tally(tray: Tray, count: Int) {
  <a
    class="tone-{status_tone(tray.color)}"
    href={if count > 0 { Href.on_this_site("/desk#tray-{tray.name}") } else { none }}
  >
    <strong>"{count}"</strong>
    <span>{tray.title}</span>
  </a>
}

view CaseList(cases: List<Case>, on.write: Errand) {
  <ul class="cases">
    for case in cases {
      details = case.listing.details
      <li class="card">
        <span class="kind-icon"><KindIcon kind={details.kind}/></span>
        <div class="two-lines">
          <h3><a href="/things/{Int(case.id)}">{details.name}</a></h3>
          <small>{details.place}</small>
        </div>
        <div class="next"><StepList case={case} on.write={on.write(value)}/></div>
      </li>
    }
  </ul>
}
