// The bar that counts the ticks, and the forms that it opens for the ticked things.
import router
import ../../share/letter_size { most_things }
import ../../src/bulk_drafts { Brief }
import ../../src/desk { Choice }
import ../../src/records { BodyId }
import ./bulk_forms { BulkEnquiryDialog, BulkReplyDialog }
import ./bulk_draft_dialog { AddresseeDialog, BulkDraftDialog }
import ./ticks { letter_ticks }

// A draft keeps its brief, so that nobody else's change can alter its text or what it's about.
pub type Form = reply | enquiry | addressee | draft(Brief)

// `to` is the body, if this is a draft that the desk has offered.
pub view TickBar(to: BodyId?, choices: List<Choice>, ticks: letter_ticks, edit open: Form?) {
  live is_ready = 1 <= ticks.things.size <= most_things

  fn begin_draft() {
    if to is some(body) {
      @open = :draft(await Server.bulk_drafts.brief(ticks.things.map(thing => thing.id), body))
    } else {
      @open = :addressee
    }
  }

  fn finish() {
    @open = none
    if to is none { ticks.clear() } else { router.replace("/desk") }
  }

  <div class="tick-bar card no-print">
    <Count ticked={ticks.things} on.clear={ticks.clear()}/>
    <div class="row actions">
      if to is none {
        <button class="primary" disabled={not @is_ready} on.click={@open = :reply}>
          "Record a reply"
        </button>
        <button disabled={not @is_ready} on.click={@open = :enquiry}>"Record an enquiry"</button>
      }
      <button
        class.primary={to is not none}
        disabled={not @is_ready}
        on.click={await begin_draft()}
      >
        "Draft a letter"
      </button>
    </div>
  </div>
  match @open {
    some(:reply) => <BulkReplyDialog
      choices={choices}
      ticks={ticks}
      on.recorded={finish()}
      on.close={
        ticks.forget_answers()
        @open = none
      }
    />
    some(:enquiry) => <BulkEnquiryDialog
      choices={choices}
      ticks={ticks}
      on.recorded={finish()}
      on.close={@open = none}
    />
    some(:addressee) => <AddresseeDialog
      things={ticks.things.map(thing => thing.id)}
      on.draft={@open = :draft(value)}
      on.close={@open = none}
    />
    some(:draft(brief)) => <BulkDraftDialog
      brief={brief}
      choices={choices}
      ticks={ticks}
      on.recorded={finish()}
      on.close={@open = none}
    />
    none => {}
  }
}

view Count(ticked: List<Choice>, on.clear) {
  <div class="row">
    <p role="status">
      <strong>"{ticked.size} ticked"</strong>
      if ticked.size > most_things {
        <span class="danger">", but a letter covers at most {most_things}"</span>
      }
    </p>
    <button class="ghost" disabled={ticked.is_empty()} on.click={on.clear()}>"Untick all"</button>
  </div>
}
