// The part of a thing's page that's only for the council: what to do next, and the working notes.
import icons { Icon }
import widgets/dialog
import ../../src/desk { Casework }
import ../../src/notes { ShownNote }
import ../../src/records { ThingId }
import ./dates
import ./draft_dialog { Errand, DraftDialog }
import ./step_list { StepList }

pub view CaseworkPanel(casework: Casework) {
  live case = casework.case
  var errand: Errand? = none

  <aside class="casework no-print" aria-label="Council only">
    <p class="privacy"><Icon name={icons.lock}/>"Council only. Residents can't see this."</p>
    <div class="columns top">
      <div class="stack">
        <h2>"What to do next"</h2>
        if casework.is_withdrawn {
          <p class="muted">"Nothing, unless it's put back."</p>
        } else if @case.listing.status is :settled {
          <p class="muted">"Nothing. Residents have a contact."</p>
        } else {
          <StepList case={@case} on.write={@errand = value}/>
        }
      </div>
      <div class="stack">
        <h2>"Working notes"</h2>
        <NoteForm thing={@case.id}/>
        <ul class="notes" tabindex="-1">
          for note in casework.notes { <NoteRow thing={@case.id} note={note}/> }
        </ul>
      </div>
    </div>
  </aside>
  if @errand is some(errand) {
    // A thing's printout is a resident's, whatever is open over it.
    <DraftDialog errand={errand} is_printable={false} on.close={@errand = none}/>
  }
}

view NoteForm(thing: ThingId) {
  <form
    on.submit={
      await Server.notes.add(thing, form)
      form.reset()
    }
  >
    <div>
      <textarea
        name="text"
        aria-label="New note"
        placeholder="A reminder or a hunch…"
        required
      ></textarea>
    </div>
    <button>"Add note"</button>
  </form>
}

view NoteRow(thing: ThingId, note: ShownNote) {
  <li>
    <p>{note.text}</p>
    <small class="muted">"{note.author}, {dates.written(dates.day_of(note.written_at))}"</small>
    if note.may_strike {
      <button
        class="link small"
        aria-label="Strike the note: {note.text.first_bytes(60)}"
        on.click={
          if await dialog.confirm(
            "Strike this note?",
            detail: "It will be gone for good.",
            accept: "Strike it",
            is_destructive: true,
          ) {
            await Server.notes.strike(thing, note.id)
          }
        }
      >
        "Strike"
      </button>
    }
  </li>
}
