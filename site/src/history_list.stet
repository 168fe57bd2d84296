// Everything that's been asked and replied about a thing, and the form that strikes an entry.
import ../../src/entries
import ../../src/history { Provenance, ShownEntry }
import ../../src/records { ThingId }
import ./dates
import ./strike_dialog { StrikeDialog }

pub view HistoryList(thing: ThingId, shown: List<ShownEntry>) {
  // A printout is a resident's, and has no struck entries.
  if shown.all(entry => entry.standing is :struck) {
    <p class="empty" class.print-only={not shown.is_empty()}>"Nothing has been recorded yet."</p>
  }
  <ol class="history" tabindex="-1">
    for entry in shown { <EntryRow thing={thing} entry={entry}/> }
  </ol>
}

fn sentence(entry: ShownEntry) -> Text {
  match entry.said {
    :asked => "The parish asked {entry.body}"
    :accepted => "{entry.body} said it's their job"
    :declined => "{entry.body} said it isn't their job"
    :referred(other) => "{entry.body} said to ask {other}"
  }
}

view EntryRow(thing: ThingId, entry: ShownEntry) {
  var is_striking = false

  <li
    class={entry.standing.name}
    class.accepted={entry.said is :accepted}
    class.no-print={entry.standing is :struck}
    tabindex="-1"
  >
    <p class="when">
      <time>{dates.written(entry.date)}</time>
      match entry.standing {
        :stands => {}
        :replaced => <span class="badge">"Replaced by a later reply"</span>
        :struck => <span class="badge danger">"Struck"</span>
      }
    </p>
    <h3>{sentence(entry)}</h3>
    if not entry.words.is_blank() { <blockquote>{entry.words}</blockquote> }
    if not entry.reference.is_blank() { <small>"Their reference: {entry.reference}"</small> }
    if entry.provenance is some(provenance) {
      if provenance.contact is some(contact) {
        <small class="no-print">"They gave this contact: {contact.parts().join(", ")}"</small>
      }
      if provenance.letter is some(letter) {
        <small class="no-print">
          <a href="/letters/{Int(letter.id)}">"From a letter about {letter.size} things"</a>
        </small>
      }
      <p class="byline no-print">
        <small>{byline(provenance)}</small>
        if provenance.may_strike {
          <button
            class="link small"
            aria-label="Strike {dates.written(entry.date)}: {sentence(entry)}"
            on.click={@is_striking = true}
          >
            "Strike"
          </button>
        }
      </p>

      // This goes if the reader is signed out, since a visitor's positions aren't the saved ones.
      if @is_striking {
        <StrikeDialog
          title="Strike this entry?"
          what="{sentence(entry)}, {dates.written(entry.date)}."
          effect="It will stop counting, and residents will no longer see it."
          on.strike={await Server.entries.strike(thing, entry.position, value)}
          on.close={@is_striking = false}
        />
      }
    }
  </li>
}

fn byline(provenance: Provenance) -> Text {
  recorded = "Recorded by {provenance.author} on {dates.written(dates.day_of(provenance.at))}."
  strike = provenance.strike else return recorded
  reason = if strike.reason.is_blank() { "." } else { ": {strike.reason}" }
  "{recorded} Struck by {strike.author} on {dates.written(dates.day_of(strike.at))}{reason}"
}
