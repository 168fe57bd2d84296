// One draft to a body about the ticked things.
import editing { Draft }
import ../../src/bulk_drafts { Brief }
import ../../src/bulk_letters
import ../../src/desk { Choice }
import ../../src/records { BodyId, ThingId }
import ./body_select { BodyChoiceDialog, BodySelect }
import ./fields { FormButtons, FormDialog }
import ./draft_dialog { DraftForm, Envelope, Signed }
import ./draft_text
import ./reports
import ./tick_box { TickBox }
import ./ticks { letter_ticks }

pub view AddresseeDialog(things: List<ThingId>, on.draft: Brief, on.close) {
  var body = Draft<BodyId>.blank()

  <BodyChoiceDialog
    title="Write about {things.size.with_noun("thing", "things")}"
    on.close={on.close()}
  >
    view content(adder) {
      <form
        edits={edit @body}
        key={1}
        on.submit={on.draft(await Server.bulk_drafts.brief(things, form))}
      >
        <BodySelect label="Who is it to?" body={edit @body} adder={adder}/>
        <FormButtons submit="Draft it" on.cancel={on.close()}/>
      </form>
    }
  </BodyChoiceDialog>
}

// Only a thing that the clerk has taken out since the draft was made can be unticked here.
pub view BulkDraftDialog(
  brief: Brief,
  choices: List<Choice>,
  ticks: letter_ticks,
  on.recorded,
  on.close,
) {
  live drafted = brief.topics.map(topic => topic.id)
  live taken_out = choices.filter(thing => thing.is_withdrawn and @drafted.has(thing.id))
  live things =
    @drafted.filter(id => ticks.ids.has(id) or not @taken_out.any(thing => thing.id == id))
  live envelope = Envelope {
    to: [(brief.name, brief.email)],
    subject: draft_text.bulk_subject(brief),
  }

  <FormDialog title="Write to {brief.name}" on.close={on.close()}>
    <Signed>
      view draft(signature) {
        <DraftForm
          envelope={@envelope}
          drafted={draft_text.bulk_text(brief, signature)}
          on.sent={
            reports.show(await Server.bulk_letters.record_asking(@things, brief.body))
            on.recorded()
          }
          on.close={on.close()}
        >
          if not brief.email.is_blank() {
            <p class="muted">
              "It goes to {brief.email}. Some email programs cut a long letter short, so check its end there, or use Copy."
            </p>
          }
          if not @taken_out.is_empty() {
            <p class="alert warning">
              "Untick what's been taken out since this was drafted, to record the rest."
            </p>
            <ul class="ticks">
              for thing in @taken_out {
                <li>
                  <TickBox
                    thing={thing}
                    is_ticked={ticks.ids.has(thing.id)}
                    on.change={ticks.set_ticked([thing.id], value)}
                  />
                </li>
              }
            </ul>
          }
        </DraftForm>
      }
    </Signed>
  </FormDialog>
}
