// The forms that record a body's reply, and that the parish has asked one.
import editing { Draft }
import widgets/toasts
import ../../src/bodies
import ../../src/entries { Recorded }
import ../../src/records { BodyId, Exchange, ThingId }
import ./body_forms { ContactFields, NewBodyDialog }
import ./dates
import ./fields { Field, FormButtons, FormDialog }

pub view ReplyDialog(thing: ThingId, on.close) {
  // The date isn't preset, since an old letter that was given today's would outrank a newer one.
  var draft = Draft<Exchange>.blank()
  var is_adding_body = false

  <FormDialog title="Record a reply" on.close={on.close()}>
    <form
      edits={edit @draft}
      key={thing}
      on.submit={
        announce(await Server.entries.record(thing, form))
        form.reset()
        on.close()
      }
    >
      <div class="field-pairs">
        <BodySelect
          label="Who replied?"
          body={edit @draft.body}
          on.missing={@is_adding_body = true}
        />
        <Field
          label="Date of their reply"
          hint="Only their latest reply counts."
          type="date"
          value={edit @draft.date}
          required
        />
      </div>
      <fieldset class="choices">
        <legend>"What did they say?"</legend>
        <label>
          <input type="radio" value="accepted" checked={edit @draft.event}/> "It's their job"
        </label>
        <label>
          <input type="radio" value="declined" checked={edit @draft.event}/> "It isn't their job"
        </label>
        <label>
          <input type="radio" value="referred" checked={edit @draft.event}/> "Ask someone else"
        </label>
      </fieldset>
      if @draft.event.referred.is_on() {
        <BodySelect
          label="Who did they say to ask?"
          body={edit @draft.event.referred}
          on.missing={@is_adding_body = true}
        />
      }
      if @draft.event.accepted.is_on() {
        <details>
          <summary>"They gave a direct contact"</summary>
          <ContactFields contact={edit @draft.event.accepted}/>
        </details>
      }
      <label>"Their words" <textarea value={edit @draft.words}></textarea></label>
      <Field label="Their reference" value={edit @draft.reference} autocomplete="off"/>
      <p class="alert">
        "Residents can read what you record here. Anything private belongs in a working note."
      </p>
      <FormButtons submit="Record" on.cancel={on.close()}/>
    </form>
  </FormDialog>
  if @is_adding_body { <NewBodyDialog on.close={@is_adding_body = false}/> }
}

fn announce(recorded: Recorded) {
  match recorded {
    :current => toasts.show("Recorded.", kind: :success)
    :displacing => toasts.show(
      "This reply now counts, in place of a different one of the same date. If the other came later, record it again.",
      duration: 10s,
    )
    :outdated => toasts.show(
      "Recorded. They've replied since, so their later reply is the one that counts.",
      duration: 10s,
    )
  }
}

pub view EnquiryDialog(thing: ThingId, on.close) {
  var draft = Draft<Exchange>.blank().preset((edit new) => {
    new.date.set(dates.today)
    new.event.set(:asked)
  })

  var is_adding_body = false

  <FormDialog title="Record an enquiry" on.close={on.close()}>
    <form
      edits={edit @draft}
      key={thing}
      on.submit={
        announce(await Server.entries.record(thing, form))
        form.reset()
        on.close()
      }
    >
      <p>
        "Say whom the parish has asked, so that nobody asks twice and a late reply gets chased."
      </p>
      <div class="field-pairs">
        <BodySelect
          label="Who was asked?"
          body={edit @draft.body}
          on.missing={@is_adding_body = true}
        />
        <Field label="Date asked" type="date" value={edit @draft.date} required/>
      </div>
      <FormButtons submit="Record" on.cancel={on.close()}/>
    </form>
  </FormDialog>
  if @is_adding_body { <NewBodyDialog on.close={@is_adding_body = false}/> }
}

pub view BodySelect(label: Str, edit body: Draft<BodyId>, on.missing) {
  live known = Server.bodies.list()

  <div class="field">
    <label>
      {label}
      <select value={edit @body} required>
        <option value="">"Choose a body"</option>
        for card in @known else [] {
          <option value="{Int(card.id)}">{card.details.name}</option>
        }
      </select>
    </label>
    <button type="button" class="link small" on.click={on.missing()}>
      "Not listed? Add a body"
    </button>
  </div>
}
