// The fields of a reply or an enquiry, whether it's about one thing or many.
import editing { Draft }
import time
import ../../share/contacts { Contact }
import ../../src/records { BodyId, Line, Words }
import ./body_forms { ContactFields }
import ./body_select { BodySelect, body_adder }
import ./fields { Field }

// Don't preset the date, since an old reply that was given today's would outrank a newer one.
pub view WhoReplied(
  edit body: Draft<BodyId>,
  edit date: Draft<time.Date>,
  adder: body_adder,
  date_hint: Str = "",
) {
  <div class="field-pairs">
    <BodySelect label="Who replied?" body={edit @body} adder={adder}/>
    <Field label="Date of their reply" hint={date_hint} type="date" value={edit @date} required/>
  </div>
}

pub view WhoWasAsked(edit body: Draft<BodyId>, edit date: Draft<time.Date>, adder: body_adder) {
  <div class="field-pairs">
    <BodySelect label="Who was asked?" body={edit @body} adder={adder}/>
    <Field label="Date asked" type="date" value={edit @date} required/>
  </div>
}

// The form draws each case's button, since one form ties it to an Event and the other to an Answer.
pub view ThreeAnswers(legend: Str, radio: view(Text)) {
  <fieldset class="choices">
    <legend>{legend}</legend>
    <label>radio("accepted") "It's their job"</label>
    <label>radio("declined") "It isn't their job"</label>
    <label>radio("referred") "Ask someone else"</label>
  </fieldset>
}

// This is only drawn while the answer is to ask someone else.
pub view WhomToAsk(edit referred: Draft<BodyId>, adder: body_adder) {
  if @referred.is_on() {
    <BodySelect label="Who did they say to ask?" body={edit @referred} adder={adder}/>
  }
}

pub view DirectContact(edit contact: Draft<Contact>, hint: Str = "") {
  <details>
    <summary>"They gave a direct contact"</summary>
    if not hint.is_empty() { <p class="muted">{hint}</p> }
    <ContactFields contact={edit @contact}/>
  </details>
}

pub view WordsAndReference(label: Str, edit words: Draft<Words>, edit reference: Draft<Line>) {
  <label>{label} <textarea value={edit @words}></textarea></label>
  <Field label="Their reference" value={edit @reference} autocomplete="off"/>
  <p class="alert">
    "Residents can read what you record here. Anything private belongs in a working note."
  </p>
}
