// The forms that record a body's reply about one thing, and that the parish has asked one.
import editing { Draft }
import widgets/toasts
import ../../src/entries { Recorded }
import ../../src/records { Exchange, ThingId }
import ./body_select { BodyChoiceDialog }
import ./dates
import ./exchange_fields {
  DirectContact, ThreeAnswers, WhoReplied, WhoWasAsked, WhomToAsk, WordsAndReference,
}
import ./fields { FormButtons }

pub view ReplyDialog(thing: ThingId, on.close) {
  var draft = Draft<Exchange>.blank()

  <BodyChoiceDialog title="Record a reply" on.close={on.close()}>
    view content(adder) {
      <form
        edits={edit @draft}
        key={thing}
        on.submit={
          announce(await Server.entries.record(thing, form))
          form.reset()
          on.close()
        }
      >
        <WhoReplied
          body={edit @draft.body}
          date={edit @draft.date}
          adder={adder}
          date_hint="Only their latest reply counts."
        />
        <ThreeAnswers legend="What did they say?">
          view radio(name) {
            <input type="radio" value={name} checked={edit @draft.event}/>
          }
        </ThreeAnswers>
        <WhomToAsk referred={edit @draft.event.referred} adder={adder}/>
        if @draft.event.accepted.is_on() { <DirectContact contact={edit @draft.event.accepted}/> }
        <WordsAndReference
          label="Their words"
          words={edit @draft.words}
          reference={edit @draft.reference}
        />
        <FormButtons submit="Record" on.cancel={on.close()}/>
      </form>
    }
  </BodyChoiceDialog>
}

pub view EnquiryDialog(thing: ThingId, on.close) {
  var draft = Draft<Exchange>.blank().preset((edit new) => {
    new.date.set(dates.today)
    new.event.set(:asked)
  })

  <BodyChoiceDialog title="Record an enquiry" on.close={on.close()}>
    view content(adder) {
      <form
        edits={edit @draft}
        key={thing}
        on.submit={
          announce(await Server.entries.record(thing, form))
          form.reset()
          on.close()
        }
      >
        <p>
          "Say whom the parish has asked, so that nobody asks twice and a late reply gets chased."
        </p>
        <WhoWasAsked body={edit @draft.body} date={edit @draft.date} adder={adder}/>
        <FormButtons submit="Record" on.cancel={on.close()}/>
      </form>
    }
  </BodyChoiceDialog>
}

fn announce(recorded: Recorded) {
  match recorded {
    :current => toasts.show("Recorded.", kind: :success)
    :displacing => toasts.show(
      "This reply now counts, in place of a different one of the same date. If the other came later, record it again.",
      duration: 10s,
    )
    :outdated => toasts.show(
      "Recorded. They've replied since, so their later reply is the one that counts.",
      duration: 10s,
    )
  }
}
