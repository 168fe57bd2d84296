// The forms that record one reply or one enquiry about the ticked things.
import editing { Draft }
import ../../share/contacts { Contact }
import ../../src/bodies
import ../../src/bulk_letters { Item, Shared }
import ../../src/desk { Choice }
import ./body_select { BodyChoiceDialog }
import ./dates
import ./discarding { discard_guard }
import ./exchange_fields {
  DirectContact, ThreeAnswers, WhoReplied, WhoWasAsked, WhomToAsk, WordsAndReference,
}
import ./fields { FormButtons }
import ./own_answers { LostAnswers, OwnAnswer }
import ./reports
import ./tick_box { TickBox }
import ./ticks { letter_ticks }

pub view BulkReplyDialog(choices: List<Choice>, ticks: letter_ticks, on.recorded, on.close) {
  live known = Server.bodies.list()
  live guard = discard_guard()
  var draft = Draft<Shared>.blank()
  live items =
    ticks.things.map(thing => Item { thing: thing.id, answer: ticks.own_answers.get(thing.id) })
  live has_acceptance =
    @draft.answer.accepted.is_on() or @items.any(item => item.answer is some(:accepted))

  <BodyChoiceDialog
    title="Record a reply about {@items.size.with_noun("thing", "things")}"
    on.close={if await @guard.may_discard() { await on.close() }}
  >
    view content(adder) {
      <LostAnswers things={ticks.lost}/>
      <form
        edits={edit @draft}
        key="reply"
        on.input={@guard.hear_input()}
        on.keydown={@guard.hear_key(event.key)}
        on.submit={
          reports.show(await Server.bulk_letters.record(@items, form))
          form.reset()
          on.recorded()
        }
      >
        <WhoReplied body={edit @draft.body} date={edit @draft.date} adder={adder}/>
        <ThreeAnswers legend="What did they say? You can change it for any thing below.">
          view radio(name) {
            <input type="radio" value={name} checked={edit @draft.answer}/>
          }
        </ThreeAnswers>
        <WhomToAsk referred={edit @draft.answer.referred} adder={adder}/>

        // One that's been begun stays, since a slip in it would stop the form.
        if @has_acceptance or @draft.contact.value() != Contact {} {
          <DirectContact
            contact={edit @draft.contact}
            hint="It goes with each thing that they accept."
          />
        }
        <WordsAndReference
          label="Their words"
          words={edit @draft.words}
          reference={edit @draft.reference}
        />
        <TickedThings choices={choices} ticks={ticks}>
          view beside(thing) {
            <OwnAnswer
              thing={thing}
              answer={ticks.own_answers.get(thing.id)}
              known={@known else []}
              on.change={ticks.set_own_answer(thing.id, value)}
            />
          }
        </TickedThings>
        <FormButtons submit="Record" on.cancel={on.close()}/>
      </form>
    }
  </BodyChoiceDialog>
}

pub view BulkEnquiryDialog(choices: List<Choice>, ticks: letter_ticks, on.recorded, on.close) {
  live guard = discard_guard()
  var draft = Draft<Shared>.blank().preset((edit new) => {
    new.date.set(dates.today)
    new.answer.set(:asked)
  })

  live items = ticks.things.map(thing => Item { thing: thing.id })

  <BodyChoiceDialog
    title="Record an enquiry about {@items.size.with_noun("thing", "things")}"
    on.close={if await @guard.may_discard() { await on.close() }}
  >
    view content(adder) {
      <form
        edits={edit @draft}
        key="enquiry"
        on.input={@guard.hear_input()}
        on.keydown={@guard.hear_key(event.key)}
        on.submit={
          reports.show(await Server.bulk_letters.record(@items, form))
          form.reset()
          on.recorded()
        }
      >
        <WhoWasAsked body={edit @draft.body} date={edit @draft.date} adder={adder}/>
        <WordsAndReference
          label="What was asked"
          words={edit @draft.words}
          reference={edit @draft.reference}
        />
        <TickedThings choices={choices} ticks={ticks}/>
        <FormButtons submit="Record" on.cancel={on.close()}/>
      </form>
    }
  </BodyChoiceDialog>
}

// `beside` is drawn for each thing while it's ticked.
view TickedThings(choices: List<Choice>, ticks: letter_ticks, beside: view(Choice) = view(_) {}) {
  // A thing that's unticked keeps its row, so that it can be ticked again.
  var offered = ticks.ids
  live things = choices.filter(thing => @offered.has(thing.id) or ticks.ids.has(thing.id))

  <ul class="ticks" aria-label="The things">
    for thing in @things {
      is_ticked = ticks.ids.has(thing.id)
      <li>
        <TickBox
          thing={thing}
          is_ticked={is_ticked}
          on.change={ticks.set_ticked([thing.id], value)}
        />
        if is_ticked { beside(thing) }
      </li>
    }
  </ul>
}
