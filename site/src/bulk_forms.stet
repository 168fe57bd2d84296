// The forms that record one reply or one enquiry about the ticked things.
import editing { Draft }
import widgets/dialog
import ../../share/contacts { Contact }
import ../../share/naming { numbered }
import ../../src/bodies { BodyCard }
import ../../src/bulk_letters { Answer, Item, Shared }
import ../../src/desk { Choice }
import ../../src/records { BodyId }
import ./body_select { BodyChoiceDialog }
import ./dates
import ./exchange_fields {
  DirectContact, ThreeAnswers, WhoReplied, WhoWasAsked, WhomToAsk, WordsAndReference,
}
import ./fields { FormButtons }
import ./reports
import ./tick_box { TickBox }
import ./ticks { letter_ticks }

pub view BulkEntryDialog(
  is_reply: Bool,
  choices: List<Choice>,
  ticks: letter_ticks,
  on.recorded,
  on.close,
) {
  live known = Server.bodies.list()

  var draft = Draft<Shared>.blank().preset((edit new) => {
    if is_reply { return }
    new.date.set(dates.today)
    new.answer.set(:asked)
  })

  // A thing that's unticked keeps its row, so that it can be ticked again.
  var offered = ticks.ids
  live things = choices.filter(thing => @offered.has(thing.id) or ticks.ids.has(thing.id))
  var is_begun = false
  live items =
    ticks.things.map(thing => Item { thing: thing.id, answer: ticks.own_answers.get(thing.id) })
  live has_acceptance =
    @draft.answer.accepted.is_on() or @items.any(item => item.answer is some(:accepted))

  <BodyChoiceDialog
    title="Record {if is_reply { "a reply" } else { "an enquiry" }} about {@items.size.with_noun("thing", "things")}"
    on.close={
      if not @is_begun
          or await dialog.confirm(
            "Discard what you've entered?",
            accept: "Discard",
            decline: "Keep it",
            is_destructive: true,
          ) {
        await on.close()
      }
    }
  >
    view content(adder) {
      if is_reply { <LostAnswers things={ticks.lost}/> }
      <form
        edits={edit @draft}
        key={is_reply}
        on.input={@is_begun = true}
        // A date field has no input to tell of until it's whole.
        on.keydown={if event.key.to_int() is not none { @is_begun = true }}
        on.submit={
          reports.show(await Server.bulk_letters.record(@items, form))
          form.reset()
          on.recorded()
        }
      >
        if is_reply {
          <WhoReplied body={edit @draft.body} date={edit @draft.date} adder={adder}/>
          <ThreeAnswers legend="What did they say? You can change it for any thing below.">
            view radio(name) {
              <input type="radio" value={name} checked={edit @draft.answer}/>
            }
          </ThreeAnswers>
          <WhomToAsk referred={edit @draft.answer.referred} adder={adder}/>
        } else {
          <WhoWasAsked body={edit @draft.body} date={edit @draft.date} adder={adder}/>
        }

        // One that's been begun stays, since a slip in it would stop the form.
        if @has_acceptance or @draft.contact.value() != Contact {} {
          <DirectContact
            contact={edit @draft.contact}
            hint="It goes with each thing that they accept."
          />
        }
        <WordsAndReference
          label={if is_reply { "Their words" } else { "What was asked" }}
          words={edit @draft.words}
          reference={edit @draft.reference}
        />
        <ul class="ticks" aria-label="The things">
          for thing in @things {
            <li>
              <TickBox
                thing={thing}
                is_ticked={ticks.ids.has(thing.id)}
                on.change={ticks.set_ticked([thing.id], value)}
              />
              if is_reply and ticks.ids.has(thing.id) {
                <OwnAnswer
                  thing={thing}
                  answer={ticks.own_answers.get(thing.id)}
                  known={@known else []}
                  on.change={ticks.set_own_answer(thing.id, value)}
                />
              }
            </li>
          }
        </ul>
        <FormButtons submit="Record" on.cancel={on.close()}/>
      </form>
    }
  </BodyChoiceDialog>
}

pub view LostAnswers(things: List<Choice>) {
  live names = things.map(thing => {
    numbered(Int(thing.id), thing.listing.details.name, thing.listing.details.place)
  })

  if things.is_empty() { return }
  <p class="alert warning no-print" role="alert">
    "These things' own answers were lost. Give them again in the reply, or they'll get the answer for all: {@names.join("; ")}."
  </p>
}

// The answer is none while the thing has the one that's set for all.
view OwnAnswer(thing: Choice, answer: Answer?, known: List<BodyCard>, on.change: Answer?) {
  <select
    class="own-answer"
    aria-label="Answer for No. {Int(thing.id)}, {thing.listing.details.name}"
    value={option_for(answer)}
    on.change={on.change(answer_for(value))}
  >
    <option value="">"The answer for all"</option>
    <option value="accepted">"It's their job"</option>
    <option value="declined">"It isn't their job"</option>
    for body in known {
      <option value="{Int(body.id)}">"Ask {body.details.name}"</option>
    }
  </select>
}

fn option_for(answer: Answer?) -> Text {
  match answer {
    some(:accepted) => "accepted"
    some(:declined) => "declined"
    some(:referred(to)) => "{Int(to)}"
    some(:asked) | none => ""
  }
}

fn answer_for(option: Str) -> Answer? {
  match option {
    "accepted" => :accepted
    "declined" => :declined
    else => :referred(BodyId(try option.to_int()))
  }
}
