// Giving a thing its own answer in a reply about many, and naming those that have lost theirs.
import ../../share/naming { numbered }
import ../../src/bodies { BodyCard }
import ../../src/bulk_letters { Answer }
import ../../src/desk { Choice }
import ../../src/records { BodyId }

pub view LostAnswers(things: List<Choice>) {
  live names = things.map(thing => {
    numbered(Int(thing.id), thing.listing.details.name, thing.listing.details.place)
  })

  if things.is_empty() { return }
  <p class="alert warning no-print" role="alert">
    "These things' own answers were lost. Give them again in the reply, or they'll get the answer for all: {@names.join("; ")}."
  </p>
}

// The answer is none while the thing has the one that's set for all.
pub view OwnAnswer(thing: Choice, answer: Answer?, known: List<BodyCard>, on.change: Answer?) {
  <select
    class="own-answer"
    aria-label="Answer for No. {Int(thing.id)}, {thing.listing.details.name}"
    value={option_for(answer)}
    on.change={on.change(answer_for(value))}
  >
    <option value="">"The answer for all"</option>
    <option value="accepted">"It's their job"</option>
    <option value="declined">"It isn't their job"</option>
    for body in known {
      <option value="{Int(body.id)}">"Ask {body.details.name}"</option>
    }
  </select>
}

fn option_for(answer: Answer?) -> Text {
  match answer {
    some(:accepted) => "accepted"
    some(:declined) => "declined"
    some(:referred(to)) => "{Int(to)}"
    some(:asked) | none => ""
  }
}

fn answer_for(option: Str) -> Answer? {
  match option {
    "accepted" => :accepted
    "declined" => :declined
    else => :referred(BodyId(try option.to_int()))
  }
}
