// The wording of a draft, for a next step or about many things, from what's on record.
import ../../share/naming
import ../../src/bulk_drafts { Brief, Topic }
import ../../src/next_steps { Addressee, Step }
import ../../src/records { ThingDetails }
import ./dates { written }
import ./wording { joined }

pub fn subject(thing: ThingDetails) -> Text { "Who is responsible: {described(thing)}" }

// `signature` is the writer's name and office.
pub fn text(step: Step, thing: ThingDetails, signature: Str) -> Text {
  paragraphs = [
    "Dear {joined(step.to.map(body => body.name))},",
    "The parish council is trying to establish who looks after the following: {described(thing)}.",
    request(step),
    "Yours faithfully,\n{signature}",
  ]

  paragraphs.join("\n\n")
}

fn described(thing: ThingDetails) -> Text { naming.described(thing.name, thing.place) }

const question = "Could you confirm whether it is your responsibility and, if it is not, tell us whom we should ask?"

fn request(step: Step) -> Text {
  match step.purpose {
    :break_circle => "We have been sent round in a circle:\n{referrals(step.to)}\n\nPlease agree between you whose responsibility it is, and let us know."
    :settle_claims => "More than one of you has accepted it:\n{claims(step.to)}\n\nPlease agree between you which of you residents should contact, and let us know."
    :follow_referral(referrers) => "{joined(referrers)} referred us to you. {question}"
    :try_likely(_) => "You look after similar things in the parish. {question}"
    :chase(wait) => "We asked you about this on {written(wait.since)}, and have no record of a reply since. {question}"
  }
}

fn referrals(circle: [Addressee]) -> Text {
  var lines = List<Text>()
  for i, body in circle {
    lines.push("- {body.name} referred us to {circle[(i + 1) % circle.size].name}{citation(body)}.")
  }

  lines.join("\n")
}

fn claims(claimants: [Addressee]) -> Text {
  claimants.map(body => "- {body.name} accepted it{citation(body)}.").join("\n")
}

// Enough for a body to find its own reply.
fn citation(body: Addressee) -> Text {
  date = body.replied else return ""
  reference = if body.reference.is_blank() { "" } else { " (reference {body.reference})" }
  " on {written(date)}{reference}"
}

// ## One draft about many things

pub fn bulk_subject(brief: Brief) -> Text {
  if brief.topics is [only] { return subject(only.details) }
  "Who is responsible: {brief.topics.size} things in the parish"
}

pub fn bulk_text(brief: Brief, signature: Str) -> Text {
  paragraphs = [
    "Dear {brief.name},",
    "The parish council is trying to establish who looks after the following:",
    brief.topics.map(topic_line).join("\n"),
    if brief.topics.size == 1 {
      Text(question)
    } else {
      "Could you confirm which of these are your responsibility and, for any that are not, tell us whom we should ask?"
    },
    "Yours faithfully,\n{signature}",
  ]

  paragraphs.join("\n\n")
}

fn topic_line(topic: Topic) -> Text {
  line = "- {naming.numbered(Int(topic.id), topic.details.name, topic.details.place)}."
  match topic.lead {
    :awaited(since) =>
      "{line} We asked you on {written(since)}, and have no record of a reply since."
    :referred(referrers) => "{line} {joined(referrers)} referred us to you."
    :no_lead => line
  }
}
