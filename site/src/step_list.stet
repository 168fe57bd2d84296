// What to do next about one thing, as the desk and the thing's own page show it.
import icons { Icon }
import time
import ../../src/desk { Case }
import ../../src/next_steps { Step }
import ../../src/runaround { Wait }
import ./dates
import ./draft_dialog { Errand }
import ./wording { joined }

// Authorities commonly promise an answer within 20 working days.
const days_to_reply = 28

fn days_waited(wait: Wait, today: time.Date) -> Int {
  Int(today.day_number()) - Int(wait.since.day_number())
}

pub fn is_overdue(wait: Wait, today: time.Date) -> Bool { days_waited(wait, today) > days_to_reply }

pub view StepList(case: Case, on.write: Errand) {
  <ul class="steps">
    for i, step in case.steps key i {
      <StepRow
        step={step}
        about={case.listing.details.name}
        on.write={on.write(Errand { thing: case.listing, step })}
      />
    }
    if case.steps.is_empty() {
      <li>
        <Icon name={icons.compass}/>
        if case.untried.is_empty() {
          <p>"There's no lead, and no listed body is left to ask. Could it be a landowner's?"</p>
        } else {
          <p>"There's no lead. Not yet asked: {joined(case.untried)}."</p>
        }
      </li>
    }
  </ul>
}

view StepRow(step: Step, about: Str, on.write) {
  live names = step.to.map(body => body.name)
  live first = @names.first() else ""

  <li>
    match step.purpose {
      :break_circle => {
        <Icon name={icons.refresh_cw} class="danger"/>
        <p>"{@names.join(" → ")} → " <strong>"back to {@first}"</strong></p>
      }
      :settle_claims => {
        <Icon name={icons.split} class="warning"/>
        <p><strong>{joined(@names)}</strong> " each say it's their job."</p>
      }
      :follow_referral(referrers) => {
        <Icon name={icons.arrow_right}/>
        <p>"Ask " <strong>{@first}</strong> ", as {joined(referrers)} suggested."</p>
      }
      :try_likely(count) => {
        <Icon name={icons.compass}/>
        <p>
          "Try "
          <strong>{@first}</strong>
          ", which looks after {count.with_noun("other thing", "other things")} of this kind."
        </p>
      }
      :chase(wait) => {
        <Icon name={icons.hourglass}/>
        <Waiting name={@first} wait={wait}/>
      }
    }
    <button
      class="small no-print"
      aria-label="Draft a letter to {joined(@names)} about {about}"
      on.click={on.write()}
    >
      "Draft a letter"
    </button>
  </li>
}

view Waiting(name: Str, wait: Wait) {
  live days = days_waited(wait, dates.today)

  <p>
    <strong>{name}</strong>
    if @days <= 0 { " was asked today" } else { " was asked {@days.with_noun("day", "days")} ago" }
    match wait.reminded {
      some(date) if date >= dates.today => ", and was last reminded today. "
      some(date) => ", and was last reminded on {dates.written(date)}. "
      none => ". "
    }
    if is_overdue(wait, dates.today) { <span class="badge warning">"Overdue"</span> }
  </p>
}
