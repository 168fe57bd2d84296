// A thing with a box to tick, as the screen for choosing things and its forms show it.
import ../../src/desk { WithdrawnThing }
import ../../src/listings { Listing }
import ../../src/records { ThingId }

pub data Choice { key id: ThingId, name: Text, place: Text = "", is_withdrawn: Bool = false }

pub fn listed(thing: Listing) -> Choice {
  Choice { id: thing.id, name: thing.details.name, place: thing.details.place }
}

pub fn taken_out(thing: WithdrawnThing) -> Choice {
  Choice { id: thing.id, name: thing.name, is_withdrawn: true }
}

pub view TickBox(thing: Choice, is_ticked: Bool, on.change: Bool) {
  <label class="tick">
    <input type="checkbox" checked={is_ticked} on.change={on.change(checked)}/>
    <span class="two-lines">
      {thing.name}
      if thing.is_withdrawn { " " <span class="badge warning">"Taken out"</span> }
      <small>
        "No. {Int(thing.id)}"
        if not thing.place.is_blank() { " · {thing.place}" }
      </small>
    </span>
  </label>
}
