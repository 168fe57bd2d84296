// A thing with a box to tick, as the screen for choosing things and its forms show it.
import ../../src/desk { Choice }

pub view TickBox(thing: Choice, is_ticked: Bool, on.change: Bool) {
  live details = thing.listing.details

  <label class="tick">
    <input type="checkbox" checked={is_ticked} on.change={on.change(checked)}/>
    <span class="two-lines">
      {@details.name}
      if thing.is_withdrawn { " " <span class="badge warning">"Taken out"</span> }
      <small>
        "No. {Int(thing.id)}"
        if not @details.place.is_blank() { " · {@details.place}" }
      </small>
    </span>
  </label>
}
