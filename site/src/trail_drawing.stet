// Draws each body as a box, with an arrow to the one that it points to. Arrows go down the left and
// up the right, so a runaround looks like the circle that it is.
import ../../src/trail { Stop }
import ./dates

pub view TrailDrawing(stops: List<Stop>) {
  <div class="trail" role="list">
    for row, stop in stops {
      <StopBox stop={stop} row={row}/>
      if stop.points_to is some(target) {
        <Arrow from={row} to={target} is_in_circle={stop.is_in_circle}/>
      }
    }
  </div>
}

view StopBox(stop: Stop, row: Int) {
  <div
    role="listitem"
    class="stop"
    class.accepts={stop.reply?.said is some(:accepted)}
    class.in-circle={stop.is_in_circle}
    class.silent={stop.reply is none}
    style.grid-row="{row + 1}"
  >
    <strong>{stop.name}</strong>
    if stop.is_in_circle { <span class="badge danger">"In the circle"</span> }
    if stop.reply is some(reply) {
      <p>
        match reply.said {
          :accepted => "It's our job"
          :referred(other) => "Ask {other}"
          else => "It isn't our job"
        }
        " · "
        <span class="muted">"{dates.written(reply.date)}"</span>
      </p>
    }
    if stop.awaited_since is some(date) {
      <p class="muted">"Asked on {dates.written(date)}, and hasn't replied since"</p>
    } else if stop.reply is none {
      <p class="muted">"Not asked yet"</p>
    }
  </div>
}

// An arrow spans the grid's rows from the top of one box to the top of the other. A longer one
// stands further out, so that they don't hide each other.
view Arrow(from: Int, to: Int, is_in_circle: Bool) {
  <div
    aria-hidden="true"
    class="arrow reach-{min((from - to).abs(), 3)}"
    class.down={to > from}
    class.up={to < from}
    class.in-circle={is_in_circle}
    style.grid-row-start="{min(from, to) + 1}"
    style.grid-row-end="{max(from, to) + 1}"
  ></div>
}
