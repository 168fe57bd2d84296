// One thing: whose job it is, and how the parish knows.
import icons { Icon }
import ../../src/directory
import ../../src/listings { Listing }
import ../../src/records { ThingId }
import ./answer { Answer }
import ./casework_panel { CaseworkPanel }
import ./entry_forms { EnquiryDialog, ReplyDialog }
import ./history_list { HistoryList }
import ./layout { Shell }
import ./thing_forms { EditThingDialog }
import ./trail_drawing { TrailDrawing }

type Form = reply | enquiry | details

view ThingScreen(number: Int) at "/things/{number}" in Shell {
  live page = await Server.directory.thing(ThingId(number))
  live listing = @page.listing
  var open: Form? = none

  <title>{@listing.details.name}</title>
  <header>
    <Heading listing={@listing}/>
    if @page.casework is some(casework) {
      <div class="row no-print">
        if casework.may_correct {
          <button class="ghost" on.click={@open = :details}>
            <Icon name={icons.pencil}/>"Edit details"
          </button>
        }
        <button on.click={@open = :enquiry}>"Record an enquiry"</button>
        <button class="primary" on.click={@open = :reply}>"Record a reply"</button>
      </div>
    }
  </header>
  <Answer listing={@listing}/>
  if @page.casework is some(casework) { <CaseworkPanel casework={casework}/> }
  <div class="columns top">
    if not @page.stops.is_empty() {
      <section>
        <h2>"Where each body stands"</h2>
        <TrailDrawing stops={@page.stops}/>
      </section>
    }
    <section>
      <h2>"The correspondence"</h2>
      <HistoryList thing={@listing.id} shown={@page.history}/>
    </section>
  </div>
  match @open {
    some(:reply) => <ReplyDialog thing={@listing.id} on.close={@open = none}/>
    some(:enquiry) => <EnquiryDialog thing={@listing.id} on.close={@open = none}/>
    some(:details) => <EditThingDialog
      id={@listing.id}
      details={@listing.details}
      on.close={@open = none}
    />
    none => {}
  }
}

view Heading(listing: Listing) {
  live details = listing.details

  <hgroup>
    <h1>{@details.name}</h1>
    <p>
      "No. {Int(listing.id)} · {@details.kind.label}"
      if not @details.place.is_blank() { " · {@details.place}" }
    </p>
  </hgroup>
}
