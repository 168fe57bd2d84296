// One thing: whose job it is, and how the parish knows.
import icons { Icon }
import widgets/menus
import ../../src/desk { Casework }
import ../../src/directory
import ../../src/listings { Listing }
import ../../src/records { ThingId }
import ../../src/things
import ./contact_panel { ContactPanel }
import ./casework_panel { CaseworkPanel }
import ./entry_forms { EnquiryDialog, ReplyDialog }
import ./history_list { HistoryList }
import ./last_updated { LastUpdated }
import ./layout { Shell }
import ./thing_forms { EditThingDialog }
import ./trail_drawing { TrailDrawing }

type Form = reply | enquiry | details

view ThingScreen(number: Int) at "/things/{number}" in Shell {
  live page = await Server.directory.thing(ThingId(number))
  live listing = @page.listing
  var open: Form? = none

  <title>{@listing.details.name}</title>
  <header class="thing-header">
    <Heading listing={@listing}/>
    if @page.casework is some(casework) { <Toolbar casework={casework} on.open={@open = value}/> }
  </header>
  if @page.casework?.is_withdrawn == true {
    <p class="alert warning">
      "The clerk has taken this out of the directory, so residents can't see it."
    </p>
  } else {
    <ContactPanel listing={@listing}/>
  }
  if @page.casework is some(casework) { <CaseworkPanel casework={casework}/> }
  <div class="columns top">
    if not @page.stops.is_empty() {
      <section>
        <h2>"Where each body stands"</h2>
        <TrailDrawing stops={@page.stops}/>
      </section>
    }
    <section>
      <h2>"The correspondence"</h2>
      <HistoryList thing={@listing.id} shown={@page.history}/>
    </section>
  </div>
  match @open {
    some(:reply) => <ReplyDialog thing={@listing.id} on.close={@open = none}/>
    some(:enquiry) => <EnquiryDialog thing={@listing.id} on.close={@open = none}/>
    some(:details) => <EditThingDialog
      id={@listing.id}
      details={@listing.details}
      may_rename={@page.casework?.may_rename == true}
      on.close={@open = none}
    />
    none => {}
  }
}

view Toolbar(casework: Casework, on.open: Form) {
  <div class="row no-print">
    if not casework.is_withdrawn {
      <button class="primary" on.click={on.open(:reply)}>"Record a reply"</button>
      <button on.click={on.open(:enquiry)}>"Record an enquiry"</button>
    }
    if casework.may_correct {
      <menus.Menu class="ghost icon" aria-label="More">
        view label() { <Icon name={icons.ellipsis}/> }
        <menus.MenuItem on.click={on.open(:details)}>"Edit details"</menus.MenuItem>
        if casework.may_withdraw {
          <menus.MenuItem
            on.click={
              await Server.things.set_withdrawn(casework.case.id, not casework.is_withdrawn)
            }
          >
            if casework.is_withdrawn {
              "Put back in the directory"
            } else {
              "Take out of the directory"
            }
          </menus.MenuItem>
        }
      </menus.Menu>
    }
  </div>
}

view Heading(listing: Listing) {
  live details = listing.details

  <hgroup>
    <a class="back no-print" href="/"><Icon name={icons.arrow_left}/>"All things"</a>
    <h1>{@details.name}</h1>
    <p>
      "No. {Int(listing.id)} · {@details.kind.label}"
      if not @details.place.is_blank() { " · {@details.place}" }
    </p>
    <LastUpdated listing={listing}/>
  </hgroup>
}
