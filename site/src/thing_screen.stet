// One thing: whose job it is, and how the parish knows.
import icons { Icon }
import ../../src/directory
import ../../src/listings { Listing }
import ../../src/records { ThingId }
import ./answer { Answer }
import ./history_list { HistoryList }
import ./layout { Shell }
import ./thing_forms { EditThingDialog }

view ThingScreen(number: Int) at "/things/{number}" in Shell {
  live page = await Server.directory.thing(ThingId(number))
  live listing = @page.listing
  var is_editing = false

  <title>{@listing.details.name}</title>
  <header>
    <Heading listing={@listing}/>
    if @page.may_correct {
      <button class="ghost" on.click={@is_editing = true}>
        <Icon name={icons.pencil}/>"Edit details"
      </button>
    }
  </header>
  <Answer listing={@listing}/>
  <section>
    <h2>"The correspondence"</h2>
    <HistoryList thing={@listing.id} shown={@page.history}/>
  </section>
  if @is_editing {
    <EditThingDialog id={@listing.id} details={@listing.details} on.close={@is_editing = false}/>
  }
}

view Heading(listing: Listing) {
  live details = listing.details

  <hgroup>
    <h1>{@details.name}</h1>
    <p>
      "No. {Int(listing.id)} · {@details.kind.label}"
      if not @details.place.is_blank() { " · {@details.place}" }
    </p>
  </hgroup>
}
