// The line that says when a thing was last updated, for its card and its page.
import time
import ../../src/listings { Listing }
import ./dates

// A printout is a resident's, so it has their date even where the council's is later.
pub view LastUpdated(listing: Listing) {
  live on_screen = listing.updated_for_council else listing.updated
  live differs = @on_screen != listing.updated

  if @on_screen is some(day) {
    <p class="updated" class.no-print={@differs}>{line(day)}</p>
  }
  if @differs and listing.updated is some(day) { <p class="updated print-only">{line(day)}</p> }
}

fn line(day: time.Date) -> Text { "Last updated {dates.written(day)}" }
