// The line that says when a thing was last updated, for its card and its page.
import ../../src/listings { Listing }
import ./dates

pub view LastUpdated(listing: Listing) {
  if listing.updated is some(day) { <p class="updated">"Last updated {dates.written(day)}"</p> }
}
