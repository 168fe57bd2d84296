// The first screen, where a resident looks something up.
import ../../src/directory
import ./layout { Shell }

view DirectoryScreen() at "/" in Shell {
  live listings = await Server.directory.list()

  <h1>"Whose job is it?"</h1>
  if @listings.is_empty() { <p class="empty">"Nothing has been listed yet."</p> }
  <ul class="list">
    for listing in @listings { <li>{listing.details.name}</li> }
  </ul>
}
