// The first screen, where a resident looks something up.
import icons { Icon }
import ../../src/account
import ../../src/directory
import ./layout { Shell }
import ./thing_forms { NewThingDialog }

view DirectoryScreen() at "/" in Shell {
  live me = await Server.account.me()
  live listings = await Server.directory.list()
  var is_adding = false

  <header>
    <h1>"Whose job is it?"</h1>
    if @me is not none {
      <button class="primary" on.click={@is_adding = true}>
        <Icon name={icons.plus}/>"Add a thing"
      </button>
    }
  </header>
  if @listings.is_empty() { <p class="empty">"Nothing has been listed yet."</p> }
  <ul class="list">
    for listing in @listings {
      <li><a href="/things/{Int(listing.id)}">{listing.details.name}</a></li>
    }
  </ul>
  if @is_adding { <NewThingDialog on.close={@is_adding = false}/> }
}
