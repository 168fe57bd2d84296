// The first screen, where a resident looks something up.
import icons { Icon }
import ../../share/kinds { Kind }
import ../../src/account
import ../../src/directory
import ../../src/listings { Listing }
import ../../src/parish
import ./finding
import ./last_updated { LastUpdated }
import ./layout { Shell }
import ./search_board { LooserMatches, SearchBoard }
import ./thing_forms { NewThingDialog }
import ./wording { KindIcon, StatusBadge }

view DirectoryScreen(edit search: Text = "", edit kind: Kind? = none) at "/" in Shell {
  live me = await Server.account.me()
  live parish = await Server.parish.details()
  live place = if @parish.name.is_blank() { "the parish" } else { @parish.name.trim() }
  live listings = await Server.directory.list()
  live found = finding.find(@listings, @search, @kind)
  var is_adding = false

  <SearchBoard
    title="Whose job is it?"
    blurb="Who looks after each lamp, hedge and drain in {@place}, going by what the authorities have replied."
    listings={@listings}
    search={edit @search}
    kind={edit @kind}
  />
  <div class="row">
    <p role="status" class="muted">{summary(@found.listings)}</p>
    <button class="ghost end no-print wide-only" on.click={Window.print()}>
      <Icon name={icons.printer}/>"Print for the noticeboard"
    </button>
    if @me is not none {
      <a class="button no-print" href="/letters/new?search={@search}&kind={@kind?.name else ""}">
        <Icon name={icons.list_checks}/>"One letter about many"
      </a>
      <button class="primary no-print" on.click={@is_adding = true}>
        <Icon name={icons.plus}/>"Add a thing"
      </button>
    }
  </div>
  if @listings.is_empty() {
    <p class="empty">"Nothing has been listed yet."</p>
  } else if @found.listings.is_empty() {
    <p class="empty">"Nothing matches. Try just the name of the road."</p>
  } else if @found.is_loose {
    <LooserMatches/>
  }
  <ul class="listings">
    for listing in @found.listings { <ListingCard listing={listing}/> }
  </ul>
  if @is_adding { <NewThingDialog on.close={@is_adding = false}/> }
}

fn summary(shown: [Listing]) -> Text {
  settled = shown.count(listing => listing.responsible is not none)
  "{shown.size.with_noun("thing", "things")}, {settled} with a contact"
}

view ListingCard(listing: Listing) {
  <li class="card">
    <div class="what">
      <span class="kind-icon"><KindIcon kind={listing.details.kind}/></span>
      <div>
        <h2><a href="/things/{Int(listing.id)}">{listing.details.name}</a></h2>
        <small>{listing.details.place}</small>
        <LastUpdated listing={listing}/>
      </div>
    </div>
    <div class="who">
      if listing.responsible is some(responsible) {
        <Icon name={icons.circle_check}/>
        <div>
          <strong>{responsible.name}</strong> <small>{responsible.contact.quickest()}</small>
        </div>
      } else {
        <span class="muted">"No contact yet"</span>
        <StatusBadge status={listing.status}/>
      }
    </div>
  </li>
}
