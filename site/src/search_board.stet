// The search box and the kinds, as the directory and the list for ticking both show them.
import ../../share/kinds { Kind }
import ../../src/listings { Listing }
import ./wording { KindIcon }

pub view SearchBoard(
  title: Str,
  blurb: Str,
  listings: List<Listing>,
  edit search: Text,
  edit kind: Kind?,
) {
  <div class="hero">
    <h1>{title}</h1>
    <p>{blurb}</p>
    <input
      type="search"
      class="search"
      aria-label="Search"
      placeholder="Try a road name, or “lamp”"
      value={edit @search}
    />
    <KindFilter listings={listings} chosen={edit @kind}/>
  </div>
}

pub view LooserMatches() {
  <p class="alert warning" role="status">
    "These are looser matches. Each word was looked for separately, so some may not be what you meant."
  </p>
}

view KindFilter(listings: List<Listing>, edit chosen: Kind?) {
  live kinds =
    Kind.all.filter(kind => kind == @chosen or listings.any(it => it.details.kind == kind))

  if @kinds.is_empty() { return }
  <div class="chips no-print" role="group" aria-label="Kind of thing">
    <button aria-pressed={@chosen is none} on.click={@chosen = none}>"All"</button>
    for kind in @kinds key kind {
      <button aria-pressed={@chosen == kind} on.click={@chosen = kind}>
        <KindIcon kind={kind}/>{kind.plural}
      </button>
    }
  </div>
}
