// The sorts of thing that residents ask about.
pub table Kind | label: Str              | plural: Str {
  lamp         | "Street lamp"           | "Lamps"
  hedge        | "Hedge, tree or verge"  | "Hedges and trees"
  drain        | "Drain or ditch"        | "Drains"
  road         | "Road or pavement"      | "Roads"
  path         | "Footpath or stile"     | "Paths"
  sign         | "Sign"                  | "Signs"
  furniture    | "Bench, bin or shelter" | "Benches and bins"
  other        | "Something else"        | "Other"
}
