// The words, colors and icons that the screens use for a thing's kind and status.
import icons { Icon }
import ../../share/kinds { Kind }
import ../../src/runaround { Status }

pub table status_label(status: Status) -> Str {
  :settled       => "Settled"
  :claimed_twice => "Claimed twice"
  :circle        => "Going in circles"
  :to_ask        => "Passed on"
  :waiting       => "Awaiting a reply"
  :dead_end      => "Nobody accepts it"
  :not_started   => "Not asked yet"
}

pub table status_meaning(status: Status) -> Str {
  :settled       => "One body alone has accepted the job."
  :claimed_twice => "More than one body says that this is its job, so none is given as the contact."
  :circle        => "Each body points to another, and the trail leads back to where it began."
  :to_ask        => "A reply points to a body that hasn't been asked yet."
  :waiting       => "The parish has asked, and is waiting to hear back."
  :dead_end      => "Everyone who has been asked has replied, and none of them accepts the job."
  :not_started   => "The parish hasn't asked anyone about this yet."
}

pub table status_tone(status: Status) -> Literal {
  :settled                 => "success"
  :circle or :dead_end     => "danger"
  :claimed_twice           => "warning"
  :to_ask                  => "hue-1"
  :waiting or :not_started => "quiet"
}

// As in "A, B and C".
pub fn joined(names: [Text]) -> Text {
  last = names.last() else return ""
  if names.size == 1 { last } else { "{names[..names.size - 1].join(", ")} and {last}" }
}

expect joined(["A"]) == "A" and joined(["A", "B", "C"]) == "A, B and C"

pub view StatusBadge(status: Status) {
  <span class="badge {status_tone(status)}">{status_label(status)}</span>
}

pub view KindIcon(kind: Kind) {
  match kind {
    :lamp => <Icon name={icons.lightbulb}/>
    :hedge => <Icon name={icons.tree_deciduous}/>
    :drain => <Icon name={icons.droplets}/>
    :road => <Icon name={icons.traffic_cone}/>
    :path => <Icon name={icons.footprints}/>
    :sign => <Icon name={icons.milestone}/>
    :furniture => <Icon name={icons.armchair}/>
    :other => <Icon name={icons.map_pin}/>
  }
}
