// What's impossible in a trip's counts, and what the repair does about it, in words.
import icons { Icon }
import ../../share/loads { Sums }
import ../../share/repair { Repair }
import ./words

pub fn faults(stops: [Text], counts: Sums) -> List<Text> {
  counted = loads.loads(counts)
  var found = List<Text>()
  if counted.find_where(load => load < 0) is some(first) {
    lowest = counted.min() else never
    later = if lowest < counted[first] { ", and later to {words.signed(lowest)}" } else { "" }
    found.push("The load drops to {words.signed(counted[first])} at {stops[first]}{later}.")
  }

  left = counted[counted.size - 1]
  if left > 0 {
    found.push("The trip ends with {words.people(left)} still aboard.")
  }

  if left < 0 { found.push("In all, {-left} more got off than got on.") }
  found
}

pub view Faults(stops: [Text], counts: Sums) {
  live found = faults(stops, counts)

  <ul class="findings">
    for fault in @found {
      <li><Icon name={icons.triangle_alert} class="danger"/>{fault}</li>
    }
    if @found.is_empty() {
      <li>
        <Icon name={icons.circle_check} class="success"/>
        "The load never goes below zero, and the tram ends empty."
      </li>
    }
  </ul>
}

pub view Additions(stops: [Text], counts: Sums, repair: Repair) {
  <ul class="findings">
    for addition in repair.additions(stops) {
      <li><Icon name={icons.circle_plus} class="warning"/><strong>{addition}</strong></li>
    }
  </ul>
  if repair.missed_ons > 0 and repair.stop == counts.size - 1 {
    <p class="muted">
      "They must have got on earlier, but the counts can't show where. So no stretch's load changes."
    </p>
  }
  if repair.is_large(counts) {
    <p class="alert warning">
      "This is a large repair. It adds more than 1 for every 10 ons and offs that were counted."
    </p>
  }
}
