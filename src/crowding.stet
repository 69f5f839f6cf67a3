// Adds up trips on one route, to find its busiest stretch. Stretch 0 is from the first stop to the
// second.
import ../share/loads { Counts }
import ../share/repair { Repair, repaired_load }

pub data Trip { counts: Counts, repair: Repair }

// `total` is the sum of the trips' loads, and `repaired` is the part of that which repairs added.
pub data Stretch { total: Int = 0, repaired: Int = 0, highest: Int = 0 }

// `busiest` has the position of each stretch that ties for the highest total.
pub data Crowding { trip_count: Int, stretches: List<Stretch>, busiest: List<Int> }

// There has to be a trip, and all of them have to have the same stops.
pub fn add_up(trips: [Trip]) -> Crowding {
  require not trips.is_empty()
  require every trip in trips { trip.counts.size == trips[0].counts.size }

  claim result.trip_count == trips.size and result.stretches.size == trips[0].counts.size - 1
  claim every at in 0..result.stretches.size { result.stretches[at].total == carried(trips, at) }

  // A stretch is called the busiest just when no other carried more people.
  claim every at in 0..result.stretches.size {
    result.busiest.has(at)
      == every other in 0..result.stretches.size { carried(trips, other) <= carried(trips, at) }
  }

  stretches = sum_stretches(trips)
  Crowding { trip_count: trips.size, busiest: fullest(stretches), stretches }
}

spec fn carried(trips: [Trip], at: Int) -> Int {
  trips.sum(trip => repaired_load(trip.counts, trip.repair, at))
}

fn sum_stretches(trips: [Trip]) -> List<Stretch> {
  require not trips.is_empty()
  require every trip in trips { trip.counts.size == trips[0].counts.size }
  claim result.size == trips[0].counts.size - 1
  claim every at in 0..result.size { result[at].total == carried(trips, at) }

  var stretches = List.filled(trips[0].counts.size - 1, Stretch {})
  for trip in trips {
    (counted, repaired) = (loads.loads(trip.counts), trip.repair.loads(trip.counts))
    for at in 0..stretches.size {
      edit stretch = stretches[at]
      stretch.total += repaired[at]
      stretch.repaired += repaired[at] - counted[at]
      stretch.highest = max(stretch.highest, repaired[at])
    }
  }

  stretches
}

fn fullest(stretches: [Stretch]) -> List<Int> {
  claim every at in 0..stretches.size {
    result.has(at)
      == every other in 0..stretches.size { stretches[other].total <= stretches[at].total }
  }

  most = stretches.map(stretch => stretch.total).max()
  var found = List<Int>()
  for at, stretch in stretches {
    if stretch.total == most { found.push(at) }
  }

  found
}
