// Adds up trips on one route, to find its busiest stretch. Stretch 0 is from the first stop to the
// second.
import ../share/loads { load_after }
import ../share/repair { repaired_load }
import ../share/repaired_trip { RepairedTrip }

// `total` is the sum of the trips' loads, and `repaired` is the part of that which repairs added.
pub data Stretch { total: Int = 0, repaired: Int = 0, highest: Int = 0 }

// `busiest` has the position of each stretch that ties for the highest total.
pub data Crowding { trip_count: Int, stretches: List<Stretch>, busiest: List<Int> }

// Every figure in `crowding` is right for these trips.
pub spec fn describes(crowding: Crowding, trips: [RepairedTrip]) -> Bool {
  Crowding { trip_count, stretches, busiest } = crowding
  trip_count == trips.size > 0
    and (every trip in trips { trip.counts.size == stretches.size + 1 })
    and (every at, stretch in stretches { describes_stretch(stretch, trips, at) })
    and not busiest.is_empty()
    and (every at in busiest { 0 <= at < stretches.size })
    // A stretch is called the busiest just when no other carried more people.
    and every at in 0..stretches.size {
      busiest.has(at)
        == every other in 0..stretches.size { carried(trips, other) <= carried(trips, at) }
    }
}

spec fn describes_stretch(stretch: Stretch, trips: [RepairedTrip], at: Int) -> Bool {
  stretch.total == carried(trips, at)
    and stretch.repaired == carried(trips, at) - trips.sum(trip => load_after(trip.counts, at))
    and stretch.highest >= 0
    and (every trip in trips { load_on(trip, at) <= stretch.highest })
    and (stretch.highest == 0 or any trip in trips { load_on(trip, at) == stretch.highest })
}

spec fn carried(trips: [RepairedTrip], at: Int) -> Int { trips.sum(trip => load_on(trip, at)) }
spec fn load_on(trip: RepairedTrip, at: Int) -> Int { repaired_load(trip.counts, trip.repair, at) }

// The sums of the trips that have been added so far. A large survey's trips don't all fit in a
// request's memory, so none of them is kept.
pub data Tally { trip_count: Int = 0, stretches: List<Stretch> = [] }

pub spec fn sums(tally: Tally, trips: [RepairedTrip]) -> Bool {
  tally.trip_count == trips.size
    and (every trip in trips { trip.counts.size == tally.stretches.size + 1 })
    and every at, stretch in tally.stretches { describes_stretch(stretch, trips, at) }
}

// All of the trips have to have the same stops.
pub fn Tally.add(edit self, trip: RepairedTrip) {
  require @trip_count == 0 or trip.counts.size == @stretches.size + 1

  claim every trips: [RepairedTrip] {
    if sums(old self, trips) { sums(self, trips + [trip]) }
  }

  if @trip_count == 0 { @stretches = List.filled(trip.counts.size - 1, Stretch {}) }
  @trip_count += 1
  (counted, repaired) = (loads.loads(trip.counts), trip.repair.loads(trip.counts))
  for at in 0..@stretches.size {
    edit stretch = @stretches[at]
    stretch.total += repaired[at]
    stretch.repaired += repaired[at] - counted[at]
    stretch.highest = max(stretch.highest, repaired[at])
  }
}

pub fn Tally.crowding(self) -> Crowding {
  require @trip_count > 0 and not @stretches.is_empty()

  claim every trips: [RepairedTrip] {
    if sums(self, trips) { describes(result, trips) }
  }

  Crowding { trip_count: @trip_count, stretches: @stretches, busiest: fullest(@stretches) }
}

fn fullest(stretches: [Stretch]) -> List<Int> {
  claim result.is_empty() == stretches.is_empty()
  claim every at in result { 0 <= at < stretches.size }
  claim every at in 0..stretches.size {
    result.has(at)
      == every other in 0..stretches.size { stretches[other].total <= stretches[at].total }
  }

  most = stretches.map(stretch => stretch.total).max()
  var found = List<Int>()
  for at, stretch in stretches {
    if stretch.total == most { found.push(at) }
  }

  found
}
