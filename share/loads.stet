// What a counter writes down at each stop, and the load that follows from it.
import ./line { max_stops }

// No tram holds more, so a larger figure is a slip of the finger.
pub type People = Int where 0 <= it <= 2_000, "Enter a number from 0 to 2,000."

pub data Count { ons: People = 0, offs: People = 0 }

// One count for each stop, in the order that the tram reached them.
pub type Counts = List<Count> where 2 <= it.size <= max_stops, "A trip has from 2 to 200 stops."

// How many people are aboard as the tram leaves a stop. The claims use this plain definition.
pub spec fn load_after(counts: [Count], stop: Int) -> Int {
  counts[..stop + 1].sum(count => count.ons - count.offs)
}

// Returns the load after each stop. The last is who's left aboard when the trip is over.
pub fn loads(counts: Counts) -> List<Int> {
  claim result.size == counts.size
  claim every stop in 0..counts.size { result[stop] == load_after(counts, stop) }

  var found = List<Int>(), aboard = 0
  for count in counts {
    aboard += count.ons - count.offs
    found.push(aboard)
  }

  found
}

// Whether one of a trip's loads can't be right, because it's below zero or is left at the end.
pub fn is_fault(trip_loads: [Int], stop: Int) -> Bool {
  trip_loads[stop] < 0 or (stop == trip_loads.size - 1 and trip_loads[stop] != 0)
}

pub fn total_ons(counts: Counts) -> Int { counts.sum(count => count.ons) }
pub fn total_offs(counts: Counts) -> Int { counts.sum(count => count.offs) }
