// What a counter writes down at each stop, and the load that follows from it.
import ./line { max_stops }

// No tram holds more, so a larger figure is a slip of the finger.
pub type People = Int where 0 <= it <= 2_000, "Enter a number from 0 to 2,000."

pub data Count { ons: People = 0, offs: People = 0 }

// One count for each stop, in the order that the tram reached them.
pub type Counts = List<Count> where 2 <= it.size <= max_stops, "A trip has from 2 to 200 stops."

pub const max_crew = 8

pub type CrewPeople = Int where 0 <= it <= max_crew * 2_000

// The ons and offs at all of a tram's doors. Riders board by one door and leave by another, so
// only these make a load.
pub data Sum { ons: CrewPeople = 0, offs: CrewPeople = 0 }

pub type Sums = List<Sum> where 2 <= it.size <= max_stops

pub spec fn as_sums(counts: [Count]) -> [Sum] {
  counts.map(count => Sum { ons: count.ons, offs: count.offs })
}

// The sums for a tram that one person counted.
pub fn alone(counts: Counts) -> Sums {
  claim result == as_sums(counts)
  claim never panics

  counts.map(count => Sum { ons: count.ons, offs: count.offs })
}

pub spec fn are_sums_of(sums: [Sum], parts: [Counts]) -> Bool {
  (every part in parts { part.size == sums.size }) and every stop, sum in sums {
    sum.ons == parts.sum(part => part[stop].ons) and sum.offs == parts.sum(part => part[stop].offs)
  }
}

// The sums for a tram that a crew counted.
pub fn add_up(parts: [Counts]) -> Sums {
  require 1 <= parts.size <= max_crew and parts.all(part => part.size == parts[0].size)

  claim are_sums_of(result, parts)

  List.filled_by(parts[0].size, stop => Sum {
    ons: parts.sum(part => part[stop].ons),
    offs: parts.sum(part => part[stop].offs),
  })
}

// How many people are aboard as the tram leaves a stop. The claims use this plain definition.
pub spec fn load_after(counts: [Sum], stop: Int) -> Int {
  counts[..stop + 1].sum(count => count.ons - count.offs)
}

// Returns the load after each stop. The last is who's left aboard when the trip is over.
pub fn loads(counts: Sums) -> List<Int> {
  claim result.size == counts.size
  claim every stop in 0..counts.size { result[stop] == load_after(counts, stop) }

  var found = List<Int>(), aboard = 0
  for count in counts {
    aboard += count.ons - count.offs
    found.push(aboard)
  }

  found
}

// Whether one of a trip's loads can't be right, because it's below zero or is left at the end.
pub fn is_fault(trip_loads: [Int], stop: Int) -> Bool {
  trip_loads[stop] < 0 or (stop == trip_loads.size - 1 and trip_loads[stop] != 0)
}

pub fn total_ons(counts: Sums) -> Int { counts.sum(count => count.ons) }
pub fn total_offs(counts: Sums) -> Int { counts.sum(count => count.offs) }
