// Finds what's impossible in a trip's counts, and proposes the smallest repair. The server and the
// page both use this, so what a counter sees while typing is what the planner will be offered.
import ./loads { Sum, Sums, load_after }

// People whom the counter must have missed. `missed_ons` get on at the position `stop`, and
// `missed_offs` get off at the last stop.
pub data Repair { stop: Size = 0, missed_ons: Size = 0, missed_offs: Size = 0 }

pub fn Repair.is_needed(self) -> Bool { @missed_ons > 0 or @missed_offs > 0 }

// A repair that adds over a tenth to what was counted deserves a closer look.
pub fn Repair.is_large(self, counts: Sums) -> Bool {
  10 * (@missed_ons + @missed_offs) > loads.total_ons(counts) + loads.total_offs(counts)
}

// Who the repair adds, in words.
pub fn Repair.additions(self, stops: [Text]) -> List<Text> {
  var found = List<Text>()
  if @missed_ons > 0 {
    found.push("{@missed_ons.with_noun("missed boarding", "missed boardings")} at {stops[@stop]}")
  }

  if @missed_offs > 0 {
    found.push("{@missed_offs.with_noun("missed exit", "missed exits")} at {stops[stops.size - 1]}")
  }

  found
}

fn Repair.ons_at(self, stop: Int) -> Int {
  if stop == @stop { @missed_ons } else { 0 }
}

fn Repair.offs_at(self, stop: Int, stop_count: Int) -> Int {
  if stop == stop_count - 1 { @missed_offs } else { 0 }
}

// The load as the tram leaves a stop, once the repair's people have been added.
pub spec fn repaired_load(counts: [Sum], repair: Repair, stop: Int) -> Int {
  got_on = if repair.stop <= stop { repair.missed_ons } else { 0 }
  got_off = if stop == counts.size - 1 { repair.missed_offs } else { 0 }
  load_after(counts, stop) + got_on - got_off
}

// The trip never carries fewer than zero people, and ends empty.
pub spec fn is_possible(counts: [Sum], repair: Repair) -> Bool {
  repaired_load(counts, repair, counts.size - 1) == 0
    and every stop in 0..counts.size { repaired_load(counts, repair, stop) >= 0 }
}

pub fn propose(counts: Sums) -> Repair {
  claim is_possible(counts, result)

  // It adds just enough boardings to lift the lowest load to zero.
  claim result.missed_ons == 0
    or any stop in 0..counts.size { load_after(counts, stop) == -result.missed_ons }

  // They go where the load first fails.
  claim result.stop < counts.size
  claim every stop in 0..result.stop { load_after(counts, stop) >= 0 }
  claim (result.missed_ons > 0) == (load_after(counts, result.stop) < 0)

  // Counts that add up are left alone.
  claim if is_possible(counts, Repair {}) { result == Repair {} }

  counted = loads.loads(counts)
  missed_ons = max(0, -(counted.min() else never))
  Repair {
    stop: counted.find_where(load => load < 0) else 0,
    missed_ons,
    missed_offs: counted[counted.size - 1] + missed_ons,
  }
}

// Returns the load after each stop, with the repair's people added.
pub fn Repair.loads(self, counts: Sums) -> List<Int> {
  claim result.size == counts.size
  claim every stop in 0..counts.size { result[stop] == repaired_load(counts, self, stop) }

  var found = loads.loads(counts)
  for stop in @stop..found.size { found[stop] += @missed_ons }
  found[found.size - 1] -= @missed_offs
  found
}

// One stop of a repaired trip, as a sheet's table and the download show it.
pub data RepairedStop { counted: Sum, added_ons: Int, added_offs: Int, load: Int }

pub fn Repair.stops(self, counts: Sums) -> List<RepairedStop> {
  claim result.size == counts.size
  claim every at, row in result {
    row.counted == counts[at] and row.load == repaired_load(counts, self, at)
  }

  // A reader who adds up the people on each row gets the load that's beside them.
  claim every at, row in result {
    row.load
      == (if at == 0 { 0 } else { result[at - 1].load })
        + row.counted.ons
        + row.added_ons
        - row.counted.offs
        - row.added_offs
  }

  // Boardings are only added at the repair's stop, and exits only at the last.
  claim every at, row in result {
    row.added_ons == (if at == @stop { @missed_ons } else { 0 })
      and row.added_offs == (if at == counts.size - 1 { @missed_offs } else { 0 })
  }

  repaired = @loads(counts)
  List.filled_by(counts.size, at => RepairedStop {
    counted: counts[at],
    added_ons: @ons_at(at),
    added_offs: @offs_at(at, counts.size),
    load: repaired[at],
  })
}

// Take any other way of adding people, at any stops at all. If it keeps the load from going below
// zero, it adds at least as many boardings as the proposal does.
pub proof fn adds_fewest_boardings(counts: Sums, added_ons: [Size], added_offs: [Size]) {
  require added_ons.size == counts.size and added_offs.size == counts.size
  require every stop in 0..counts.size {
    load_after(counts, stop) + added_ons[..stop + 1].sum() - added_offs[..stop + 1].sum() >= 0
  }

  claim propose(counts).missed_ons <= added_ons.sum()
}

// A repair is offered just when some stop is marked as a fault, which is just when the counts are
// impossible as they stand.
pub proof fn is_needed_for_faults(counts: Sums) {
  claim propose(counts).is_needed() == not is_possible(counts, Repair {})
  claim propose(counts).is_needed()
    == any stop in 0..counts.size { loads.is_fault(loads.loads(counts), stop) }
}
