// Finds the parts that make up a crew's trip.
import server/backend { User }
import ../share/loads { Sums }
import ../share/repair
import ./access
import ./crowding { Trip }
import ./roles { Role }
import ./sheet { Sheet }
import ./state { State }

// The ids of a trip's sheets, for each of its parts in turn.
pub data Roll { parts: List<List<Text>> }

// Returns none if the sheet is in no crew's trip, or the user is a counter.
pub fn roll(db: State, user: User, part: Sheet) -> Roll? {
  ids = access.crew_ids(db, user, part)
  if ids.is_empty() { return none }
  var parts = List.filled(part.figures().part.crew_size, List<Text>())
  for id in take ids {
    (_, other) = access.listed_sheet(db, user, id)
    parts[other.figures().part.number - 1].push(id)
  }

  Roll { parts }
}

// Returns the one sheet for each part, or none if a part is missing or doubled.
pub fn Roll.complete(self) -> List<Text>? {
  if @parts.all(ids => ids.size == 1) { @parts.map(ids => ids[0]) } else { none }
}

pub fn Roll.has_missing_part(self) -> Bool { @parts.any(ids => ids.is_empty()) }

// Has a sentence for each part that's missing or doubled.
pub fn Roll.gaps(self) -> List<Text> {
  var found = List<Text>()
  for i, ids in @parts {
    if ids.is_empty() { found.push("Part {i + 1} is missing.") }
    if ids.size > 1 {
      found.push("Part {i + 1} is doubled, with {ids.size} sheets waiting.")
    }
  }

  found
}

// Takes a complete trip's parts.
pub fn sums_of(db: State, user: User, ids: [Text]) -> Sums {
  loads.add_up(ids.map(id => access.listed_sheet(db, user, id).1.figures().counts))
}

// The sums and the repair of the trip that this part is in, if that's accepted or complete. A
// counter gets none.
pub fn trip_of(db: State, user: User, part: Sheet) -> Trip? {
  claim user.role >= Role.planner.rank() or result is none

  if part.verdict() is some(:accepted_in_crew(id)) {
    accepted = try access.acceptance(db, user, id)
    return Trip { counts: accepted.sums, repair: accepted.repair }
  }

  // This saves reading all of a trip's sheets when a part has been handed in many times over.
  waiting = db.sheets.count_by(it => it.waiting_crew, part.crew_key())
  if waiting != part.figures().part.crew_size { return none }
  sums = sums_of(db, user, try (try roll(db, user, part)).complete())
  Trip { repair: repair.propose(sums), counts: sums }
}
