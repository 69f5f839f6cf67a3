// Finds the parts that make up a crew's trip.
import server/backend { User }
import ../share/loads { Sum, Sums }
import ./access
import ./lists
import ./roles { Role }
import ./sheet { Sheet }
import ./sheet_rules { latest_figures }
import ./state { State }

// The ids of a trip's sheets, for each of its parts in turn.
pub data Roll { parts: List<List<Text>> }

pub spec fn fills(db: State, part: Sheet, number: Int, id: Str) -> Bool {
  access.is_crewmate(db, part, id)
    and access.saved(db, id) is some(other)
    and latest_figures(other).part.number == number
}

// Returns none if the sheet is in no crew's trip, or the user is a counter.
pub fn roll(db: State, user: User, part: Sheet) -> Roll? {
  claim (result is not none)
    == (user.role >= Role.planner.rank() and any id: Text { access.is_crewmate(db, part, id) })
  claim if result is some(found) {
    found.parts.size == latest_figures(part).part.crew_size and every i, listed in found.parts {
      lists.are_distinct(listed) and every id: Text { listed.has(id) == fills(db, part, i + 1, id) }
    }
  }

  ids = access.crew_ids(db, user, part)
  if ids.is_empty() { return none }
  var parts = List.filled(part.figures().part.crew_size, List<Text>())
  for done, id in ids {
    invariant parts.size == latest_figures(part).part.crew_size
    invariant every i, listed in parts {
      lists.are_distinct(listed) and every other_id: Text {
        listed.has(other_id) == (ids[..done].has(other_id) and fills(db, part, i + 1, other_id))
      }
    }

    other = access.listed_sheet(db, user, id).sheet
    parts[other.figures().part.number - 1].push(id)
  }

  Roll { parts }
}

// Returns the one sheet for each part, or none if a part is missing or doubled.
pub fn Roll.complete(self) -> List<Text>? {
  if @parts.all(ids => ids.size == 1) { @parts.map(ids => ids[0]) } else { none }
}

pub fn Roll.has_missing_part(self) -> Bool { @parts.any(ids => ids.is_empty()) }

// Has a sentence for each part that's missing or doubled.
pub fn Roll.gaps(self) -> List<Text> {
  var found = List<Text>()
  for i, ids in @parts {
    if ids.is_empty() { found.push("Part {i + 1} is missing.") }
    if ids.size > 1 {
      found.push("Part {i + 1} is doubled, with {ids.size} sheets waiting.")
    }
  }

  found
}

// Each of these is the only sheet for its part of the trip.
pub spec fn are_parts_of(ids: [Text], db: State, part: Sheet) -> Bool {
  ids.size == latest_figures(part).part.crew_size and every i, listed in ids {
    every id: Text { fills(db, part, i + 1, id) == (id == listed) }
  }
}

// The ids of this part's trip, in order, if it's complete. A counter gets none.
pub fn complete_parts(db: State, user: User, part: Sheet) -> List<Text>? {
  claim if result is some(ids) {
    user.role >= Role.planner.rank() and are_parts_of(ids, db, part)
  }

  // This saves reading all of a trip's sheets when a part has been handed in many times over.
  sheet_count = db.sheets.count_by(it => it.crew, part.crew_key())
  if sheet_count != part.figures().part.crew_size { return none }
  (try roll(db, user, part)).complete()
}

// Each stop's sums are those of these sheets' latest figures.
pub spec fn are_sums_of(sums: [Sum], db: State, ids: [Text]) -> Bool {
  loads.are_sums_of(sums, ids.map(id => latest_figures(access.saved(db, id) else never).counts))
}

// Takes a complete trip's parts.
pub fn sums_of(db: State, user: User, ids: [Text]) -> Sums {
  claim are_sums_of(result, db, ids)

  loads.add_up(ids.map(id => access.listed_sheet(db, user, id).sheet.figures().counts))
}
