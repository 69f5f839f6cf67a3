// The sheets that are waiting for a planner: which is next, and which are for the same trip.
import server/backend { User }
import ./access
import ./crews
import ./roles { Role }
import ./sheet { CrewKey, Sheet }
import ./sheet_rules { are_same_trip, status_of }
import ./state { State }

// Returns the id of the sheet that has waited longest, of those that this user may review. A trip
// with a missing part isn't ready for that.
pub fn next_to_review(db: State, user: User) -> Text? {
  if not access.is_planner(user) { return none }
  var skipped = Set<CrewKey>()
  for row in db.sheets.all_by(it => it.waiting_since) {
    stored = row.value()
    waiting = access.open(user, stored) else never
    if access.is_own(user, stored.owner) or skipped.has(waiting.crew_key()) { continue }
    roll = crews.roll(db, user, waiting) else return row.key()
    if not roll.has_missing_part() and not access.is_in_crew(db, user, waiting) { return row.key() }
    skipped.add(waiting.crew_key())
  }

  none
}

pub spec fn waits_for_trip(db: State, sheet: Sheet, id: Str) -> Bool {
  access.saved(db, id) is some(other)
    and status_of(other) is :waiting
    and are_same_trip(sheet, other)
}

// Returns the id of a sheet that's waiting for the same trip, apart from the trip's own. Only a
// planner may learn of one.
pub fn find_rival(db: State, user: User, sheet: Sheet, own_ids: Set<Text>) -> Text? {
  claim if result is some(id) {
    user.role >= Role.planner.rank() and waits_for_trip(db, sheet, id) and not own_ids.has(id)
  }

  claim if result is none and user.role >= Role.planner.rank() {
    every id: Text {
      if waits_for_trip(db, sheet, id) { own_ids.has(id) }
    }
  }

  if not access.is_planner(user) { return none }
  for row in db.sheets.all_with_key(it => it.waiting_trip, sheet.trip_key()) {
    invariant every id: Text {
      if waits_for_trip(db, sheet, id) { own_ids.has(id) or _rest.rows_left().has(id) }
    }

    if not own_ids.has(row.key()) { return row.key() }
  }

  none
}
