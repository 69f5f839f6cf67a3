// Which waiting trips are routine, so that a planner may accept them without opening them.
import server/backend { User }
import ../share/loads { Sums }
import ../share/repair { Repair }
import ./access
import ./crews
import ./state { State }

// `ids` has the trip's single sheet, or each of its parts in order.
pub data RoutineTrip { ids: List<Text>, repair: Repair }

// The trip that this sheet is in, if that's routine. A counter gets none.
pub fn trip_of(db: State, user: User, id: Str) -> RoutineTrip? {
  if not access.is_planner(user) { return none }
  sheet = (try access.find_sheet(db, user, id)).sheet
  if sheet.status() != :waiting { return none }
  ids: List<Text> = if sheet.figures().part.is_alone() {
    [id]
  } else {
    try crews.complete_parts(db, user, sheet)
  }

  if ids.any(it => not access.listed_sheet(db, user, it).1.figures().note.is_blank()) {
    return none
  }

  sums = crews.sums_of(db, user, ids)
  proposed = repair.propose(sums)
  if has_warning(sums, proposed, access.line_of(db, sheet).capacity) { return none }
  RoutineTrip { ids, repair: proposed }
}

fn has_warning(sums: Sums, proposed: Repair, capacity: Int) -> Bool {
  proposed.is_large(sums) or proposed.loads(sums).any(load => load > capacity)
}
