// Which waiting trips are routine, so that a planner may accept them without opening them.
import server/backend { User }
import ../share/loads { Sum, Sums }
import ../share/repair { Repair, repaired_load }
import ../share/repaired_trip { RepairedTrip }
import ./access
import ./crews
import ./review_queue
import ./roles { Role }
import ./sheet { Sheet }
import ./sheet_rules { latest_figures, status_of }
import ./state { State }
import ./trips

// These sheets are one whole trip, and it's routine.
pub spec fn is_routine(db: State, ids: [Text]) -> Bool {
  ids.size > 0
    and access.saved(db, ids[0]) is some(first)
    and ids.size == latest_figures(first).part.crew_size
    and (ids.size == 1 or crews.are_parts_of(ids, db, first))
    and (every id in ids { waits_with_no_note_or_return(db, id) })
    and (every id: Text {
      if review_queue.waits_for_trip(db, first, id) { ids.has(id) }
    })
    and db.lines.row(first.route.line_id) is some(line)
    and any sums: Sums {
      crews.are_sums_of(sums, db, ids) and is_plausible(sums, repair.propose(sums), line.capacity)
    }
}

spec fn waits_with_no_note_or_return(db: State, id: Str) -> Bool {
  access.saved(db, id) is some(sheet)
    and status_of(sheet) is :waiting
    and has_no_note_or_return(sheet)
}

spec fn has_no_note_or_return(sheet: Sheet) -> Bool {
  latest_figures(sheet).note.is_blank()
    and every decision in sheet.decisions { decision.verdict is not :returned(_) }
}

// Somebody was counted, the repair adds at most a tenth to that, and the tram is then never
// overfull.
spec fn is_plausible(sums: [Sum], proposed: Repair, capacity: Int) -> Bool {
  (any sum in sums { sum.ons > 0 or sum.offs > 0 })
    and 10 * (proposed.missed_ons + proposed.missed_offs)
      <= sums.sum(it => it.ons) + sums.sum(it => it.offs)
    and every stop in 0..sums.size { repaired_load(sums, proposed, stop) <= capacity }
}

// `ids` has the trip's single sheet, or each of its parts in order.
pub data RoutineTrip { ids: List<Text>, repair: Repair }

// The trip that this sheet is in, if that's routine. A counter gets none.
pub fn find(db: State, user: User, id: Str) -> RoutineTrip? {
  claim if result is some(found) {
    user.role >= Role.planner.rank() and found.ids.has(id) and is_routine(db, found.ids)
  }

  claim if user.role >= Role.planner.rank() and is_routine(db, [id]) { result is not none }

  if not access.is_planner(user) { return none }
  sheet = (try access.find_sheet(db, user, id)).sheet
  if sheet.status() != :waiting { return none }
  ids = try trips.sheet_ids(db, user, id, sheet)
  prove ids[sheet.figures().part.number - 1] == id
  if review_queue.find_rival(db, user, sheet, Set.of(ids)) is not none { return none }
  if ids.any(it => has_note_or_return(access.listed_sheet(db, user, it).sheet)) { return none }

  whole = trips.proposed(db, user, ids)
  prove every other: Sums {
    if crews.are_sums_of(other, db, ids) { other == whole.counts }
  }

  if has_doubtful_figures(whole, access.line_of(db, sheet).capacity) { return none }
  RoutineTrip { ids, repair: whole.repair }
}

fn has_note_or_return(sheet: Sheet) -> Bool {
  claim result == not has_no_note_or_return(sheet)

  not sheet.figures().note.is_blank() or sheet.was_ever_returned()
}

fn has_doubtful_figures(whole: RepairedTrip, capacity: Int) -> Bool {
  claim result == not is_plausible(whole.counts, whole.repair, capacity)

  whole.counts.all(sum => sum == Sum {})
    or whole.repair.is_large(whole.counts)
    or whole.repair.loads(whole.counts).any(load => load > capacity)
}
