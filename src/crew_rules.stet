// How a crew's parts and its acceptance have to agree, for `State.rules`. Like those in
// sheet_rules.stet, these are written apart from the code that makes the changes.
import ../share/repair
import ./sheet { Sheet }
import ./sheet_rules { are_same_trip, inside, latest_figures, status_of }
import ./state { State }

// The id of the crew's acceptance that this sheet is accepted in.
pub fn acceptance_of(sheet: Sheet) -> Text? {
  if status_of(sheet) != :accepted { return none }
  if sheet.decisions.last()?.verdict is some(:accepted_in_crew(id)) { id } else { none }
}

pub fn add_up_their_parts(before: State, after: State) -> Bool {
  after.crew_acceptances.all_changes(before.crew_acceptances, (id, old_row, new_row) => {
    (none, some(stored)) = (old_row, new_row) else return true
    accepted = inside(stored)
    parts = accepted.parts.filter_map(it => sheet_in(after, it.id))
    if parts.size < 2 or parts.size != accepted.parts.size { return false }
    for i, part in parts {
      figures = latest_figures(part)
      is_right = acceptance_of(part) == id
        and part.versions.size == accepted.parts[i].version
        and are_same_trip(part, parts[0])
        and figures.part.number == i + 1
        and figures.part.crew_size == parts.size
        and figures.counts.size == accepted.sums.size
      if not is_right { return false }
    }

    for stop, sum in accepted.sums {
      counts = parts.map(part => latest_figures(part).counts[stop])
      if sum.ons != counts.sum(it => it.ons) or sum.offs != counts.sum(it => it.offs) {
        return false
      }
    }

    accepted.repair == repair.propose(accepted.sums)
  })
}

// A part only joins an acceptance as that's made. They all leave it at once, when one is returned
// and the others wait again.
pub fn stand_together(before: State, after: State) -> Bool {
  after.sheets.all_changes(before.sheets, (sheet_id, old_row, new_row) => {
    was = if old_row is some(stored) { acceptance_of(inside(stored)) } else { none }
    now = if new_row is some(stored) { acceptance_of(inside(stored)) } else { none }
    match (was, now) {
      (none, some(id)) => not before.crew_acceptances.has(id) and part_ids(after, id).has(sheet_id)
      (some(id), none) => {
        statuses = part_ids(before, id).map(it => sheet_in(after, it).map(status_of))
        statuses.count(it => it == :returned) == 1
          and statuses.count(it => it == :waiting) == statuses.size - 1
      }
      else => was == now
    }
  })
}

fn sheet_in(db: State, id: Str) -> Sheet? { db.sheets.get(id).map(stored => copy inside(stored)) }

fn part_ids(db: State, acceptance_id: Str) -> List<Text> {
  stored = db.crew_acceptances.get(acceptance_id) else return []
  inside(stored).parts.map(it => it.id)
}
