// What's true of every saved sheet, whichever release saved it. `State.invariants` tests this, and
// the claims that say `is_valid` rest on it.
import server/private_rows { Private }
import ../share/loads
import ../share/repair
import ./access
import ./sheet { Decision, Sheet, Version }
import ./state { State }

pub spec fn is_valid(db: State) -> Bool {
  every id: Text {
    if access.saved(db, id) is some(sheet) {
      db.lines.row(sheet.route.line_id) is some(line) and is_sound(sheet, line.stops.size)
    }
  }
}

pub proof fn new_state_is_valid() { claim is_valid(State {}) }

// Every version has figures for each stop, and every decision is about one of those versions. An
// accepted repair needn't be today's proposal, so that a later release may propose another way.
spec fn is_sound(sheet: Sheet, stop_count: Int) -> Bool {
  (every version in sheet.versions { version.figures.counts.size == stop_count })
    and every decision in sheet.decisions { fits(decision, sheet.versions) }
}

spec fn fits(decision: Decision, versions: [Version]) -> Bool {
  versions.get(decision.version - 1) is some(version)
    and if decision.verdict is :accepted(accepted) {
      repair.is_possible(loads.alone(version.figures.counts), accepted)
    }
}

// These two test the same at run time.
fn passes(sheet: Sheet, stop_count: Int) -> Bool {
  claim result == is_sound(sheet, stop_count)

  sheet.versions.all(version => version.figures.counts.size == stop_count)
    and sheet.decisions.all(decision => decision_passes(decision, sheet.versions))
}

fn decision_passes(decision: Decision, versions: [Version]) -> Bool {
  claim result == fits(decision, versions)
  claim never panics

  if not 1 <= decision.version <= versions.size { return false }
  :accepted(accepted) = decision.verdict else return true
  repaired = accepted.loads(loads.alone(versions[decision.version - 1].figures.counts))
  repaired.all(load => load >= 0) and repaired[repaired.size - 1] == 0
}

pub fn changed_sheets_are_sound(before: State, after: State) -> Bool {
  after.sheets.all_changes(before.sheets, (_, _, new_row) => {
    stored = new_row else return true
    sheet = stored.read(private_rows.read_as(stored.owner)) else never
    after.lines.get(sheet.route.line_id) is some(line) and passes(sheet, line.stops.size)
  })
}

pub fn lines_still_fit(before: State, after: State) -> Bool {
  after.lines.all_changes(
    before.lines,
    (_, was, now) => was is none or was?.stops.size == now?.stops.size,
  )
}
