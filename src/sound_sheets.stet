// What's true of every saved sheet, whichever release saved it. `State.invariants` tests this, and
// the claims that say `is_valid` rest on it.
import server/private_rows { Private }
import ../share/loads { Sums }
import ../share/repair { Repair }
import ./access
import ./sheet { Decision, Sheet, Version }
import ./state { State }

pub spec fn is_valid(db: State) -> Bool {
  every id: Text {
    if access.saved(db, id) is some(sheet) {
      db.lines.row(sheet.route.line_id) is some(line) and is_sound(db, sheet, line.stops.size)
    }
  }
}

pub proof fn new_state_is_valid() { claim is_valid(State {}) }

// Every version has figures for each stop, and every decision is about one of those versions. An
// accepted repair needn't be today's proposal, so that a later release may propose another way.
spec fn is_sound(db: State, sheet: Sheet, stop_count: Int) -> Bool {
  (every version in sheet.versions { version.figures.counts.size == stop_count })
    and every decision in sheet.decisions { fits(db, decision, sheet.versions) }
}

spec fn fits(db: State, decision: Decision, versions: [Version]) -> Bool {
  versions.get(decision.version - 1) is some(version) and match decision.verdict {
    :accepted(accepted) => repair.is_possible(loads.alone(version.figures.counts), accepted)
    :accepted_in_crew(id) => access.saved_acceptance(db, id) is some(crew)
      and crew.sums.size == version.figures.counts.size
      and repair.is_possible(crew.sums, crew.repair)
    else => true
  }
}

// These test the same at run time.
fn passes(db: State, sheet: Sheet, stop_count: Int) -> Bool {
  claim result == is_sound(db, sheet, stop_count)

  sheet.versions.all(version => version.figures.counts.size == stop_count)
    and sheet.decisions.all(decision => decision_passes(db, decision, sheet.versions))
}

fn decision_passes(db: State, decision: Decision, versions: [Version]) -> Bool {
  claim result == fits(db, decision, versions)
  claim never panics

  if not 1 <= decision.version <= versions.size { return false }
  counts = versions[decision.version - 1].figures.counts
  match decision.verdict {
    :accepted(accepted) => makes_possible(accepted, loads.alone(counts))
    :accepted_in_crew(id) => {
      stored = db.crew_acceptances.get(id) else return false
      crew = stored.read(private_rows.read_as(stored.owner)) else never
      crew.sums.size == counts.size and makes_possible(crew.repair, crew.sums)
    }
    else => true
  }
}

fn makes_possible(accepted: Repair, sums: Sums) -> Bool {
  claim result == repair.is_possible(sums, accepted)
  claim never panics

  repaired = accepted.loads(sums)
  repaired.all(load => load >= 0) and repaired[repaired.size - 1] == 0
}

pub fn changed_sheets_are_sound(before: State, after: State) -> Bool {
  after.sheets.all_changes(before.sheets, (_, _, new_row) => {
    stored = new_row else return true
    sheet = stored.read(private_rows.read_as(stored.owner)) else never
    after.lines.get(sheet.route.line_id) is some(line) and passes(after, sheet, line.stops.size)
  })
}

pub fn lines_still_fit(before: State, after: State) -> Bool {
  after.lines.all_changes(
    before.lines,
    (_, was, now) => was is none or was?.stops.size == now?.stops.size,
  )
}
