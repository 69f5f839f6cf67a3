// What's true of every saved sheet, whichever release saved it. `State.invariants` tests this, and
// the claims that say `is_valid` rest on it.
import server/private_rows { Private }
import ../share/loads { Sums }
import ../share/repair { Repair }
import ./access
import ./sheet { CrewAcceptance, Decision, Sheet, Version }
import ./sheet_rules { inside }
import ./state { State }

pub spec fn is_valid(db: State) -> Bool {
  sheets_fit_lines(db) and sheets_fit_crews(db) and crews_are_possible(db)
}

spec fn sheets_fit_lines(db: State) -> Bool {
  every id: Text {
    if access.saved(db, id) is some(sheet) {
      db.lines.row(sheet.route.line_id) is some(line) and is_sound(sheet, line.stops.size)
    }
  }
}

spec fn sheets_fit_crews(db: State) -> Bool {
  every id: Text {
    if access.saved(db, id) is some(sheet) { has_its_acceptance(db, sheet) }
  }
}

spec fn crews_are_possible(db: State) -> Bool {
  every id: Text {
    if access.saved_acceptance(db, id) is some(crew) { repair.is_possible(crew.sums, crew.repair) }
  }
}

pub proof fn new_state_is_valid() { claim is_valid(State {}) }

// Every version has figures for each stop, and every decision is about one of those versions. An
// accepted repair needn't be today's proposal, so that a later release may propose another way.
spec fn is_sound(sheet: Sheet, stop_count: Int) -> Bool {
  (every version in sheet.versions { version.figures.counts.size == stop_count })
    and every decision in sheet.decisions { fits(decision, sheet.versions) }
}

spec fn fits(decision: Decision, versions: [Version]) -> Bool {
  versions.get(decision.version - 1) is some(version)
    and if decision.verdict is :accepted(accepted) {
      repair.is_possible(loads.as_sums(version.figures.counts), accepted)
    }
}

// If the sheet was last accepted in a crew, that acceptance has sums for each of its stops.
spec fn has_its_acceptance(db: State, sheet: Sheet) -> Bool {
  if sheet.decisions.last()?.verdict is some(:accepted_in_crew(id)) {
    access.saved_acceptance(db, id)?.sums.size == sheet.versions[0].figures.counts.size
  }
}

// The rest test the same at run time.
fn passes(sheet: Sheet, stop_count: Int) -> Bool {
  claim result == is_sound(sheet, stop_count)

  sheet.versions.all(version => version.figures.counts.size == stop_count)
    and sheet.decisions.all(decision => decision_passes(decision, sheet.versions))
}

fn decision_passes(decision: Decision, versions: [Version]) -> Bool {
  claim result == fits(decision, versions)
  claim never panics

  if not 1 <= decision.version <= versions.size { return false }
  :accepted(accepted) = decision.verdict else return true
  makes_possible(accepted, loads.alone(versions[decision.version - 1].figures.counts))
}

fn makes_possible(accepted: Repair, sums: Sums) -> Bool {
  claim result == repair.is_possible(sums, accepted)
  claim never panics

  repaired = accepted.loads(sums)
  repaired.all(load => load >= 0) and repaired[repaired.size - 1] == 0
}

fn fits_its_line(db: State, stored: Private<Sheet>) -> Bool {
  sheet = inside(stored)
  db.lines.get(sheet.route.line_id) is some(line) and passes(sheet, line.stops.size)
}

fn fits_its_crew(db: State, stored: Private<Sheet>) -> Bool {
  sheet = inside(stored)
  some(:accepted_in_crew(id)) = sheet.decisions.last()?.verdict else return true
  accepted = db.crew_acceptances.get(id) else return false
  inside(accepted).sums.size == sheet.versions[0].figures.counts.size
}

fn is_possible_crew(stored: Private<CrewAcceptance>) -> Bool {
  makes_possible(inside(stored).repair, inside(stored).sums)
}

pub fn changed_sheets_are_sound(before: State, after: State) -> Bool {
  after.sheets.all_changes(
    before.sheets,
    (_, _, now) => now is not some(stored) or fits_its_line(after, stored),
  )
}

pub fn accepted_crews_are_sound(before: State, after: State) -> Bool {
  after.crew_acceptances.all_changes(
    before.crew_acceptances,
    (_, _, now) => now is not some(stored) or is_possible_crew(stored),
  )
    and after.sheets.all_changes(
      before.sheets,
      (_, _, now) => now is not some(stored) or fits_its_crew(after, stored),
    )
}

pub fn lines_still_fit(before: State, after: State) -> Bool {
  after.lines.all_changes(
    before.lines,
    (_, was, now) => was is none or was?.stops.size == now?.stops.size,
  )
}

pub fn all_are_sound(db: State) -> Bool {
  claim if result { is_valid(db) }

  db.sheets.all()
      .keys()
      .all(
        id => db.sheets.get(id) is some(stored)
          and fits_its_line(db, stored)
          and fits_its_crew(db, stored)
      )
    and db.crew_acceptances.all()
      .keys()
      .all(id => db.crew_acceptances.get(id) is some(stored) and is_possible_crew(stored))
}
