// How saved sheets may change, for `State.rules`. These are written apart from the code that makes
// the changes, so that one slip can't get into both. That's why they call none of Sheet's methods.
import server/private_rows { Private }
import ../share/loads
import ../share/repair
import ../share/review { Standing, Status }
import ../share/trip { Figures }
import ./sheet { Decision, Sheet }
import ./state { State }

// A sheet waits until someone decides on its latest version, and then the last decision stands.
pub fn status_of(sheet: Sheet) -> Status {
  decision = sheet.decisions.last() else return :waiting
  match decision.verdict {
    _ if decision.version != sheet.versions.size => :waiting
    :accepted(_) | :accepted_in_crew(_) => :accepted
    :returned(_) => :returned
    :withdrawn => :withdrawn
    :reopened => :waiting
  }
}

pub fn latest_figures(sheet: Sheet) -> read Figures { (sheet.versions.last() else never).figures }

pub spec fn setbacks_of(sheet: Sheet) -> [Decision] {
  sheet.decisions.filter(decision => decision.verdict is :returned(_) | :withdrawn)
}

// The sheet has the version and the status that someone saw, and hasn't been reopened since.
pub spec fn is_as_seen(sheet: Sheet, seen: Standing) -> Bool {
  sheet.versions.size == seen.version
    and status_of(sheet) == seen.status
    and sheet.decisions.count(decision => decision.verdict is :reopened) == seen.reopenings
}

// `now` is `was` with this one decision added.
pub spec fn adds_decision(was: Sheet, now: Sheet, decision: Decision) -> Bool {
  identical((now.route, now.versions), (was.route, was.versions))
    and now.decisions == was.decisions + [decision]
}

pub fn are_same_trip(a: Sheet, b: Sheet) -> Bool {
  a.route == b.route
    and latest_figures(a).date == latest_figures(b).date
    and latest_figures(a).departure == latest_figures(b).departure
}

// `part` is in a crew's trip, and `other` is in the same one.
pub spec fn are_crewmates(part: Sheet, other: Sheet) -> Bool {
  status_of(part) is :waiting | :accepted
    and status_of(other) == status_of(part)
    and are_same_trip(part, other)
    and latest_figures(other).part.crew_size == latest_figures(part).part.crew_size > 1
}

// No sheet is removed, and all that was on one is still there, as it was.
pub fn keep_history(before: State, after: State) -> Bool {
  after.sheets.all_changes(before.sheets, (_, old_row, new_row) => {
    old_stored = old_row else return true
    new_stored = new_row else return false
    (was, now) = (inside(old_stored), inside(new_stored))
    new_stored.owner == old_stored.owner
      and now.route == was.route
      and begins_with(now.versions, was.versions)
      and begins_with(now.decisions, was.decisions)
  })
}

pub fn get_figures_from(user_id: Str, before: State, after: State) -> Bool {
  after.sheets.all_new_values(
    before.sheets,
    row => (row.owner, inside(row).versions.size),
    ((counter_id, _)) => counter_id == user_id,
  )
}

// A version has at most three decisions, by `are_decided_in_order`, and two more each time that a
// planner reopens it. So a counter can't make a sheet any larger than this allows.
// One that was saved with more versions can still be decided on.
pub fn stay_small(before: State, after: State) -> Bool {
  after.sheets.all_new_values(before.sheets, row => inside(row).versions.size, size => size <= 100)
}

pub fn fit_their_lines(before: State, after: State) -> Bool {
  after.sheets.all_new_values(
    before.sheets,
    row => (copy inside(row).route.line_id, latest_figures(inside(row)).counts.size),
    ((line_id, stop_count)) => after.lines.get(line_id) is some(line)
      and line.stops.size == stop_count,
  )
}

// The counter can neither correct nor withdraw a sheet while it's accepted.
pub fn respect_acceptance(before: State, after: State) -> Bool {
  every_edit(before, after, (_, old_sheet, now) => {
    was = old_sheet else return true
    status_of(was) != :accepted
      or (now.versions.size == was.versions.size and status_of(now) != :withdrawn)
  })
}

// One change adds at most one decision to a sheet. It's about the figures that were the latest
// beforehand, and it leaves them so.
pub fn are_decided_on_latest(before: State, after: State) -> Bool {
  every_edit(before, after, (_, old_sheet, now) => {
    was = old_sheet else return now.decisions.is_empty()
    decision = new_decision(old_sheet, now) else return true
    now.decisions.size == was.decisions.size + 1
      and now.versions.size == was.versions.size
      and decision.version == was.versions.size
  })
}

// A version only comes back to a status by being reopened, which only an accepted part can be. A
// `Standing` counts those times, so it can't be seen twice.
pub fn are_decided_in_order(before: State, after: State) -> Bool {
  every_edit(before, after, (_, old_sheet, now) => {
    was = old_sheet else return true
    decision = new_decision(old_sheet, now) else return true
    match decision.verdict {
      :accepted(_) | :accepted_in_crew(_) => status_of(was) is :waiting
      :returned(_) => status_of(was) is :waiting | :accepted
      :withdrawn => status_of(was) is :waiting | :returned
      :reopened => status_of(was) is :accepted and latest_figures(was).part.crew_size > 1
    }
  })
}

pub fn may_be_decided_by(user_id: Str, is_planner: Bool, before: State, after: State) -> Bool {
  every_edit(before, after, (counter_id, old_sheet, now) => {
    decision = new_decision(old_sheet, now) else return true
    if decision.by_id != user_id { return false }
    if decision.verdict is :withdrawn {
      user_id == counter_id
    } else {
      is_planner and user_id != counter_id
    }
  })
}

// A part has no repair of its own.
pub fn are_repaired_as_proposed(before: State, after: State) -> Bool {
  every_edit(before, after, (_, old_sheet, now) => {
    decision = new_decision(old_sheet, now) else return true
    :accepted(accepted) = decision.verdict else return true
    latest_figures(now).part.crew_size == 1
      and accepted == repair.propose(loads.alone(latest_figures(now).counts))
  })
}

// Tests each sheet that was added or edited, given its counter's id and how it was and is.
fn every_edit(before: State, after: State, is_right: fn(Str, Sheet?, Sheet) -> Bool) -> Bool {
  after.sheets.all_changes(before.sheets, (_, old_row, new_row) => {
    now = new_row else return true
    is_right(now.owner, old_row.map(row => copy inside(row)), inside(now))
  })
}

fn new_decision(was: Sheet?, now: Sheet) -> Decision? {
  now.decisions.get(was?.decisions.size else 0)
}

fn begins_with<T: Equal>(items: [T], start: [T]) -> Bool {
  start.size <= items.size and items[..start.size] == start
}

// The claim in main.stet stops anything but `State.rules` and `State.invariants` from reaching
// this.
pub fn inside<T>(stored: Private<T>) -> read T {
  from stored

  stored.read(private_rows.read_as(stored.owner)) else never
}
