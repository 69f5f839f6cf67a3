// How a saved sheet may change. `State.rules` holds every change to these. They're written apart
// from the code that makes the changes, so that one slip can't get into both.
import ../share/repair
import ./sheet { Decision, Sheet }

// All that was on the sheet is still there, as it was.
pub fn keeps_history(was: Sheet, now: Sheet) -> Bool {
  now.route == was.route
    and begins_with(now.versions, was.versions)
    and begins_with(now.decisions, was.decisions)
}

fn begins_with<T: Equal>(items: [T], start: [T]) -> Bool {
  start.size <= items.size and items[..start.size] == start
}

// The counter can neither correct nor withdraw a sheet while it's accepted.
pub fn respects_acceptance(was: Sheet, now: Sheet) -> Bool {
  was.status() != :accepted
    or (now.versions.size == was.versions.size and now.status() != :withdrawn)
}

// One change adds at most one decision. It's about the figures that were the latest beforehand, and
// it leaves them so. `was` is none for a new sheet.
pub fn decides_on_latest(was: Sheet?, now: Sheet) -> Bool {
  earlier = was else return now.decisions.is_empty()
  if now.decisions.size <= earlier.decisions.size { return true }
  now.decisions.size == earlier.decisions.size + 1
    and now.versions.size == earlier.versions.size
    and now.decisions[earlier.decisions.size].version == earlier.versions.size
}

// The decision that a change has added, if it has added any.
pub fn new_decision(was: Sheet?, now: Sheet) -> Decision? {
  now.decisions.get(was?.decisions.size else 0)
}

pub fn may_make(decision: Decision, user_id: Str, is_planner: Bool, counter_id: Str) -> Bool {
  if decision.by_id != user_id { return false }
  if decision.verdict is :withdrawn {
    user_id == counter_id
  } else {
    is_planner and user_id != counter_id
  }
}

pub fn accepts_the_proposal(decision: Decision, sheet: Sheet) -> Bool {
  :accepted(accepted) = decision.verdict else return true
  accepted == repair.propose(sheet.figures().counts)
}
