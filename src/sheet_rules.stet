// How a saved sheet may change. `State.rules` holds every change to these.
import ./sheet { Sheet }

// All that was on the sheet is still there, as it was.
pub fn keeps_history(was: Sheet, now: Sheet) -> Bool {
  now.route == was.route and begins_with(now.versions, was.versions)
}

fn begins_with<T: Equal>(items: [T], start: [T]) -> Bool {
  start.size <= items.size and items[..start.size] == start
}
