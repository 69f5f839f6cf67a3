// Who may see and do what. Queries and mutations get their rows from these functions, and don't
// test the user themselves. An export that's only for planners takes `Staff`.
import calls
import ../share/line { Line }
import ./state { State }

// Everyone who is signed in may see every line.
pub fn line(db: State, id: Str) -> Line {
  db.lines.get(id) else fail calls.not_found("There's no such line.")
}
