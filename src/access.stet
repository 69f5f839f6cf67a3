// Who may see and do what. Queries and mutations get their rows from these functions, and don't
// test the user themselves. An export that's only for planners takes `Staff`.
import calls
import server/backend { User }
import server/private_rows { Private }
import ../share/line { Line }
import ./roles { Role }
import ./sheet { Sheet }
import ./state { State }

// Everyone who is signed in may see every line.
pub fn line(db: State, id: Str) -> Line {
  db.lines.get(id) else fail calls.not_found("There's no such line.")
}

pub fn is_planner(user: User) -> Bool { user.role >= Role.planner.rank() }

// No query or mutation has any other way to look inside a sheet, as main.stet claims.
pub fn open(user: User, stored: Private<Sheet>) -> read Sheet? {
  from stored

  // A sheet can be read by its counter and by planners, and by nobody else.
  claim (result is not none) == (stored.owner == user.id or user.role >= Role.planner.rank())

  if stored.owner != user.id and not is_planner(user) { return none }
  stored.read(private_rows.read_as(stored.owner))
}

// Returns the counter's id and the sheet. Someone who may not see it can't tell that it exists.
pub fn sheet(db: State, user: User, id: Str) -> (Text, Sheet) {
  if db.sheets.get(id) is some(stored) and open(user, stored) is some(found) {
    return (stored.owner, found)
  }

  fail calls.not_found("There's no such sheet.")
}
