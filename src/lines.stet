// The lines that counters ride, which planners set up.
import calls
import unicode
import server/backend { Staff, Tx, User }
import ../share/line { Capacity, Color, Line, LineName, Stops }
import ./access
import ./state { State }

pub data ListedLine { key id: Text, line: Line }

// A line as a planner types it, with one stop on each row of `stops`.
pub data LineDetails { name: LineName, color: Color = :green, capacity: Capacity, stops: Text }

// Lines are in the order that they were added.
export query list(_user: User, db: State) -> List<ListedLine> {
  db.lines.all().map(row => ListedLine { id: row.key(), line: row.value() })
}

export query one(_user: User, db: State, id: Text) -> Line { access.line(db, id) }

export mutation add(_planner: Staff, edit db: State, edit tx: Tx, details: LineDetails) -> Text {
  id = tx.new_id()
  check_name_is_free(db, id, details.name)
  db.lines.insert(id, read_line(details))
  id
}

fn check_name_is_free(db: State, id: Str, name: Str) {
  for row in db.lines.all() {
    if row.key() != id and unicode.name_key(row.value().name) == unicode.name_key(name) {
      fail calls.invalid("Another line has that name.", field: "name")
    }
  }
}

fn read_line(details: LineDetails) -> Line {
  LineDetails { name, color, capacity, stops } = details
  Line { name, color, capacity, stops: read_stops(stops) }
}

fn read_stops(typed: Str) -> Stops {
  names = typed.lines().map(row => Text(unicode.trim(row))).filter(name => not name.is_empty())
  if names.any(name => name.char_count() > 60) {
    fail calls.invalid("Keep each stop's name to 60 characters.", field: "stops")
  }

  Stops.of(names) else fail calls.invalid("List from 2 to 200 stops, one to a row.", field: "stops")
}
