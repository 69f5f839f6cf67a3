// The lines that counters ride, which planners set up.
import calls { Edit }
import unicode
import server/backend { Staff, Tx, User }
import ../share/line { Capacity, Color, Line, LineName, Stops }
import ./access
import ./state { State }

pub data ListedLine { key id: Text, line: Line }

// A line as a planner types it, with one stop on each row of `stops`.
pub data LineDetails {
  name: LineName,
  color: Color = :green,
  capacity: Capacity,
  stops: Text,
  is_retired: Bool = false,
}

// Lines are in the order that they were added.
export query list(_user: User, db: State) -> List<ListedLine> {
  db.lines.all().map(row => ListedLine { id: row.key(), line: row.value() })
}

export query one(_user: User, db: State, id: Text) -> Line { access.line(db, id) }

// What a planner's form starts from. Without an id, that's nothing.
export query details(_planner: Staff, db: State, id: Text?) -> LineDetails? {
  details_of(access.line(db, try id))
}

export mutation add(_planner: Staff, edit db: State, edit tx: Tx, details: LineDetails) -> Text {
  (id, added) = (tx.new_id(), read_line(details, retired_at: tx.now))
  check_title_is_free(db, id, added)
  db.lines.insert(id, added)
  id
}

export mutation update(
  _planner: Staff,
  edit db: State,
  edit tx: Tx,
  id: Text,
  change: Edit<LineDetails>,
) -> LineDetails {
  saved = access.line(db, id)
  edited = read_line(change.over(details_of(saved)), retired_at: saved.retired_at else tx.now)

  // The first test is the one that `State.rules` is proved from. The second goes further.
  if not line.are_same_stops(saved.stops, edited.stops)
      or moves_a_name(db.earlier_stops.all().under(id).values() + [saved.stops], edited.stops) {
    fail calls.invalid(
      "Stops can be renamed, but not added, removed or moved. Nor can one take a name that another used to have. For new stops, retire this line and copy it.",
      field: "stops",
    )
  }

  check_title_is_free(db, id, edited)
  if edited.stops != saved.stops { db.earlier_stops.insert((id, tx.new_id()), saved.stops) }
  db.lines.put(id, edited)
  details_of(edited)
}

// Otherwise two stops could change places by way of other names, or in capitals, and one's figures
// would be shown under the other.
fn moves_a_name(history: [Stops], wanted: Stops) -> Bool {
  now = name_keys(wanted)
  history.any(was => not line.are_same_stops(name_keys(was), now))
}

fn name_keys(stops: Stops) -> List<Text> { stops.map(name => unicode.name_key(name)) }

// A title is all that the report and the download have to tell two lines apart.
fn check_title_is_free(db: State, id: Str, wanted: Line) {
  for row in db.lines.all() {
    other = row.value()
    if row.key() != id and unicode.name_key(other.title()) == unicode.name_key(wanted.title()) {
      message = if other.is_retired() {
        "A retired line has that name. Give this one another, such as with its year."
      } else {
        "Another line has that name."
      }

      fail calls.invalid(message, field: "name")
    }
  }
}

fn details_of(saved: Line) -> LineDetails {
  Line { name, color, capacity, stops, .. } = saved
  LineDetails { name, color, capacity, stops: stops.join("\n"), is_retired: saved.is_retired() }
}

// `retired_at` is only used if the details say that the line is retired.
fn read_line(details: LineDetails, retired_at: Moment) -> Line {
  LineDetails { name, color, capacity, stops, is_retired } = details
  Line {
    name,
    color,
    capacity,
    stops: read_stops(stops),
    retired_at: if is_retired { retired_at } else { none },
  }
}

fn read_stops(typed: Str) -> Stops {
  names = typed.lines().map(row => Text(unicode.trim(row))).filter(name => not name.is_empty())
  if names.any(name => name.char_count() > 60) {
    fail calls.invalid("Keep each stop's name to 60 characters.", field: "stops")
  }

  Stops.of(names) else fail calls.invalid("List from 2 to 200 stops, one to a row.", field: "stops")
}
