// Every accepted trip as a spreadsheet, with what was counted and what was added in separate
// columns.
import csv
import server/backend { Staff, User }
import server/http
import server/sheets
import server/verbs { Verbs }
import ../share/line { Line }
import ../share/loads
import ../share/repair { Repair }
import ../share/trip { Figures, Route }
import ./access
import ./sheet { Sheet }
import ./sheet_rules
import ./state { State, database }

// The file repeats several names on every row, so it can be too large to hold. So can all the
// trips' figures. The trips are picked all at one time, and then each is read and written as fast
// as the planner's browser takes it.
pub fn add_routes(edit router: backend.Router) {
  router.stream(
    "GET /accepted-trips.csv",
    (planner: Staff, edit out: http.Stream, request: http.Request) => {
      user = User.of_staff(planner)
      found = database.read(request, db => accepted_trips(db, user))
      response = http.bytes(200, sheets.content_type, []).as_attachment("accepted-trips.csv")
      out.send_with(response, to => {
        var file =
          csv.Writer.for_people(',', [:words, :words, :general, :general, :general, :words])
        file.write_row(headings)
        to.add("\u{feff}{file.take_text()}")  // Excel needs this mark to read it as UTF-8.
        for picked in found.trips {
          accepted = database.read(request, db => read_trip(db, user, picked))
          line = found.lines.get(accepted.route.line_id) else panic("each trip's line was taken")
          write_trip(edit file, line, accepted)
          to.add(file.take_text())
        }
      })
    },
  )
}

const headings: List<Text> = [
  "Line", "To", "Date", "Departure", "Stop number", "Stop", "Counted on", "Counted off", "Added on",
  "Added off", "Repaired load",
]

// A saved version never changes, so this names the same figures whatever happens to its sheet.
data PickedTrip { id: Text, version: Int, repair: Repair }

data AcceptedTrip { route: Route, figures: Figures, repair: Repair }

// `lines` is by id.
data AcceptedTrips { trips: List<PickedTrip> = [], lines: Map<Text, Line> = Map() }

fn accepted_trips(db: State, user: User) -> AcceptedTrips {
  var found = AcceptedTrips {}
  for row in db.lines.all() { found.lines[row.key()] = row.value() }
  access.each_sheet(db, user, visible => {
    if visible.sheet.verdict() is some(:accepted(repair)) {
      found.trips.push(pick(visible.id, visible.sheet, repair))
    }
  })

  found
}

fn pick(id: Str, sheet: Sheet, repair: Repair) -> PickedTrip {
  // Only an accepted sheet is taken, with its latest figures and the repair that was accepted.
  proved require sheet_rules.status_of(sheet) is :accepted
  proved require sheet.decisions.last()?.verdict == :accepted(repair)
  claim result.id == id and result.repair == repair
  claim sheet.versions.get(result.version - 1)?.figures == sheet_rules.latest_figures(sheet)

  PickedTrip { id, version: sheet.versions.size, repair }
}

fn read_trip(db: State, user: User, picked: PickedTrip) -> AcceptedTrip {
  claim access.saved(db, picked.id) is some(saved)
    and result.route == saved.route
    and saved.versions.get(picked.version - 1)?.figures == result.figures
    and result.repair == picked.repair

  (_, sheet) = access.sheet(db, user, picked.id) catch _ { panic("a sheet is never removed") }
  figures = sheet.versions[picked.version - 1].figures
  AcceptedTrip { route: sheet.route, figures, repair: picked.repair }
}

fn write_trip(edit file: csv.Writer, line: Line, accepted: AcceptedTrip) {
  (figures, direction) = (accepted.figures, accepted.route.direction)
  which: List<Text> = [
    line.title(),
    trip.destination(line, direction),
    "{figures.date}",
    "{figures.departure}",
  ]
  repaired = accepted.repair.stops(loads.alone(figures.counts))
  for at, stop in trip.stops_along(line, direction) {
    row = repaired[at]
    numbers: [Int] = [row.counted.ons, row.counted.offs, row.added_ons, row.added_offs, row.load]
    for cell in which { file.write_cell(cell) }
    file.write_cell("{at + 1}")
    file.write_cell(stop)
    for number in numbers { file.write_cell("{number}") }
    file.end_row()
  }
}
