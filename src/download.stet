// Every accepted trip as a spreadsheet, with what was counted and what was added in separate
// columns.
import csv
import server/backend { Staff, User }
import server/http
import server/sheets
import server/verbs { Verbs }
import ../share/line { Line }
import ../share/repair { Repair }
import ../share/trip { Figures, Route }
import ./access
import ./sheet { Sheet }
import ./sheet_rules
import ./state { State, database }

// The file repeats several names on every row, so it can be too large to hold. The trips are taken
// all at one time, and then written as fast as the planner's browser reads them.
pub fn add_routes(edit router: backend.Router) {
  router.stream(
    "GET /accepted-trips.csv",
    (planner: Staff, edit out: http.Stream, request: http.Request) => {
      found = database.read(request, db => accepted_trips(db, User.of_staff(planner)))
      response = http.bytes(200, sheets.content_type, []).as_attachment("accepted-trips.csv")
      out.send_with(response, to => {
        var file =
          csv.Writer.for_people(',', [:words, :words, :general, :general, :general, :words])
        file.write_row(headings)
        to.add("\u{feff}{file.take_text()}")  // Excel needs this mark to read it as UTF-8.
        for accepted in found.trips {
          line = found.lines.get(accepted.route.line_id) else panic("each trip's line was taken")
          write_trip(edit file, line, accepted)
          to.add(file.take_text())
        }
      })
    },
  )
}

const headings: List<Text> = [
  "Line", "To", "Date", "Departure", "Stop number", "Stop", "Counted on", "Counted off", "Added on",
  "Added off", "Repaired load",
]

data AcceptedTrip { route: Route, figures: Figures, repair: Repair }

// `lines` is by id.
data AcceptedTrips { trips: List<AcceptedTrip> = [], lines: Map<Text, Line> = Map() }

fn accepted_trips(db: State, user: User) -> AcceptedTrips {
  var found = AcceptedTrips {}
  for row in db.lines.all() { found.lines[row.key()] = row.value() }
  access.each_sheet(db, user, visible => {
    if visible.sheet.verdict() is some(:accepted(repair)) {
      found.trips.push(trip_of(visible.sheet, repair))
    }
  })

  found
}

fn trip_of(sheet: Sheet, repair: Repair) -> AcceptedTrip {
  // Only an accepted sheet is taken, with its latest figures and the repair that was accepted.
  proved require sheet_rules.status_of(sheet) is :accepted
  proved require sheet.decisions.last()?.verdict == :accepted(repair)
  claim result.route == sheet.route and result.repair == repair
  claim result.figures == Figures { ..sheet_rules.latest_figures(sheet), note: "" }

  AcceptedTrip { route: sheet.route, figures: Figures { ..sheet.figures(), note: "" }, repair }
}

fn write_trip(edit file: csv.Writer, line: Line, accepted: AcceptedTrip) {
  (figures, direction) = (accepted.figures, accepted.route.direction)
  which: List<Text> = [
    line.title(),
    trip.destination(line, direction),
    "{figures.date}",
    "{figures.departure}",
  ]
  repaired = accepted.repair.stops(figures.counts)
  for at, stop in trip.stops_along(line, direction) {
    row = repaired[at]
    numbers: [Int] = [row.counted.ons, row.counted.offs, row.added_ons, row.added_offs, row.load]
    for cell in which { file.write_cell(cell) }
    file.write_cell("{at + 1}")
    file.write_cell(stop)
    for number in numbers { file.write_cell("{number}") }
    file.end_row()
  }
}
