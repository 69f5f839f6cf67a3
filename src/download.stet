// Every accepted trip as a spreadsheet, with what was counted and what was added in separate
// columns.
import csv
import server/backend { Staff, User }
import server/http
import server/sheets
import server/verbs { Verbs }
import ../share/line { Line }
import ../share/repair { Repair }
import ../share/trip
import ./access
import ./sheet { Sheet }
import ./sheet_rules
import ./state { State, database }

pub fn add_routes(edit router: backend.Router) {
  router.read(
    "GET /accepted-trips.csv",
    (planner: Staff, request: http.Request) => database.read(request, db => {
      sheets.download("accepted-trips.csv", accepted_trips(db, User.of_staff(planner)))
    }),
  )
}

const headings: List<Text> = [
  "Line", "To", "Date", "Departure", "Stop number", "Stop", "Counted on", "Counted off", "Added on",
  "Added off", "Repaired load",
]

fn accepted_trips(db: State, user: User) -> csv.Writer {
  var file = csv.Writer.for_people(',', [:words, :words, :general, :general, :general, :words])
  file.write_row(headings)
  access.each_sheet(db, user, visible => {
    if visible.sheet.verdict() is some(:accepted(repair)) {
      write_trip(edit file, access.line_of(db, visible.sheet), visible.sheet, repair)
    }
  })

  file
}

fn write_trip(edit file: csv.Writer, line: Line, sheet: Sheet, repair: Repair) {
  // Only an accepted sheet is written, with the repair that was accepted.
  proved require sheet_rules.status_of(sheet) is :accepted
  proved require sheet.decisions.last()?.verdict == :accepted(repair)

  (figures, direction) = (sheet.figures(), sheet.route.direction)
  which: List<Text> = [
    line.title(),
    trip.destination(line, direction),
    "{figures.date}",
    "{figures.departure}",
  ]
  repaired = repair.stops(figures.counts)
  for at, stop in trip.stops_along(line, direction) {
    row = repaired[at]
    numbers: [Int] = [row.counted.ons, row.counted.offs, row.added_ons, row.added_offs, row.load]
    for cell in which { file.write_cell(cell) }
    file.write_cell("{at + 1}")
    file.write_cell(stop)
    for number in numbers { file.write_cell("{number}") }
    file.end_row()
  }
}
