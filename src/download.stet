// Every accepted trip as a spreadsheet, with what was counted and what was added in separate
// columns.
import csv
import server/backend { Staff, User }
import server/http
import server/sheets
import server/verbs { Verbs }
import ../share/line { Line }
import ../share/loads
import ../share/repaired_trip { RepairedTrip }
import ../share/review { Verdict }
import ../share/trip { Figures, Route }
import ./access
import ./sheet { Sheet }
import ./sheet_rules
import ./state { State, database }
import ./trips

// The file repeats several names on every row, so it can be too large to hold. So can all the
// trips' figures. The trips are picked all at one time, and then each is read and written as fast
// as the planner's browser takes it.
pub fn add_routes(edit router: backend.Router) {
  router.stream(
    "GET /accepted-trips.csv",
    (planner: Staff, edit out: http.Stream, request: http.Request) => {
      user = User.of_staff(planner)
      found = database.read(request, db => accepted_trips(db, user))
      response = http.bytes(200, sheets.content_type, []).as_attachment("accepted-trips.csv")
      out.send_with(response, to => {
        var file =
          csv.Writer.for_people(',', [:words, :words, :general, :general, :general, :words])
        file.write_row(headings)
        to.add("\u{feff}{file.take_text()}")  // Excel needs this mark to read it as UTF-8.
        for picked in found.trips {
          accepted = database.read(request, db => read_trip(db, user, picked))
          line = found.lines.get(accepted.route.line_id) else panic("each trip's line was taken")
          write_trip(edit file, line, accepted)
          to.add(file.take_text())
        }
      })
    },
  )
}

const headings: List<Text> = [
  "Line", "To", "Date", "Departure", "Stop number", "Stop", "Counted on", "Counted off", "Added on",
  "Added off", "Repaired load",
]

// A saved version never changes, and nor does a crew's acceptance, so this names the same figures
// whatever happens to its sheet.
data PickedTrip { id: Text, version: Int, verdict: Verdict }

// `figures` gives its date and time.
data DownloadedTrip { route: Route, figures: Figures, repaired: RepairedTrip }

// `lines` is by id.
data PickedTrips { trips: List<PickedTrip> = [], lines: Map<Text, Line> = Map() }

fn accepted_trips(db: State, user: User) -> PickedTrips {
  var found = PickedTrips {}
  for row in db.lines.all() { found.lines[row.key()] = row.value() }
  access.each_sheet(db, user, visible => {
    verdict = trips.counted_verdict(visible.sheet) else return
    found.trips.push(pick(visible.id, visible.sheet, verdict))
  })

  found
}

fn pick(id: Str, sheet: Sheet, verdict: Verdict) -> PickedTrip {
  // Only an accepted sheet is taken, with its latest figures and the repair that was accepted.
  proved require sheet_rules.status_of(sheet) is :accepted
  proved require sheet.decisions.last()?.verdict == verdict
  claim result.id == id and result.verdict == verdict
  claim sheet.versions.get(result.version - 1)?.figures == sheet_rules.latest_figures(sheet)

  PickedTrip { id, version: sheet.versions.size, verdict }
}

fn read_trip(db: State, user: User, picked: PickedTrip) -> DownloadedTrip {
  claim access.saved(db, picked.id) is some(saved)
    and result.route == saved.route
    and saved.versions.get(picked.version - 1)?.figures == result.figures
  claim match picked.verdict {
    :accepted(repair) => result.repaired.counts == loads.alone(result.figures.counts)
      and result.repaired.repair == repair
    :accepted_in_crew(id) => access.saved_acceptance(db, id) is some(crew)
      and result.repaired.counts == crew.sums
      and result.repaired.repair == crew.repair
    else => false
  }

  sheet = access.listed_sheet(db, user, picked.id).sheet
  figures = sheet.versions[picked.version - 1].figures
  repaired = trips.accepted(db, user, figures, picked.verdict)
  DownloadedTrip { route: sheet.route, figures, repaired }
}

fn write_trip(edit file: csv.Writer, line: Line, accepted: DownloadedTrip) {
  (figures, direction) = (accepted.figures, accepted.route.direction)
  which: List<Text> = [
    line.title(),
    trip.destination(line, direction),
    "{figures.date}",
    "{figures.departure}",
  ]
  rows = accepted.repaired.repair.stops(accepted.repaired.counts)
  for at, stop in trip.stops_along(line, direction) {
    row = rows[at]
    numbers: [Int] = [row.counted.ons, row.counted.offs, row.added_ons, row.added_offs, row.load]
    for cell in which { file.write_cell(cell) }
    file.write_cell("{at + 1}")
    file.write_cell(stop)
    for number in numbers { file.write_cell("{number}") }
    file.end_row()
  }
}
