// The people that the scenes share, and the calls that they make. A scene starts on Monday
// 2027-03-01, at 09:00 UTC.
import calls { Seen }
import server/scenarios { TestClient, anonymous }
import /share/review { Reason, Standing, Status }
import /share/survey { Survey }
import /share/trip { Figures, Route }
import ./account { joined }
import ./lines { LineDetails }
import ./people { invited }
import ./report
import ./reviews
import ./sample_trips {
  back_doors, changing, front_doors, green_line, matching_doors, part, single,
}
import ./sheet_page { SheetPage }
import ./sheets

// Ann, Bo and Cy are counters, and Pat is a planner. Pat does the reviewing, and Ann does the
// counting unless a call says who it's `by`.
pub data Team { ann: TestClient, bo: TestClient, cy: TestClient, pat: TestClient, route: Route }

// They start on the Green line, toward the airport.
pub fn Team.new() -> Team { Team { ..Team.of_two(), bo: joined("bo"), cy: joined("cy") } }

// This leaves Bo and Cy with no accounts. A simulation tries fewer orders the longer its scene is,
// so it's for races that only need Ann and Pat.
pub fn Team.of_two() -> Team {
  (pat, _) = invited("pat", :planner)
  route = Route { line_id: pat.send(Server.lines.add(green_line())), direction: :outbound }
  Team { ann: joined("ann"), bo: anonymous(), cy: anonymous(), pat, route }
}

// Has Pat add another line, which they then count.
pub fn Team.on(self, line: LineDetails) -> Team {
  Team { ..self, route: Route { ..@route, line_id: @pat.send(Server.lines.add(line)) } }
}

pub fn Team.way_back(self) -> Team {
  Team { ..self, route: Route { ..@route, direction: :inbound } }
}

// The address of the form for counting a trip.
pub fn Team.count_address(self) -> Text { "/count/{@route.line_id}/{@route.direction.name}" }

// Returns the sheet's id.
pub fn Team.hand_in(self, sheet: Figures, by: TestClient? = none) -> Text {
  (by else @ann).send(Server.sheets.hand_in(@route, sheet))
}

pub fn Team.correct(self, id: Str, sheet: Figures, by: TestClient? = none) {
  page = @page(id)
  latest = page.versions.last()?.figures else never
  _ = (by else @ann).send(Server.sheets.correct(id, page.setbacks.size, changing(latest, sheet)))
}

pub fn Team.withdraw(self, id: Str, by: TestClient? = none) {
  (by else @ann).send(Server.sheets.withdraw(@seen(id)))
}

pub fn Team.accept(self, id: Str) { @pat.send(Server.reviews.accept(@seen(id))) }

pub fn Team.accept_crew(self, ids: [Text]) {
  @pat.send(Server.reviews.accept_crew(@seen_crew(ids)))
}

pub fn Team.accept_routine(self, trips: [List<Text>]) -> Int {
  @pat.send(Server.reviews.accept_routine(@seen_trips(trips)))
}

pub fn Team.send_back(self, id: Str, reason: Reason = "Look again.") {
  @pat.send(Server.reviews.send_back(@seen(id), reason))
}

pub fn Team.page(self, id: Str) -> SheetPage { @pat.send(Server.sheet_page.get(id)) }
pub fn Team.status(self, id: Str) -> Status { @page(id).standing.status }

// These three give sheets as someone who looks now would see them.
pub fn Team.seen(self, id: Str) -> Seen<Standing> { Seen.of(@page(id).standing) }

pub fn Team.seen_crew(self, ids: [Text]) -> Seen<List<Standing>> {
  Seen.of(ids.map(id => @page(id).standing))
}

pub fn Team.seen_trips(self, trips: [List<Text>]) -> List<List<Standing>> {
  trips.map(ids => @seen_crew(ids).value)
}

// The number of trips on the report's first route, and the total load on each stretch.
pub fn Team.report(self) -> (Int, List<Int>) {
  found = @pat.send(Server.report.routes(Survey {})).first() else return (0, [])
  (found.crowding.trip_count, found.crowding.stretches.map(stretch => stretch.total))
}

// The rest are for the Blue line. This returns the ids of Ann's part 1 of 2 and Bo's part 2 of 2,
// whose sums need a large repair.
pub fn Team.hand_in_both(self) -> (Text, Text) {
  (@hand_in(part(1, 2, front_doors)), @hand_in(part(2, 2, back_doors), by: @bo))
}

// Returns the ids of the 09:00's two parts, whose sums need no repair.
pub fn Team.hand_in_routine_crew(self) -> List<Text> {
  [
    @hand_in(part(1, 2, front_doors, departure: "09:00")),
    @hand_in(part(2, 2, matching_doors, departure: "09:00"), by: @bo),
  ]
}

// Returns their ids. The repairs are none, just a tenth, over a tenth, and 1 boarding at B.
pub fn Team.hand_in_four(self) -> List<Text> {
  [
    @hand_in(single("08:00")),
    @hand_in(single("08:10", pairs: [(11, 0), (0, 4), (0, 3), (0, 2)])),
    @hand_in(single("08:20", pairs: [(11, 0), (0, 4), (0, 3), (0, 1)])),
    @hand_in(single("08:30", pairs: [(10, 0), (0, 11), (5, 0), (0, 5)]), by: @bo),
  ]
}
