// The tram that the scenes about crews share: the 08:00 to D on 4 January 2027, on the line A, B,
// C, D.
import calls { Seen }
import server/scenarios { TestClient }
import /share/review { Reason, Standing, Status }
import /share/survey { Survey }
import /share/trip { Figures, Part }
import ./account { joined }
import ./lines { LineDetails }
import ./report
import ./reviews
import ./sample_trips { back_doors, blue_line, front_doors, matching_doors, part, single }
import ./sheets
import ./team { Team }

// Ann, Bo and Cy are counters, and Pat is a planner.
pub data Tram { team: Team, ann: TestClient, bo: TestClient, cy: TestClient, pat: TestClient }

pub fn Tram.new() -> Tram {
  var team = Team()
  team.route.line_id = team.pat.send(Server.lines.add(blue_line()))
  Tram { ann: team.ann, bo: joined("bo"), cy: joined("cy"), pat: team.pat, team }
}

pub fn Tram.hand_in(self, counter: TestClient, sheet: Figures) -> Text {
  counter.send(Server.sheets.hand_in(@team.route, sheet))
}

// Returns the ids of Ann's part 1 of 2 and Bo's part 2 of 2.
pub fn Tram.hand_in_both(self) -> (Text, Text) {
  (@hand_in(@ann, part(1, 2, front_doors)), @hand_in(@bo, part(2, 2, back_doors)))
}

// Returns their ids. The repairs are none, just a tenth, over a tenth, and 1 boarding at B.
pub fn Tram.hand_in_four(self) -> List<Text> {
  [
    @hand_in(@ann, single("08:00")),
    @hand_in(@ann, single("08:10", pairs: [(11, 0), (0, 4), (0, 3), (0, 2)])),
    @hand_in(@ann, single("08:20", pairs: [(11, 0), (0, 4), (0, 3), (0, 1)])),
    @hand_in(@bo, single("08:30", pairs: [(10, 0), (0, 11), (5, 0), (0, 5)])),
  ]
}

// Returns the ids of the 09:00's two parts, whose sums need no repair.
pub fn Tram.hand_in_routine_crew(self) -> List<Text> {
  [
    @hand_in(@ann, part(1, 2, front_doors, departure: "09:00")),
    @hand_in(@bo, part(2, 2, matching_doors, departure: "09:00")),
  ]
}

pub fn Tram.correct(self, counter: TestClient, id: Str, sheet: Figures) {
  Team { ..@team, ann: counter }.correct(id, sheet)
}

pub fn Tram.status(self, id: Str) -> Status { @team.page(id).standing.status }

// These parts as someone who looks now would see them.
pub fn Tram.seen(self, ids: [Text]) -> Seen<List<Standing>> {
  Seen.of(ids.map(id => @team.page(id).standing))
}

pub fn Tram.accept(self, ids: [Text]) { @pat.send(Server.reviews.accept_crew(@seen(ids))) }

pub fn Tram.seen_trips(self, trips: [List<Text>]) -> List<List<Standing>> {
  trips.map(ids => @seen(ids).value)
}

pub fn Tram.accept_routine(self, trips: [List<Text>]) -> Int {
  @pat.send(Server.reviews.accept_routine(@seen_trips(trips)))
}

pub fn Tram.withdraw(self, counter: TestClient, id: Str) {
  Team { ..@team, ann: counter }.withdraw(id)
}

pub fn Tram.send_back(self, id: Str, reason: Reason = "Check B") {
  @pat.send(Server.reviews.send_back(@team.seen(id), reason))
}

// The number of trips in the report, and the total load on each stretch.
pub fn Tram.report(self) -> (Int, List<Int>) {
  found = @pat.send(Server.report.routes(Survey {})).first() else return (0, [])
  (found.crowding.trip_count, found.crowding.stretches.map(stretch => stretch.total))
}
