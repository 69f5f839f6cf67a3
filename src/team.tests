// The people and the trips that the scenes share. A scene starts on Monday 2027-03-01, at 09:00
// UTC.
import calls { Edit, Seen }
import server/scenarios { TestClient }
import /share/review { Standing }
import /share/trip { Figures, Route }
import ./account { joined }
import ./lines { LineDetails }
import ./people { invited }
import ./reviews
import ./sample_trips { changing, green_line }
import ./sheet_page { SheetPage }
import ./sheets

// Ann is a counter and Pat is a planner. The route is the Green line, toward the airport.
pub data Team { ann: TestClient, pat: TestClient, route: Route }

pub fn Team.new() -> Team {
  (pat, _) = invited("pat", :planner)
  line_id = pat.send(Server.lines.add(green_line()))
  Team { ann: joined("ann"), pat, route: Route { line_id, direction: :outbound } }
}

// Has Ann hand in a sheet, and returns its id.
pub fn Team.hand_in(self, sheet: Figures) -> Text {
  @ann.send(Server.sheets.hand_in(@route, sheet))
}

pub fn Team.hand_in_way_back(self, sheet: Figures) -> Text {
  @ann.send(Server.sheets.hand_in(Route { ..@route, direction: :inbound }, sheet))
}

pub fn Team.page(self, id: Str) -> SheetPage { @pat.send(Server.sheet_page.get(id)) }

// The sheet as someone who looks now would see it.
pub fn Team.seen(self, id: Str) -> Seen<Standing> { Seen.of(@page(id).standing) }

pub fn Team.correct(self, id: Str, sheet: Figures) {
  page = @page(id)
  latest = page.versions.last()?.figures else never
  _ = @ann.send(Server.sheets.correct(id, page.setbacks.size, changing(latest, sheet)))
}

pub fn Team.withdraw(self, id: Str) { @ann.send(Server.sheets.withdraw(@seen(id))) }
pub fn Team.accept(self, id: Str) { @pat.send(Server.reviews.accept(@seen(id))) }

pub fn Team.send_back(self, id: Str) {
  @pat.send(Server.reviews.send_back(@seen(id), "Check Market."))
}
