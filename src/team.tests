// The people and the trips that the scenes share. A scene starts on Monday 2027-03-01, at 09:00
// UTC.
import calls { Edit, Seen }
import time
import server/scenarios { TestClient }
import /share/correction { Correction }
import /share/loads { counted }
import /share/review { Standing }
import /share/trip { Figures, Route }
import ./account { joined }
import ./lines { LineDetails }
import ./people { invited }
import ./reviews
import ./sheet_page { SheetPage }
import ./sheets

pub fn green_line() -> LineDetails {
  LineDetails { name: "Green", capacity: 40, stops: "Harbor\nMarket\nMuseum\nCollege\nAirport" }
}

// The ons and offs at each stop. The loads are 10, 14, 9, 6 and 0.
pub const balanced: [(Int, Int)] = [(10, 0), (6, 2), (1, 6), (2, 5), (0, 6)]

// The loads are 4, -1, -3, 5 and 2, so it needs 3 boardings at the second stop and 5 exits.
pub const faulty: [(Int, Int)] = [(4, 0), (1, 6), (0, 2), (9, 1), (0, 3)]

pub fn figures(pairs: [(Int, Int)], date: Str = "2027-03-01", departure: Str = "08:15") -> Figures {
  Figures {
    date: time.Date.parse(date) else panic("that isn't a date"),
    departure: time.TimeOfDay.parse(departure) else panic("that isn't a time"),
    counts: counted(pairs),
  }
}

// What the form for a correction sends.
pub fn changing(was: Figures, now: Figures) -> Edit<Correction> {
  Edit.of(Correction.of(was), Correction.of(now))
}

// Ann is a counter and Pat is a planner. The route is the Green line, toward the airport.
pub data Team { ann: TestClient, pat: TestClient, route: Route }

pub fn Team.new() -> Team {
  (pat, _) = invited("pat", :planner)
  line_id = pat.send(Server.lines.add(green_line()))
  Team { ann: joined("ann"), pat, route: Route { line_id, direction: :outbound } }
}

// Has Ann hand in a sheet, and returns its id.
pub fn Team.hand_in(self, sheet: Figures) -> Text {
  @ann.send(Server.sheets.hand_in(@route, sheet))
}

pub fn Team.hand_in_way_back(self, sheet: Figures) -> Text {
  @ann.send(Server.sheets.hand_in(Route { ..@route, direction: :inbound }, sheet))
}

pub fn Team.page(self, id: Str) -> SheetPage { @pat.send(Server.sheet_page.get(id)) }

// The sheet as someone who looks now would see it.
pub fn Team.seen(self, id: Str) -> Seen<Standing> { Seen.of(@page(id).standing) }

pub fn Team.correct(self, id: Str, sheet: Figures) {
  page = @page(id)
  latest = page.versions.last()?.figures else never
  _ = @ann.send(Server.sheets.correct(id, page.setbacks.size, changing(latest, sheet)))
}

pub fn Team.withdraw(self, id: Str) { @ann.send(Server.sheets.withdraw(@seen(id))) }
pub fn Team.accept(self, id: Str) { @pat.send(Server.reviews.accept(@seen(id))) }

pub fn Team.send_back(self, id: Str) {
  @pat.send(Server.reviews.send_back(@seen(id), "Check Market."))
}
