// A counter's sheet for one trip, with everything that has happened to it. Both of its lists only
// ever grow, and its status follows from them.
import time
import ../share/loads { Sums }
import ../share/repair { Repair }
import ../share/review { Standing, Status, Verdict }
import ../share/trip { Figures, Route }
import ./sheet_rules

pub data Version { figures: Figures, handed_in_at: Moment }

// `version` is the number of the version that it's about.
pub data Decision { version: Int, verdict: Verdict, by_id: Text, at: Moment }

// Both lists have the oldest first, and versions are numbered from 1.
pub data Sheet { route: Route, versions: List<Version>, decisions: List<Decision> = [] }
  where not versions.is_empty()

pub fn Sheet.latest(self) -> read Version { @versions[@versions.size - 1] }

pub fn Sheet.figures(self) -> read Figures {
  claim result == sheet_rules.latest_figures(self)

  @latest().figures
}

// The latest decision, unless the counter has handed in new figures since.
pub fn Sheet.verdict(self) -> Verdict? {
  latest = try @decisions.last()
  if latest.version == @versions.size { latest.verdict } else { none }
}

pub fn Sheet.status(self) -> Status {
  claim result == sheet_rules.status_of(self)

  match @verdict() {
    none | some(:reopened) => :waiting
    some(:accepted(_) | :accepted_in_crew(_)) => :accepted
    some(:returned(_)) => :returned
    some(:withdrawn) => :withdrawn
  }
}

// Its returns and withdrawals, oldest first.
pub fn Sheet.setbacks(self) -> List<Decision> {
  claim result == sheet_rules.setbacks_of(self)

  @decisions.filter(decision => decision.verdict is :returned(_) | :withdrawn)
}

pub fn Sheet.was_ever_returned(self) -> Bool {
  @decisions.any(decision => decision.verdict is :returned(_))
}

pub fn Sheet.standing(self, id: Str) -> Standing {
  reopenings = @decisions.count(decision => decision.verdict is :reopened)
  Standing { id, version: @versions.size, status: @status(), reopenings }
}

pub fn Sheet.decide(edit self, take verdict: Verdict, by_id: Str, at: Moment) {
  @decisions.push(Decision { version: @versions.size, verdict, by_id, at })
}

// Sheets with the same key are for the same trip.
pub type TripKey = (Text, Int, time.Date, Int)

pub fn Sheet.trip_key(self) -> TripKey {
  figures = @figures()
  (@route.line_id, Int(@route.direction), figures.date, figures.departure.ms_since_midnight())
}

// Parts with the same key make one trip, if they're waiting or accepted.
pub type CrewKey = (TripKey, Int, Int)

pub fn Sheet.crew_key(self) -> CrewKey {
  (@trip_key(), Int(@figures().part.crew_size), Int(@status()))
}

pub data SheetVersion { id: Text, version: Int }

// What a planner accepted of a crew, with its parts in order. It's never changed, and it's in the
// report for as long as it's the verdict on those parts.
pub data CrewAcceptance { parts: List<SheetVersion>, sums: Sums, repair: Repair }
