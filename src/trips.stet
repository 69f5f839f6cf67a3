// Finds the trip that a sheet is in, so that other code needn't ask whether a crew counted it.
import server/backend { User }
import ../share/repaired_trip { RepairedTrip }
import ../share/review { Verdict }
import ../share/trip { Figures }
import ./access
import ./crews
import ./roles { Role }
import ./sheet { Sheet }
import ./sheet_rules { latest_figures }
import ./state { State }

// The trip's single sheet, or its parts in order if it's complete.
pub fn sheet_ids(db: State, user: User, id: Str, sheet: Sheet) -> List<Text>? {
  if sheet.figures().part.is_alone() { return [id] }
  crews.complete_parts(db, user, sheet)
}

// Takes all of a trip's sheets.
pub fn proposed(db: State, user: User, ids: [Text]) -> RepairedTrip {
  repaired_trip.proposed(crews.sums_of(db, user, ids))
}

// A single sheet has its proposed repair. A part has its crew's trip, if that's accepted or
// complete.
pub fn of(db: State, user: User, sheet: Sheet) -> RepairedTrip? {
  // A counter never gets a crew's.
  claim user.role >= Role.planner.rank()
    or latest_figures(sheet).part.crew_size == 1
    or result is none

  if repaired_trip.of_single_sheet(sheet.figures()) is some(own) { return own }
  if sheet.verdict() is some(:accepted_in_crew(id)) { return of_accepted_crew(db, user, id) }
  proposed(db, user, try crews.complete_parts(db, user, sheet))
}

// The report and the download count each accepted trip once, by its single sheet or its part 1.
// This returns the verdict on such a sheet, and none for any other.
pub fn counted_verdict(sheet: Sheet) -> Verdict? {
  verdict = try sheet.verdict()
  match verdict {
    :accepted(_) => verdict
    :accepted_in_crew(_) if sheet.figures().part.number == 1 => verdict
    else => none
  }
}

// What a `counted_verdict` on these figures accepted. Only a planner may ask for a crew's.
pub fn accepted(db: State, user: User, figures: Figures, verdict: Verdict) -> RepairedTrip {
  match verdict {
    :accepted(_) => repaired_trip.of_single_sheet(figures, verdict: verdict) else never
    :accepted_in_crew(id) =>
      of_accepted_crew(db, user, id) else panic("an acceptance is never removed")
    else => panic("only an accepted trip is counted")
  }
}

// Returns none to a counter.
fn of_accepted_crew(db: State, user: User, acceptance_id: Str) -> RepairedTrip? {
  crew = try access.acceptance(db, user, acceptance_id)
  RepairedTrip { counts: crew.sums, repair: crew.repair }
}
