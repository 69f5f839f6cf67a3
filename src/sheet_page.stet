// All that a sheet's screen shows.
import server/backend { User }
import ../share/line { Line }
import ../share/repair { Repair }
import ../share/repaired_trip { RepairedTrip }
import ../share/review { Action, Standing, Verdict }
import ../share/trip { Figures, Route }
import ./access
import ./account
import ./crews
import ./review_queue
import ./roles { Role }
import ./sheet { Decision, Sheet }
import ./sheet_rules
import ./state { State }
import ./trips

pub data ShownDecision { version: Int, verdict: Verdict, by_name: Text, at: Moment }

pub data ShownVersion {
  key number: Int,
  figures: Figures,
  handed_in_at: Moment,
  decisions: List<ShownDecision>,
}

pub data ShownPart { standing: Standing, counter: Text, figures: Figures }

// `parts` is in the order of their numbers. There's no `trip` while one is missing or doubled, and
// `gaps` then says which.
pub data ShownCrew { parts: List<ShownPart>, gaps: List<Text>, trip: RepairedTrip? }

pub data CoveredPart { id: Text, version: Int, counter: Text }

pub data ShownAcceptance { id: Text, parts: List<CoveredPart>, repair: Repair }

pub data SheetPage {
  standing: Standing,
  route: Route,
  line: Line,
  counter: Text,
  versions: List<ShownVersion>,
  setbacks: List<ShownDecision>,  // Its returns and withdrawals, oldest first.
  allowed: List<Action>,
  accepted_instead: Text?,  // The id of another sheet for the same trip.
  rival: Text?,             // The id of another count that's waiting for it, for a planner.
  next_to_review: Text?,
  crew: ShownCrew?,                    // The trip that this part is in, for a planner.
  acceptances: List<ShownAcceptance>,  // Each time that it was accepted in a crew, for a planner.
} where not versions.is_empty()

export query get(user: User, db: State, id: Text) -> SheetPage {
  spec is_planner = user.role >= Role.planner.rank()
  claim succeeds == (db.sheets.row(id) is some(stored) and (is_planner or stored.owner == user.id))

  // Every version is sent as it was handed in, and the standing that a decision will name is for
  // the last of them.
  claim if succeeds {
    access.saved(db, id) is some(saved)
      and result.standing.id == id
      and sheet_rules.is_as_seen(saved, result.standing)
      and result.versions.size == saved.versions.size
      and every i, shown in result.versions {
        shown.number == i + 1 and shown.figures == saved.versions[i].figures
      }
  }

  // Every return is sent with its reason, and so is every withdrawal. A correction counts these.
  claim if succeeds {
    access.saved(db, id) is some(saved)
      and result.setbacks.map(it => it.verdict)
        == sheet_rules.setbacks_of(saved).map(it => it.verdict)
  }

  // The figures are sent with their own line and direction, which put names to their stops.
  claim if succeeds {
    access.saved(db, id) is some(saved)
      and result.route == saved.route
      and db.lines.row(saved.route.line_id) == result.line
  }

  // A counter isn't pointed to anyone else's sheet.
  claim if succeeds and not is_planner {
    result.next_to_review is none
      and result.rival is none
      and if result.accepted_instead is some(other) { db.sheets.row(other)?.owner == user.id }
  }

  // Nor are they sent another part, the sums or a crew's repair.
  claim if succeeds and not is_planner { result.crew is none and result.acceptances.is_empty() }

  found = access.sheet(db, user, id)
  sheet = found.sheet
  crew = shown_crew(db, user, sheet)
  is_incomplete = crew is some(shown) and shown.trip is none
  accepted_id = access.accepted_for(db, user, sheet.trip_key())
  SheetPage {
    standing: sheet.standing(id),
    route: sheet.route,
    line: access.line_of(db, sheet),
    counter: account.name_of(db, found.counter_id),
    versions: List.filled_by(sheet.versions.size, index => shown_version(db, sheet, index + 1)),
    setbacks: sheet.setbacks().map(it => shown_decision(db, it)),
    allowed: access.allowed(db, user, found).filter(it => it != :accept or not is_incomplete),
    accepted_instead: if sheet.status() is :accepted { none } else { accepted_id },
    rival: shown_rival(db, user, id, sheet),
    next_to_review: review_queue.next_to_review(db, user),
    crew,
    acceptances: sheet.decisions.filter_map(it => shown_acceptance(db, user, it.verdict)),
  }
}

fn shown_rival(db: State, user: User, id: Str, sheet: Sheet) -> Text? {
  claim user.role >= Role.planner.rank() or result is none

  if sheet.status() != :waiting { return none }
  var own_ids = Set.of(access.crew_ids(db, user, sheet))
  own_ids.add(id)
  review_queue.find_rival(db, user, sheet, own_ids)
}

fn shown_crew(db: State, user: User, sheet: Sheet) -> ShownCrew? {
  roll = try crews.roll(db, user, sheet)
  parts = roll.parts.flat_map(ids => ids.map(id => shown_part(db, user, id)))
  ShownCrew { parts, gaps: roll.gaps(), trip: trips.of(db, user, sheet) }
}

fn shown_part(db: State, user: User, id: Str) -> ShownPart {
  part = access.listed_sheet(db, user, id)
  ShownPart {
    standing: part.sheet.standing(id),
    counter: account.name_of(db, part.counter_id),
    figures: part.sheet.figures(),
  }
}

fn shown_acceptance(db: State, user: User, verdict: Verdict) -> ShownAcceptance? {
  :accepted_in_crew(id) = verdict else return none
  accepted = try access.acceptance(db, user, id)
  parts = accepted.parts.map(part => CoveredPart {
    id: part.id,
    version: part.version,
    counter: account.name_of(db, access.listed_sheet(db, user, part.id).counter_id),
  })

  ShownAcceptance { id, parts, repair: accepted.repair }
}

fn shown_version(db: State, sheet: Sheet, number: Int) -> ShownVersion {
  version = sheet.versions[number - 1]
  decisions = sheet.decisions.filter(it => it.version == number).map(it => shown_decision(db, it))
  ShownVersion { number, figures: version.figures, handed_in_at: version.handed_in_at, decisions }
}

fn shown_decision(db: State, decision: Decision) -> ShownDecision {
  Decision { version, verdict, by_id, at } = decision
  ShownDecision { version, verdict, by_name: account.name_of(db, by_id), at }
}
