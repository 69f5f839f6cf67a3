// The busiest stretch of each route, across accepted trips.
import server/backend { Staff, User }
import ../share/line { Line }
import ../share/repaired_trip { RepairedTrip }
import ../share/survey { Period, Survey }
import ../share/trip { Route }
import ./access
import ./crowding { Crowding, Tally }
import ./report_spec {
  are_in_order, are_marked, chosen, groups, has_higher_peak, names_peak, reports_on, tallies,
}
import ./roles { Role }
import ./sound_sheets
import ./state { State }
import ./trips

pub data PeriodReport { key period: Period, crowding: Crowding }

// `periods` leaves out those that had no trips. `is_busiest` is true of each route that ties for
// the highest average load.
pub data RouteReport {
  route: Route,
  line: Line,
  crowding: Crowding,
  periods: List<PeriodReport>,
  is_busiest: Bool = false,
}

// The route whose busiest stretch has the highest average load is first. One that has no accepted
// trips is left out.
export query routes(planner: Staff, db: State, covering: Survey) -> List<RouteReport> {
  spec ids = access.saved_ids(db)

  // Each route's figures come from all of its accepted trips that the survey covers, and no others.
  // The server only lets planners call this, but a proof isn't told that of `Staff`.
  claim if succeeds and planner.role >= Role.planner.rank() {
    every found in result {
      db.lines.row(found.route.line_id) == found.line
        and reports_on(found, chosen(db, ids, covering, found.route))
    }
  }

  // A route is listed once if it has such a trip.
  claim if succeeds and planner.role >= Role.planner.rank() {
    every route: Route {
      result.count(found => found.route == route)
        == if chosen(db, ids, covering, route).is_empty() { 0 } else { 1 }
    }
  }

  claim if sound_sheets.is_valid(db) and planner.role >= Role.planner.rank() { succeeds }
  claim if succeeds { are_in_order(result) and are_marked(result) }

  var reports = List<RouteReport>()
  by_route = accepted_trips(db, User.of_staff(planner), covering)
  for route, tally in by_route {
    invariant if planner.role >= Role.planner.rank() {
      every found in reports {
        db.lines.row(found.route.line_id) == found.line
          and reports_on(found, chosen(db, ids, covering, found.route))
      }
    }

    invariant every other: Route {
      reports.count(found => found.route == other)
        == if by_route.has(other) and not _rest.has(other) { 1 } else { 0 }
    }

    prove if planner.role >= Role.planner.rank() {
      tallies(tally, chosen(db, ids, covering, route))
    }

    reports.push(route_report(route, access.line(db, route.line_id), tally))
  }

  sort_by_peak(edit reports)
  mark_busiest(edit reports)
  reports
}

fn sort_by_peak(edit reports: List<RouteReport>) {
  proved require every found in reports { names_peak(found.crowding) }
  claim is_permutation(reports, old reports) and are_in_order(reports)

  // The sort's own claims need a comparison that always answers.
  prove every a in reports {
    every b in reports {
      is_busier(a.crowding, b.crowding) returns _
        and is_busier(a.crowding, b.crowding) == has_higher_peak(a.crowding, b.crowding)
    }
  }

  reports.sort_with((a, b) => is_busier(a.crowding, b.crowding))
}

fn mark_busiest(edit reports: List<RouteReport>) {
  proved require are_in_order(reports) and every found in reports { names_peak(found.crowding) }
  claim reports.size == old reports.size and are_marked(reports)
  claim every i, found in reports {
    identical(found, RouteReport { ..(old reports)[i], is_busiest: found.is_busiest })
  }

  for i in 0..reports.size {
    reports[i].is_busiest = not is_busier(reports[0].crowding, reports[i].crowding)
  }
}

// `periods` only has those that had a trip.
pub data RouteTally { day: Tally = Tally {}, periods: Map<Period, Tally> = Map() }

fn RouteTally.add(edit self, period: Period, trip: RepairedTrip) {
  claim every trips: [(Period, RepairedTrip)] {
    if tallies(old self, trips) { tallies(self, trips + [(period, trip)]) }
  }

  @day.add(trip)
  @periods.get_or_insert(period, Tally {}).add(trip)
}

fn accepted_trips(db: State, user: User, covering: Survey) -> Map<Route, RouteTally> {
  claim if user.role >= Role.planner.rank() {
    succeeds and groups(result, db, access.saved_ids(db), covering)
  }

  var by_route = Map<Route, RouteTally>()
  ids = access.sheet_ids(db, user)
  for done, id in ids {
    invariant groups(by_route, db, ids[..done], covering)

    sheet = access.sheet(db, user, id).sheet
    figures = sheet.figures()
    if covering.covers(figures.date, figures.departure)
        and trips.counted_verdict(sheet) is some(verdict) {
      accepted = trips.accepted(db, user, figures, verdict)
      by_route.get_or_insert(sheet.route, RouteTally {})
        .add(survey.period_of(figures.departure), accepted)
    }
  }

  by_route
}

fn route_report(route: Route, line: Line, tally: RouteTally) -> RouteReport {
  claim result.route == route and result.line == line and names_peak(result.crowding)
  claim every trips: [(Period, RepairedTrip)] {
    if tallies(tally, trips) { reports_on(result, trips) }
  }

  RouteReport {
    route,
    line,
    crowding: tally.day.crowding(),
    periods: Period.all.filter_map(period => period_report(period, tally)),
  }
}

fn period_report(period: Period, tally: RouteTally) -> PeriodReport? {
  PeriodReport { period, crowding: (try tally.periods.get(period)).crowding() }
}

// This compares two averages exactly, without dividing.
fn is_busier(a: Crowding, b: Crowding) -> Bool {
  claim if names_peak(a) and names_peak(b) { result == has_higher_peak(a, b) }

  i128(a.stretches[a.busiest[0]].total) * b.trip_count
    > i128(b.stretches[b.busiest[0]].total) * a.trip_count
}
