// What the report has to say, for the claims in report.stet. None of this is built, and it's
// written apart from that code, so that one slip can't get into both.
import ../share/loads
import ../share/repair
import ../share/repaired_trip { RepairedTrip }
import ../share/survey { Period, Survey }
import ../share/trip { Route }
import ./access
import ./crowding { Crowding, describes, sums }
import ./report { RouteReport, RouteTally }
import ./sheet_rules { latest_figures, status_of }
import ./sound_sheets
import ./state { State }

// What one sheet adds to a route's report: its latest figures, with the repair that was accepted.
// A crew's part 1 adds the sums and the repair that were accepted, and its other parts add nothing.
spec fn trip_of(db: State, id: Text, covering: Survey, route: Route) -> (Period, RepairedTrip)? {
  sheet = try access.saved(db, id)
  figures = latest_figures(sheet)
  if sheet.route != route or status_of(sheet) != :accepted { return none }
  if not covering.covers(figures.date, figures.departure) { return none }
  period = survey.period_of(figures.departure)
  match (try sheet.decisions.last()).verdict {
    :accepted(repair) => (period, RepairedTrip { counts: loads.as_sums(figures.counts), repair })
    :accepted_in_crew(acceptance_id) if figures.part.number == 1 => {
      crew = try access.saved_acceptance(db, acceptance_id)
      (period, RepairedTrip { counts: crew.sums, repair: crew.repair })
    }
    else => none
  }
}

pub spec fn chosen(
  db: State,
  ids: [Text],
  covering: Survey,
  route: Route,
) -> [(Period, RepairedTrip)] {
  ids.filter_map(id => trip_of(db, id, covering, route))
}

// Each route has the sums of just its own trips from these sheets, and one that has none is left
// out.
pub spec fn groups(
  by_route: Map<Route, RouteTally>,
  db: State,
  ids: [Text],
  covering: Survey,
) -> Bool {
  (every route, tally in by_route {
    tally.day.trip_count > 0 and tallies(tally, chosen(db, ids, covering, route))
  })
    and every route: Route {
      by_route.has(route) or chosen(db, ids, covering, route).is_empty()
    }
}

pub spec fn trips_in(period: Period, trips: [(Period, RepairedTrip)]) -> [RepairedTrip] {
  trips.filter(it => it.0 == period).map(it => it.1)
}

pub spec fn tallies(tally: RouteTally, trips: [(Period, RepairedTrip)]) -> Bool {
  sums(tally.day, trips.map(it => it.1)) and every period: Period {
    if tally.periods.get(period) is some(part) {
      sums(part, trips_in(period, trips))
    } else {
      trips_in(period, trips).is_empty()
    }
  }
}

// The figures are right for the whole day, and for each period that had a trip.
pub spec fn reports_on(found: RouteReport, trips: [(Period, RepairedTrip)]) -> Bool {
  describes(found.crowding, trips.map(it => it.1))
    and (every part in found.periods { describes(part.crowding, trips_in(part.period, trips)) })
    and every period: Period {
      trips_in(period, trips).is_empty() or any part in found.periods { part.period == period }
    }
}

// Whatever was counted, a planner is only shown trips that are possible and fit their line, and no
// stretch carries fewer than zero people.
pub proof fn shows_possible_loads(db: State, covering: Survey, found: RouteReport) {
  spec trips = chosen(db, access.saved_ids(db), covering, found.route)

  require sound_sheets.is_valid(db) and reports_on(found, trips)

  claim every (_, it) in trips {
    repair.is_possible(it.counts, it.repair)
      and db.lines.row(found.route.line_id)?.stops.size == it.counts.size
  }

  claim every stretch in found.crowding.stretches { 0 <= stretch.highest <= stretch.total }
}

// The fullest of a's stretches has a higher average load than the fullest of b's.
pub spec fn has_higher_peak(a: Crowding, b: Crowding) -> Bool {
  peak(a) * b.trip_count > peak(b) * a.trip_count
}

pub spec fn peak(crowding: Crowding) -> Int { crowding.stretches.map(it => it.total).max() else 0 }

// No route is listed after a quieter one.
pub spec fn are_in_order(reports: [RouteReport]) -> Bool {
  every i in 0..reports.size {
    every earlier in 0..i {
      not has_higher_peak(reports[i].crowding, reports[earlier].crowding)
    }
  }
}

// A route is called the busiest just when no other is above it.
pub spec fn are_marked(reports: [RouteReport]) -> Bool {
  every found in reports {
    found.is_busiest
      == every other in reports { not has_higher_peak(other.crowding, found.crowding) }
  }
}

// Comparing averages without dividing is still an order that routes can be sorted by.
pub proof fn averages_are_ordered(a: Crowding, b: Crowding, c: Crowding) {
  require a.trip_count > 0 and b.trip_count > 0 and c.trip_count > 0

  about has_higher_peak(a, c), has_higher_peak(a, b)
  claim if has_higher_peak(a, c) { has_higher_peak(a, b) or has_higher_peak(b, c) }
}

// The first of the busiest stretches has the highest total.
pub spec fn names_peak(crowding: Crowding) -> Bool {
  crowding.trip_count > 0
    and crowding.busiest.first() is some(at)
    and crowding.stretches.get(at)?.total == peak(crowding)
}
