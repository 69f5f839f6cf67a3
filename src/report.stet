// The busiest stretch of each route, across accepted trips.
import server/backend { Staff, User }
import ../share/line { Line }
import ../share/survey { Period, Survey }
import ../share/trip { Route }
import ./access
import ./crowding { Crowding, Trip }
import ./state { State }

pub data PeriodReport { key period: Period, crowding: Crowding }

// `periods` leaves out those that had no trips. `is_busiest` is true of each route that ties for
// the highest average load.
pub data RouteReport {
  route: Route,
  line: Line,
  crowding: Crowding,
  periods: List<PeriodReport>,
  is_busiest: Bool = false,
}

// The route whose busiest stretch has the highest average load is first. One that has no accepted
// trips is left out.
export query routes(planner: Staff, db: State, covering: Survey) -> List<RouteReport> {
  var reports = List<RouteReport>()
  for route, trips in accepted_trips(db, User.of_staff(planner), covering) {
    reports.push(RouteReport {
      route,
      line: access.line(db, route.line_id),
      crowding: crowding.add_up(trips.map(((_, accepted)) => accepted)),
      periods: Period.all.filter_map(period => period_report(period, trips)),
    })
  }

  reports.sort_with((a, b) => is_busier(a.crowding, b.crowding))
  for i in 0..reports.size {
    reports[i].is_busiest = not is_busier(reports[0].crowding, reports[i].crowding)
  }

  reports
}

fn accepted_trips(db: State, user: User, covering: Survey) -> Map<Route, List<(Period, Trip)>> {
  var by_route = Map<Route, List<(Period, Trip)>>()
  access.each_sheet(db, user, visible => {
    (sheet, figures) = (visible.sheet, visible.sheet.figures())
    if sheet.verdict() is some(:accepted(repair))
        and covering.covers(figures.date, figures.departure) {
      accepted = Trip { counts: figures.counts, repair }
      by_route.get_or_insert(sheet.route, []).push((survey.period_of(figures.departure), accepted))
    }
  })

  by_route
}

fn period_report(period: Period, trips: [(Period, Trip)]) -> PeriodReport? {
  within = trips.filter(it => it.0 == period).map(it => it.1)
  if within.is_empty() { none } else { PeriodReport { period, crowding: crowding.add_up(within) } }
}

// This compares two averages exactly, without dividing.
fn is_busier(a: Crowding, b: Crowding) -> Bool {
  a.stretches[a.busiest[0]].total * b.trip_count > b.stretches[b.busiest[0]].total * a.trip_count
}
