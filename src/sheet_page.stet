// All that a sheet's screen shows.
import server/backend { User }
import ../share/line { Line }
import ../share/trip { Figures, Route }
import ./access
import ./account
import ./state { State }

pub data ShownVersion { key number: Int, figures: Figures, handed_in_at: Moment }

pub data SheetPage { route: Route, line: Line, counter: Text, versions: List<ShownVersion> }
  where not versions.is_empty()

export query get(user: User, db: State, id: Text) -> SheetPage {
  (counter_id, sheet) = access.sheet(db, user, id)
  var versions = List<ShownVersion>()
  for index, version in sheet.versions {
    versions.push(ShownVersion {
      number: index + 1,
      figures: version.figures,
      handed_in_at: version.handed_in_at,
    })
  }

  SheetPage {
    route: sheet.route,
    line: access.line(db, sheet.route.line_id),
    counter: account.name_of(db, counter_id),
    versions,
  }
}
