// The busiest stretch on the network, and on each route.
import icons { Icon }
import time
import ../../share/survey { Days, Period, Survey }
import ../../share/trip { Direction, Route }
import ../../src/report { RouteReport }
import ./layout { Field, Shell }
import ./line_views { LineBadge }
import ./route_report { RouteDetail, busiest_average, busiest_name }

// The filters and the route that's open are in the address, so a planner can share what they see.
view ReportScreen(
  edit from: time.Date? = none,
  edit to: time.Date? = none,
  edit days: Days = :every_day,
  edit period: Period? = none,
  edit line: Text = "",
  edit direction: Direction = :outbound,
) at "/report" in Shell {
  live reports =
    await Server.report.routes(Survey { from: @from, to: @to, days: @days, period: @period })
  live chosen =
    @reports.find_where(it => it.route == Route { line_id: @line, direction: @direction }) else 0
  live is_filtered = Survey { from: @from, to: @to, days: @days, period: @period } != Survey {}

  <title>"Busiest stretch"</title>
  <header>
    <hgroup><h1>"Busiest stretch"</h1><p>"Across accepted trips, with their repairs"</p></hgroup>
    <a class="button" href="/accepted-trips.csv" download>
      <Icon name={icons.download}/>"Download all accepted trips"
    </a>
  </header>
  <div class="filters">
    <Field label="From" type="date" value={edit @from}/>
    <Field label="To" type="date" value={edit @to}/>
    <label>
      "Days"
      <select value={edit @days}>
        for choice in Days.all { <option value={choice.name}>{choice.label()}</option> }
      </select>
    </label>
    <label>
      "Time of day"
      <select value={edit @period}>
        <option value="">"All day"</option>
        for choice in Period.all { <option value={choice.name}>{choice.label}</option> }
      </select>
    </label>
  </div>
  if @reports.get(@chosen) is some(open) {
    <div class="report">
      <div class="routes" role="group" aria-label="Routes, busiest first">
        <p class="muted">"Each route's busiest stretch, and its average load"</p>
        for i, found in @reports key "{found.route.line_id} {found.route.direction.name}" {
          <RouteButton
            found={found}
            is_open={i == @chosen}
            on.open={(@line, @direction) = (found.route.line_id, found.route.direction)}
          />
        }
      </div>
      <RouteDetail found={open}/>
    </div>
  } else if @is_filtered {
    <p class="empty">"No accepted trips match these filters."</p>
  } else {
    <p class="empty">"Once you've accepted a sheet, its busiest stretch will be here."</p>
  }
}

view RouteButton(found: RouteReport, is_open: Bool, on.open) {
  live destination = trip.destination(found.line, found.route.direction)

  <button
    class="plain"
    aria-label="{found.line.title()} to {@destination}"
    aria-pressed={is_open}
    on.click={on.open()}
  >
    <span class="route">
      <LineBadge name={found.line.title()} color={found.line.color}/>" to {@destination}"
    </span>
    <small class="muted">{busiest_name(found, found.crowding)}</small>
    <strong class="number">{busiest_average(found.crowding)}</strong>
  </button>
}
