// How full one route's trams are, stretch by stretch and through the day.
import fields
import extra/data_table { Query, column }
import ../../share/line { max_stops }
import ../../share/trip
import ../../src/crowding { Crowding }
import ../../src/report { RouteReport }
import ./crowding_chart { CrowdingChart }
import ./words

fn stretch_name(found: RouteReport, at: Int) -> Text {
  stops = trip.stops_along(found.line, found.route.direction)
  "{stops[at]} → {stops[at + 1]}"
}

pub fn busiest_name(found: RouteReport, crowding: Crowding) -> Text {
  first = stretch_name(found, crowding.busiest[0])
  others = crowding.busiest.size - 1
  if others == 0 { first } else { "{first}, tied with {others.with_noun("other", "others")}" }
}

pub fn busiest_average(crowding: Crowding) -> Text {
  words.average(crowding.stretches[crowding.busiest[0]].total, crowding.trip_count)
}

pub view RouteDetail(found: RouteReport) {
  live crowding = found.crowding
  live busiest = @crowding.stretches[@crowding.busiest[0]]
  live capacity = found.line.capacity

  <div class="stack">
    <div class="card stack">
      <hgroup>
        <p>
          if found.is_busiest { "Busiest of all routes: " }
          "{found.line.title()} to {trip.destination(found.line, found.route.direction)}"
        </p>
        <h2 class="headline">{busiest_name(found, @crowding)}</h2>
      </hgroup>
      <dl class="stats">
        <div>
          <dt>"Average load"</dt>
          <dd>{busiest_average(@crowding)}</dd>
          <dd>
            "{words.percent(@busiest.total, @capacity * @crowding.trip_count)} of a full tram"
          </dd>
        </div>
        <div>
          <dt>"Fullest trip"</dt>
          <dd>"{@busiest.highest}"</dd>
          <dd class.danger={@busiest.highest > @capacity}>"Room for {@capacity}"</dd>
        </div>
        <div><dt>"Trips"</dt><dd>"{@crowding.trip_count}"</dd></div>
      </dl>
      <CrowdingChart
        stops={trip.stops_along(found.line, found.route.direction)}
        line={found.line}
        crowding={@crowding}
      />
    </div>
    <div class="card stack">
      <hgroup>
        <h2>"Through the day"</h2><p>"The busiest stretch in each period, and its average load"</p>
      </hgroup>
      <ul class="list periods">
        for part in found.periods {
          <li>
            <div>
              "{part.period.label}: {busiest_name(found, part.crowding)}"
              <small>
                "{part.period.hours}, {part.crowding.trip_count.with_noun("trip", "trips")}"
              </small>
            </div>
            <strong class="number">{busiest_average(part.crowding)}</strong>
          </li>
        }
      </ul>
    </div>
    <StretchTable found={found}/>
  </div>
}

// `total` and `repaired` are sums over the trips, which sort as their averages do.
data StretchRow { position: Int, name: Text, total: Int, repaired: Int, highest: Int }

StretchRow is fields.Fields

view StretchTable(found: RouteReport) {
  live stretches = found.crowding.stretches
  live rows = List.filled_by(@stretches.size, at => StretchRow {
    position: at,
    name: stretch_name(found, at),
    total: @stretches[at].total,
    repaired: @stretches[at].repaired,
    highest: @stretches[at].highest,
  })

  live columns = [
    column("name", "Stretch", sortable: false),
    column("total", "Average"),
    column("repaired", "From repairs"),
    column("highest", "Fullest"),
  ]
  var query = Query { page_size: max_stops }
  live table =
    data_table.table(@rows, row => "{row.position}", @columns, @query, on.query: @query = value)

  <data_table.Table table={@table} label="Load on each stretch" cards={false} class="snug">
    view cell(row, field) {
      match field {
        "total" => "{words.average(row.total, found.crowding.trip_count)}"
        "repaired" => "{words.average(row.repaired, found.crowding.trip_count)}"
        else => "{@table.cell_text(row, field)}"
      }
    }
  </data_table.Table>
}
