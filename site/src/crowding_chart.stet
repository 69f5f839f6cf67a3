// The average load on each stretch of a route, and the most that any one trip carried there.
import ../../share/line { Line }
import ../../src/crowding { Crowding }
import ./profile { Bar, BarLabel, Profile, Scale }
import ./words

pub view CrowdingChart(stops: [Text], line: Line, crowding: Crowding) {
  live scale = Scale.covering(crowding.stretches.map(stretch => stretch.highest))
  live averages =
    crowding.stretches.map(stretch => words.average(stretch.total, crowding.trip_count))
  live figure_size = @averages.map(text => text.size).max() else 0

  // Drawing a capacity that's far above the loads would flatten them.
  live shows_capacity = line.capacity <= @scale.high

  <Profile
    stops={stops}
    color={line.color}
    scale={@scale}
    label="The average load on each stretch"
    figure_size={@figure_size}
  >
    for at, stretch in crowding.stretches key at {
      average = F64(stretch.total) / F64(crowding.trip_count)
      <Bar
        class="fullest"
        stop={at}
        stop_count={stops.size}
        scale={@scale}
        from={average}
        to={F64(stretch.highest)}
      />
      <Bar
        class={if crowding.busiest.has(at) { "busiest" } else { "average" }}
        stop={at}
        stop_count={stops.size}
        scale={@scale}
        from={0.0}
        to={average}
      />
      <BarLabel
        class="figure"
        stop={at}
        stop_count={stops.size}
        y={label_y(@scale.y(average), @scale.y(F64(stretch.highest)))}
      >
        {@averages[at]}
      </BarLabel>
    }
    if @shows_capacity {
      y = @scale.y(F64(line.capacity))
      <line class="capacity" x1="0" x2="100%" y1={y} y2={y}/>
      <text class="capacity" x="100%" y={y - 5.0}>"Full"</text>
    }
  </Profile>
  <ul class="legend">
    <li class="busiest">"Busiest stretch"</li>
    <li class="counted">"Average load"</li>
    <li class="fullest">"Fullest trip"</li>
  </ul>
}

// A label goes just above its average's bar, inside the pale one. If that has no room for it, it
// goes above both, so that the pale bar's edge doesn't cross it.
fn label_y(average_y: F64, fullest_y: F64) -> F64 {
  if average_y - fullest_y >= 22.0 { average_y - 6.0 } else { fullest_y - 6.0 }
}
