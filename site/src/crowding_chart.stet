// The average load on each stretch of a route, and the most that any one trip carried there.
import ../../share/line { Line }
import ../../src/crowding { Crowding }
import ./profile { Bar, BarLabel, Profile, Scale }

pub view CrowdingChart(stops: [Text], line: Line, crowding: Crowding) {
  live scale = Scale.covering(crowding.stretches.map(stretch => stretch.highest))

  // Drawing a capacity that's far above the loads would flatten them.
  live shows_capacity = line.capacity <= @scale.high

  <Profile stops={stops} color={line.color} scale={@scale} label="The average load on each stretch">
    for at, stretch in crowding.stretches key at {
      average = F64(stretch.total) / F64(crowding.trip_count)
      <Bar
        class="fullest"
        stop={at}
        stop_count={stops.size}
        scale={@scale}
        from={average}
        to={F64(stretch.highest)}
      />
      <Bar
        class={if crowding.busiest.has(at) { "busiest" } else { "average" }}
        stop={at}
        stop_count={stops.size}
        scale={@scale}
        from={0.0}
        to={average}
      />
      <BarLabel class="figure" stop={at} stop_count={stops.size} y={@scale.y(average) - 6.0}>
        {average.round().to_fixed(0)}
      </BarLabel>
    }
    if @shows_capacity {
      y = @scale.y(F64(line.capacity))
      <line class="capacity" x1="0" x2="100%" y1={y} y2={y}/>
      <text class="capacity" x="100%" y={y - 5.0}>"Full"</text>
    }
  </Profile>
  <ul class="legend">
    <li class="busiest">"Busiest stretch"</li>
    <li class="counted">"Average load"</li>
    <li class="fullest">"Fullest trip"</li>
  </ul>
}
