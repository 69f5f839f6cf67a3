// One trip's load, as it was counted, with a repair drawn on top.
import ../../share/line { Color }
import ../../share/loads { Sums }
import ../../share/repair { Repair }
import ./profile { Bar, BarLabel, Profile, Scale }
import ./words

pub view LoadChart(stops: [Text], color: Color, counts: Sums, repair: Repair = Repair {}) {
  live counted = loads.loads(counts)
  live repaired = repair.loads(counts)
  live scale = Scale.covering(@counted + @repaired)
  live figure_size = (@counted + @repaired).map(load => "{load.abs()}".size).max() else 0
  live last = counts.size - 1

  <Profile
    stops={stops}
    color={color}
    scale={@scale}
    label="The load after each stop"
    figure_size={@figure_size}
  >
    for stop, load in @counted key stop {
      // After the last stop there's no stretch to repair, and anyone who's aboard is a fault.
      <Column
        stop={stop}
        stop_count={counts.size}
        scale={@scale}
        counted={load}
        repaired={if stop == @last { load } else { @repaired[stop] }}
        is_fault={loads.is_fault(@counted, stop)}
      />
    }
    if repair.missed_ons > 0 {
      <Marker at={profile.across(F64(repair.stop), counts.size)} top={0}>
        "+{repair.missed_ons} on"
      </Marker>
    }
    if repair.missed_offs > 0 {
      <Marker at={profile.across(F64(@last), counts.size)} top={14}>
        "+{repair.missed_offs} off"
      </Marker>
    }
  </Profile>
  <ul class="legend">
    <li class="counted">"Aboard, as counted"</li>
    if @counted.any(load => load < 0) or @counted[@last] != 0 {
      <li class="fault">"Below zero, or left at the end"</li>
    }
    if repair.is_needed() { <li class="added">"Added by the repair"</li> }
  </ul>
}

view Column(stop: Int, stop_count: Int, scale: Scale, counted: Int, repaired: Int, is_fault: Bool) {
  live (load, top) = (F64(counted), F64(repaired))

  <g class="column">
    <Bar
      class={if is_fault { "fault" } else { "counted" }}
      stop={stop}
      stop_count={stop_count}
      scale={scale}
      from={0.0}
      to={@load}
    />
    if counted < 0 {
      <BarLabel class="fault" stop={stop} stop_count={stop_count} y={scale.y(@load) + 14.0}>
        {words.signed(counted)}
      </BarLabel>
    }
    if repaired != counted {
      <Bar
        class="added"
        stop={stop}
        stop_count={stop_count}
        scale={scale}
        from={max(@load, 0.0)}
        to={@top}
      />
    }
    if repaired >= 0 {
      <BarLabel
        class={if repaired != counted { "added" } else if is_fault { "fault" } else { "counted" }}
        stop={stop}
        stop_count={stop_count}
        y={scale.y(@top) - 6.0}
      >
        "{repaired}"
      </BarLabel>
    }
  </g>
}

// Points out a stop where the repair adds people. Its words face the middle of the chart.
view Marker(at: F64, top: Int, children: view()) {
  live is_on_right = at > 50.0

  <svg class="marker" x="{at}%">
    <line y1={top + 2} y2={profile.track_y}/>
    <text
      x={if @is_on_right { -6 } else { 6 }}
      y={top + 13}
      text-anchor={if @is_on_right { "end" } else { "start" }}
    >
      children()
    </text>
  </svg>
}
