// One sheet: its load, what's wrong with it, and the repair.
import ../../share/loads { Counts }
import ../../share/repair { Repair }
import ../../share/trip
import ../../src/sheet_page
import ./findings { Additions, Faults }
import ./layout { Shell }
import ./line_views { LineBadge }
import ./load_chart { LoadChart }
import ./stop_table { StopTable }
import ./words

view SheetScreen(id: Text) at "/sheets/{id}" in Shell {
  live page = await Server.sheet_page.get(id)
  live figures = @page.versions[@page.versions.size - 1].figures
  live stops = trip.stops_along(@page.line, @page.route.direction)
  live proposal = repair.propose(@figures.counts)
  live heading =
    "{words.clock(@figures.departure)} to {trip.destination(@page.line, @page.route.direction)}"

  <title>{@heading}</title>
  <header>
    <hgroup>
      <h1><LineBadge name={@page.line.name} color={@page.line.color}/>" {@heading}"</h1>
      <p>"{words.day(@figures.date)}, counted by {@page.counter}"</p>
    </hgroup>
  </header>
  <div class="with-aside">
    <aside class="stack">
      <div class="card stack">
        <h2>"What the check found"</h2>
        <Faults stops={@stops} counts={@figures.counts}/>
        if @proposal.is_needed() {
          <h2>"Proposed repair"</h2>
          <Additions stops={@stops} counts={@figures.counts} repair={@proposal}/>
        }
      </div>
    </aside>
    <div class="stack">
      <div class="card stack">
        <Totals counts={@figures.counts} repair={@proposal} capacity={@page.line.capacity}/>
        <LoadChart
          stops={@stops}
          color={@page.line.color}
          counts={@figures.counts}
          repair={@proposal}
        />
      </div>
      <StopTable stops={@stops} counts={@figures.counts} repair={@proposal}/>
    </div>
  </div>
}

view Totals(counts: Counts, repair: Repair, capacity: Int) {
  live highest = repair.loads(counts).max() else 0

  <dl class="stats">
    <div><dt>"Counted on"</dt><dd>"{loads.total_ons(counts)}"</dd></div>
    <div><dt>"Counted off"</dt><dd>"{loads.total_offs(counts)}"</dd></div>
    <div>
      <dt>"Most aboard"</dt>
      <dd>"{@highest}"</dd>
      if @highest != loads.loads(counts).max() { <dd class="warning">"With the repair"</dd> }
      if @highest > capacity { <dd class="danger">"There's only room for {capacity}"</dd> }
    </div>
  </dl>
}
