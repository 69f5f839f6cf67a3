// One sheet: its load, what's wrong with it, the repair, and what has been decided.
import icons { Icon }
import ../../share/loads { Sums }
import ../../share/repair { Repair }
import ../../share/repaired_trip { RepairedTrip }
import ../../share/review { Standing }
import ../../share/trip
import ../../src/sheet_page { SheetPage, ShownCrew, ShownDecision, ShownVersion }
import ./crew_views { CrewList, PartsTable }
import ./findings { Additions, Faults }
import ./history { History }
import ./layout { Shell }
import ./line_views { LineBadge }
import ./load_chart { LoadChart }
import ./sheet_actions { SheetActions }
import ./status_badge { StatusBadge }
import ./stop_table { StopTable }
import ./words

// It shows the latest version, unless the address asks for another.
view SheetScreen(id: Text, version: Int? = none) at "/sheets/{id}" in Shell {
  live page = await Server.sheet_page.get(id)
  live latest = @page.versions[@page.versions.size - 1]
  live shown = @page.versions.first_where(it => it.number == version) else @latest
  live counts = loads.alone(@shown.figures.counts)
  live stops = trip.stops_along(@page.line, @page.route.direction)
  live crew = if @shown.number == @latest.number { @page.crew } else { none }
  live own =
    repaired_trip.of_single_sheet(@shown.figures, verdict: @shown.decisions.last()?.verdict)
  live checked = if @own is none { @crew?.trip } else { @own }
  live heading = "{words.clock(@shown.figures.departure)} to {trip.destination(@page.line, @page.route.direction)}"

  <title>{@heading}</title>
  <hgroup>
    <h1><LineBadge name={@page.line.title()} color={@page.line.color}/>" {@heading}"</h1>
    <p>
      "{words.day(@shown.figures.date)}, counted by {@page.counter}"
      if not @shown.figures.part.is_alone() {
        " " <span class="badge">{words.part(@shown.figures.part)}</span>
      }
    </p>
  </hgroup>
  if @shown.number == @latest.number {
    if @latest.decisions.last() is some(decision) { <ReturnNotice decision={decision}/> }
  } else {
    <p class="alert warning">
      <span>
        "This is version {@shown.number} of {@latest.number}. "
        <a href="/sheets/{id}">"See the latest"</a>
      </span>
    </p>
  }
  <div class="sheet">
    <Assessment page={@page} shown={@shown} stops={@stops} crew={@crew} checked={@checked}/>
    <div class="stack figures">
      if @checked is some(RepairedTrip { counts: sums, repair }) {
        <div class="card stack">
          <Totals counts={sums} repair={repair} capacity={@page.line.capacity}/>
          <LoadChart stops={@stops} color={@page.line.color} counts={sums} repair={repair}/>
        </div>
      }
      if @crew is some(crew) { <PartsTable stops={@stops} parts={crew.parts}/> }
      if @checked is some(RepairedTrip { counts: sums, repair }) {
        if @crew is not none { <h2>"The parts added up"</h2> }
        <StopTable stops={@stops} counts={sums} repair={repair}/>
      } else if @crew is none {
        <StopTable stops={@stops} counts={@counts} repair={Repair {}} has_loads={false}/>
      }
    </div>
    <div class="card stack">
      <h2>"History"</h2>
      <History page={@page} stops={@stops} shown_number={@shown.number}/>
    </div>
  </div>
}

pub view ReturnNotice(decision: ShownDecision) {
  if decision.verdict is :returned(reason) {
    <p class="alert danger returned">
      <span><strong>"{decision.by_name} returned this sheet: "</strong>{reason}</span>
    </p>
  }
}

// Only the latest version can be decided on, so an earlier one has no buttons.
view Assessment(
  page: SheetPage,
  shown: ShownVersion,
  stops: [Text],
  crew: ShownCrew?,
  checked: RepairedTrip?,
) {
  live is_latest = shown.number == page.standing.version
  live is_accepted = shown.decisions.last()?.verdict is some(:accepted(_) | :accepted_in_crew(_))

  <aside class="card stack">
    <div class="row">
      <h2>
        if shown.figures.part.is_alone() {
          "What the check found"
        } else {
          "Counted by a crew of {shown.figures.part.crew_size}"
        }
      </h2>
      if @is_latest {
        <span class="end"><StatusBadge status={page.standing.status}/></span>
      }
    </div>
    if crew is some(parts) { <CrewList crew={parts} open_id={page.standing.id}/> }
    if shown.figures.part.is_alone() and not shown.figures.note.is_blank() {
      <div>
        <strong>"Note from {page.counter}"</strong>
        <blockquote class="remark">{shown.figures.note}</blockquote>
      </div>
    }
    if checked is some(RepairedTrip { counts: sums, repair }) {
      if crew is not none { <h2>"What the check found in the sums"</h2> }
      <Faults stops={stops} counts={sums}/>
      if repair.is_needed() {
        <h2>
          if @is_accepted { "Accepted repair" } else { "Proposed repair" }
        </h2>
        <Additions stops={stops} counts={sums} repair={repair}/>
      }
    } else if crew is none {
      <p class="muted">
        "A part needn't add up by itself. The crew's parts are reviewed together."
      </p>
    }
    if @is_latest and page.rival is some(id) {
      <p class="alert warning rival">
        <span>
          <a href="/sheets/{id}">"Another count"</a>
          " of this trip is waiting, and only one can be accepted."
        </span>
      </p>
    }
    <SheetActions
      standing={page.standing}
      crew={standings(page)}
      allowed={if @is_latest { page.allowed } else { [] }}
    />
    if @is_latest { <NextStep page={page}/> }
  </aside>
}

fn standings(page: SheetPage) -> List<Standing> {
  page.crew?.parts.map(part => part.standing) else []
}

view NextStep(page: SheetPage) {
  if page.accepted_instead is some(id) {
    <p class="alert warning">
      <span>
        <a href="/sheets/{id}">"Another sheet"</a>
        " for this trip has been accepted, and only one can be."
      </span>
    </p>
  }
  if page.standing.status is :waiting and page.allowed.has(:correct) {
    <p class="muted">
      "You counted this trip, so someone else will review it. You can correct it until then."
    </p>
  }
  if page.crew is not none and page.allowed.is_empty() {
    <p class="muted">"You counted part of this trip, so only another planner can review it."</p>
  }
  if page.allowed == [:withdraw] {
    <p class="muted">
      "This sheet has no room for another version. To change it, withdraw it and hand in a new one."
    </p>
  }
  if not page.allowed.has(:accept)
      and page.next_to_review is some(id)
      and not standings(page).any(part => part.id == id) {
    <a class="button primary" href="/sheets/{id}">
      "Review the next sheet"<Icon name={icons.arrow_right}/>
    </a>
  }
}

view Totals(counts: Sums, repair: Repair, capacity: Int) {
  live highest = repair.loads(counts).max() else 0

  <dl class="stats">
    <div><dt>"Counted on"</dt><dd>"{loads.total_ons(counts)}"</dd></div>
    <div><dt>"Counted off"</dt><dd>"{loads.total_offs(counts)}"</dd></div>
    <div>
      <dt>"Most aboard"</dt>
      <dd>"{@highest}"</dd>
      if @highest != loads.loads(counts).max() { <dd class="warning">"With the repair"</dd> }
      if @highest > capacity { <dd class="danger">"There's only room for {capacity}"</dd> }
    </div>
  </dl>
}
