// The list of lines.
import icons { Icon }
import ../../src/account
import ../../src/lines { ListedLine }
import ./layout { Shell }
import ./line_views { LineBadge, StopStrip }

view LinesScreen() at "/lines" in Shell {
  live all_lines = await Server.lines.list()
  live is_planner = await Server.account.is_planner()

  <title>"Lines"</title>
  <header>
    <h1>"Lines"</h1>
    if @is_planner {
      <a class="button primary" href="/lines/new"><Icon name={icons.plus}/>"Add a line"</a>
    }
  </header>
  if @all_lines.is_empty() {
    <p class="empty">"There are no lines yet. A planner adds each one, with its stops."</p>
  }
  <div class="cards">
    for listed in @all_lines.sorted_by(it => it.line.is_retired()) {
      <LineCard listed={listed} may_edit={@is_planner}/>
    }
  </div>
}

view LineCard(listed: ListedLine, may_edit: Bool) {
  live line = listed.line

  <article class="card stack">
    <div class="row">
      <h2><LineBadge name={@line.title()} color={@line.color}/></h2>
      if may_edit {
        <a
          class="button ghost small end"
          href="/lines/new?like={listed.id}"
          aria-label="Copy {@line.title()}"
        >
          "Copy"
        </a>
        <a class="button small" href="/lines/{listed.id}/edit" aria-label="Edit {@line.title()}">
          "Edit"
        </a>
      }
    </div>
    <p class="muted">"{@line.stops.size} stops, and room for {@line.capacity} on a tram"</p>
    <StopStrip line={@line}/>
  </article>
}
