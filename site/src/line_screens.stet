// The list of lines, and the form with which a planner adds one.
import editing { Draft }
import icons { Icon }
import router
import ../../share/line { Color }
import ../../src/account
import ../../src/lines { LineDetails, ListedLine }
import ./layout { Field, Shell }
import ./line_views { LineBadge, StopStrip }

view LinesScreen() at "/lines" in Shell {
  live all_lines = await Server.lines.list()
  live is_planner = await Server.account.is_planner()

  <title>"Lines"</title>
  <header>
    <h1>"Lines"</h1>
    if @is_planner {
      <a class="button primary" href="/lines/new"><Icon name={icons.plus}/>"Add a line"</a>
    }
  </header>
  if @all_lines.is_empty() {
    <p class="empty">"There are no lines yet. A planner adds each one, with its stops."</p>
  }
  <div class="cards">
    for listed in @all_lines { <LineCard listed={listed}/> }
  </div>
}

view LineCard(listed: ListedLine) {
  live line = listed.line

  <article class="card stack">
    <h2><LineBadge name={@line.name} color={@line.color}/></h2>
    <p class="muted">"{@line.stops.size} stops, and room for {@line.capacity} on a tram"</p>
    <StopStrip line={@line}/>
  </article>
}

view NewLineScreen() at "/lines/new" in Shell {
  var draft = Draft<LineDetails>.blank()

  <title>"Add a line"</title>
  <h1>"Add a line"</h1>
  <form
    class="card short-form"
    edits={edit @draft}
    key={1}
    on.submit={
      _ = await Server.lines.add(form)
      router.push("/lines")
    }
  >
    <LineFields details={edit @draft}/>
  </form>
}

view LineFields(edit details: Draft<LineDetails>) {
  <Field label="Name" value={edit @details.name} required autocomplete="off"/>
  <label>
    "Color"
    <select value={edit @details.color}>
      for color in Color.all { <option value={color.name}>{color.name}</option> }
    </select>
  </label>
  <Field
    label="Room on a tram, seated and standing"
    inputmode="numeric"
    value={edit @details.capacity}
    required
  />
  <div>
    <label>
      "Stops"
      <textarea class="stop-list" value={edit @details.stops} required></textarea>
    </label>
    <small class="muted">
      "One to a row, from one end to the other. The way back is added for you."
    </small>
  </div>
  <footer>
    <button type="button" on.click={router.push("/lines")}>"Cancel"</button>
    <button class="primary">"Save"</button>
  </footer>
}
