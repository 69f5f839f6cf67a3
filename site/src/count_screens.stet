// Choosing a tram, and counting its trip.
import drafts
import editing { Draft }
import icons { Icon }
import router
import widgets/dialog
import widgets/toasts
import ../../share/line { Line }
import ../../share/loads { Count }
import ../../share/trip { Direction, Figures, Route }
import ../../src/lines
import ../../src/sheets
import ./count_date
import ./count_fields { CountFields, Tallies }
import ./layout { Shell }
import ./line_views { LineBadge }

view ChooseTram() at "/count" in Shell {
  live all_lines = await Server.lines.list()
  live running = @all_lines.filter(listed => not listed.line.is_retired())
  live retired = @all_lines.filter(listed => listed.line.is_retired())

  <title>"Count a trip"</title>
  <hgroup><h1>"Count a trip"</h1><p>"Which tram are you on?"</p></hgroup>
  if @running.is_empty() {
    <p class="empty">"There are no lines to count yet. A planner has to add one first."</p>
  }
  <div class="cards">
    for listed in @running { <LineChoice id={listed.id} line={listed.line}/> }
  </div>
  if not @retired.is_empty() {
    <details>
      <summary>"Retired lines"</summary>
      <div class="cards">
        for listed in @retired { <LineChoice id={listed.id} line={listed.line}/> }
      </div>
    </details>
  }
}

view LineChoice(id: Str, line: Line) {
  <article class="card stack">
    <h2><LineBadge name={line.title()} color={line.color}/></h2>
    for direction in Direction.all {
      destination = trip.destination(line, direction)
      path: Href = "/count/{id}/{direction.name}"
      <a class="choice" href={path} aria-label="{line.title()} to {destination}">
        <span>
          <strong>"To {destination}"</strong>
          <small class="muted">"From {trip.stops_along(line, direction)[0]}"</small>
        </span>
        if drafts.on_other_screens().any(draft => draft.path == "{path}") {
          <span class="badge warning">"Unfinished"</span>
        }
        <Icon name={icons.chevron_right}/>
      </a>
    }
  </article>
}

view CountScreen(line_id: Text, direction: Direction) at "/count/{line_id}/{direction}" in Shell {
  live line = await Server.lines.one(line_id)
  var offered_date = count_date.today()
  var draft = Draft<Figures>.blank().preset((edit new) => {
    new.counts.set(List.filled(@line.stops.size, Count {}))
    if @offered_date is some(date) { new.date.set(date) }
  })

  live dating = count_date.dating(
    "{line_id} {direction.name}",
    @draft.date.text(),
    count_date.has_entries(@draft),
    on.offer: @offered_date = value,
    on.enter: @draft.date.set(value),
  )

  <title>"Count a trip"</title>
  <hgroup>
    <h1>
      <LineBadge name={@line.title()} color={@line.color}/>
      " to {trip.destination(@line, direction)}"
    </h1>
    <p>"Keep this page open as you ride, and you'll only need a signal to hand the sheet in."</p>
  </hgroup>
  if @line.is_retired() {
    <p class="alert warning">
      "This line has been retired, so it only takes trips from when it ran."
    </p>
  }
  <form
    id="count"
    class="full-form"
    edits={edit @draft}
    key="{line_id} {direction.name}"
    on.reset={@dating.start_afresh()}
    on.submit={
      id = await Server.sheets.hand_in(Route { line_id, direction }, form)
      form.reset()
      toasts.show("Your sheet has been handed in.", kind: :success)
      router.push("/sheets/{id}")
    }
  >
    <drafts.Autosave name="count"/>
    <CountFields
      part={edit @draft.part}
      date={edit @draft.date}
      departure={edit @draft.departure}
      note={edit @draft.note}
      typed_counts={@draft.counts.map(count => copy count)}
      line={@line}
      direction={direction}
      on.date={@dating.keep_own_date(@draft)}
      on.entry={@dating.after_entry(@draft)}
    >
      view tallies(i, stop) {
        // allow(old-index): a trip's stops never move.
        <Tallies
          position={i}
          stop={stop}
          count={edit @draft.counts[i]}
          on.entry={@dating.after_entry(@draft)}
        />
      }
      <button
        type="button"
        on.click={
          if await dialog.confirm(
            "Clear everything that you've counted?",
            accept: "Clear",
            is_destructive: true,
          ) {
            form.reset()
          }
        }
      >
        "Start over"
      </button>
      <button class="primary">"Hand in"</button>
    </CountFields>
  </form>
}
