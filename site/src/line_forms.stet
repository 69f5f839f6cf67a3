// The forms with which a planner adds a line or edits one.
import editing { Draft }
import router
import ../../share/line { Color }
import ../../src/lines { LineDetails }
import ./layout { Field, Shell }

// `like` is the id of a line to copy.
view NewLineScreen(like: Text? = none) at "/lines/new" in Shell {
  live model = await Server.lines.details(like)
  var draft = Draft<LineDetails>.blank().preset((edit new) => {
    if @model is some(details) { new.set(LineDetails { ..details, is_retired: false }) }
  })

  <title>"Add a line"</title>
  <h1>"Add a line"</h1>
  <form
    class="card short-form"
    edits={edit @draft}
    key={like else ""}
    on.submit={
      _ = await Server.lines.add(form)
      router.push("/lines")
    }
  >
    <LineFields
      details={edit @draft}
      hint="One to a row, from one end to the other. The way back is added for you. Check the order, since only their names can be changed later."
    />
  </form>
}

view EditLineScreen(id: Text) at "/lines/{id}/edit" in Shell {
  live saved = await Server.lines.details(id)

  <title>"Edit a line"</title>
  <h1>"Edit a line"</h1>
  if @saved is some(details) { <LineEditor id={id} saved={details}/> }
}

view LineEditor(id: Str, saved: LineDetails) {
  var draft = Draft.of(saved)

  <form
    class="card short-form"
    edits={edit @draft}
    key={id}
    on.submit={
      await Server.lines.update(id, form)
      router.push("/lines")
    }
  >
    <LineFields
      details={edit @draft}
      hint="You can correct their names. If the line's stops have changed, retire it and make a copy, so that its old counts stay with the right stops."
    >
      <label>
        <input type="checkbox" checked={edit @draft.is_retired}/>"This line no longer runs"
      </label>
    </LineFields>
  </form>
}

view LineFields(edit details: Draft<LineDetails>, hint: Str, children: view()) {
  <Field label="Name" value={edit @details.name} required autocomplete="off"/>
  <label>
    "Color"
    <select value={edit @details.color}>
      for color in Color.all { <option value={color.name}>{color.name}</option> }
    </select>
  </label>
  <Field
    label="Room on a tram, seated and standing"
    inputmode="numeric"
    value={edit @details.capacity}
    required
  />
  <div>
    <label>
      "Stops"
      <textarea class="stop-list" value={edit @details.stops} required></textarea>
    </label>
    <small class="muted">{hint}</small>
  </div>
  children()
  <footer>
    <button type="button" on.click={router.push("/lines")}>"Cancel"</button>
    <button class="primary">"Save"</button>
  </footer>
}
