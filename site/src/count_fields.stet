// The fields of a sheet, for counting a trip or correcting one. They're laid out for a thumb on a
// moving tram, and Tab goes straight from figure to figure for someone who is typing up paper.
import browser
import editing { Draft }
import icons { Icon }
import ../../share/line { Line }
import ../../share/loads { Count, People, Sum, Sums }
import ../../share/trip { Direction, Figures }
import ./findings { Faults }
import ./layout { Field }
import ./line_views { paint }
import ./load_chart { LoadChart }
import ./words

// `children` are the form's buttons.
pub view CountFields(
  edit figures: Draft<Figures>,
  line: Line,
  direction: Direction,
  children: view(),
) {
  live stops = trip.stops_along(line, direction)

  // A figure that can't be read is drawn as 0, and stops the form from being sent.
  live counts = Sums.of(@figures.counts.map(count => Sum {
    ons: count.ons.value() else 0,
    offs: count.offs.value() else 0,
  }))

  <div class="sheet">
    // A browser would send the form at an Enter in any of these fields, and hand in half a trip.
    <div
      class="stack"
      on.keydown={if event.key == "Enter" and event.in_text_field { event.prevent_default() }}
    >
      <div class="when">
        <Field
          label="Date"
          type="date"
          on.keydown.enter={Window.focus("departure")}
          value={edit @figures.date}
          required
        />
        <Field
          label="Left the first stop at"
          id="departure"
          type="time"
          on.keydown.enter={Window.focus("figure-0")}
          value={edit @figures.departure}
          required
        />
      </div>
      if @counts is some(counts) and counts.size == @stops.size {
        <ol style.color={paint(line.color)}>
          for i, load in loads.loads(counts) key i {
            <StopFields
              is_last={i == counts.size - 1}
              position={i}
              stop={@stops[i]}
              load={load}
              count={edit @figures.counts[i]}
            />
          }
        </ol>
      }
    </div>
    <div class="card stack summary">
      if @counts is some(counts) and counts.size == @stops.size {
        <h2>"{loads.total_ons(counts)} on, {loads.total_offs(counts)} off"</h2>
        <LoadChart stops={@stops} color={line.color} counts={counts}/>
        <Faults stops={@stops} counts={counts}/>
      }
    </div>
    <div class="stack">
      <p class="muted">
        "Hand in what you saw, even if it doesn't add up. Your figures are kept, and a planner can accept a repair."
      </p>
      <label>
        "Note for the planner"
        <textarea
          id="figure-{2 * @stops.size}"
          value={edit @figures.note}
          placeholder="Optional"
        ></textarea>
      </label>
      <div class="row buttons">children()</div>
    </div>
  </div>
}

view StopFields(position: Int, is_last: Bool, stop: Str, load: Int, edit count: Draft<Count>) {
  <li>
    <strong>{stop}</strong>
    <span class="load" class.below-zero={load < 0}>"{words.signed(load)} aboard"</span>
    <Tally order={2 * position} what="On" stop={stop} people={edit @count.ons}/>
    <Tally order={2 * position + 1} what="Off" stop={stop} people={edit @count.offs}/>
    if is_last {
      <small class="muted">"Leave out anyone who gets on for the next trip."</small>
    }
  </li>
}

// Enter goes on to the field whose `order` is next.
view Tally(order: Int, what: Str, stop: Str, edit people: Draft<People>) {
  live where_to = "{what.lower_ascii()} at {stop}"

  fn step(change: Int) {
    // Counting on from 0 would wipe a figure that only has a stray key in it.
    if @people.value() is none and not @people.text().is_blank() {
      Window.focus("figure-{order}")
      return
    }

    if People.of((@people.value() else 0) + change) is some(next) { @people.set(next) }
  }

  <div class="tally">
    <button
      type="button"
      class="fewer"
      tabindex="-1"
      aria-label="One fewer {@where_to}"
      on.click={step(-1)}
    >
      <Icon name={icons.minus}/>
    </button>
    <input
      id="figure-{order}"
      enterkeyhint="next"
      on.keydown.enter={Window.focus("figure-{order + 1}")}
      on.focus={select_all(event.handle)}
      aria-label="{what} at {stop}"
      inputmode="numeric"
      autocomplete="off"
      value={edit @people}
      required
    />
    <button
      type="button"
      class="more"
      tabindex="-1"
      aria-label="One more {@where_to}"
      on.click={step(1)}
    >
      <Icon name={icons.plus}/>{what}
    </button>
  </div>
}

// Otherwise a tap could put the caret before the 0, and typing 5 would make 50.
fn select_all(focusing: EventHandle) {
  if browser.event_of(focusing)?.target?.as<HTMLInputElement>() is some(field) { field.select() }
}
