// The fields of a sheet, for counting a trip or correcting one. They're laid out for a thumb on a
// moving tram, and Tab goes straight from figure to figure for someone who is typing up paper.
import browser
import editing { Draft }
import icons { Icon }
import time
import ../../share/line { Line }
import ../../share/loads { Count, People, Sum, Sums, max_crew }
import ../../share/trip { Direction, Note, Part }
import ./findings { Faults }
import ./layout { Field }
import ./line_views { paint }
import ./load_chart { LoadChart }
import ./words

// The two forms keep their counts differently, so each draws a stop's `Tallies` itself, given the
// stop's position and name. `children` are the form's buttons. `on.entry` hears of each change to
// the time or the note, and `on.date` of each one to the date.
pub view CountFields(
  edit part: Draft<Part>,
  edit date: Draft<time.Date>,
  edit departure: Draft<time.TimeOfDay>,
  edit note: Draft<Note>,
  typed_counts: List<Draft<Count>>,
  line: Line,
  direction: Direction,
  tallies: view(Int, Str),
  children: view(),
  on.entry,
  on.date,
) {
  live stops = trip.stops_along(line, direction)

  // A figure that can't be read is drawn as 0, and stops the form from being sent.
  live counts = Sums.of(typed_counts.map(count => Sum {
    ons: count.ons.value() else 0,
    offs: count.offs.value() else 0,
  }))

  // A part needn't add up by itself, so it has no load.
  live is_alone = @part.crew_size.value() == 1

  <div class="sheet">
    // A browser would send the form at an Enter in any of these fields, and hand in half a trip.
    <div
      class="stack"
      on.keydown={if event.key == "Enter" and event.in_text_field { event.prevent_default() }}
    >
      <PartFields part={edit @part}/>
      <div class="when">
        <Field
          label="Date"
          id="date"
          type="date"
          on.keydown.enter={Window.focus("departure")}
          value={edit @date}
          on.input={on.date()}
          required
        />
        <Field
          label="Left the first stop at"
          id="departure"
          type="time"
          on.keydown.enter={Window.focus("figure-0")}
          value={edit @departure}
          on.input={on.entry()}
          required
        />
      </div>
      if @counts is some(counts) and counts.size == @stops.size {
        <ol style.color={paint(line.color)}>
          for i, load in loads.loads(counts) key i {
            <StopRow
              is_last={i == counts.size - 1}
              stop={@stops[i]}
              load={if @is_alone { load } else { none }}
            >
              tallies(i, @stops[i])
            </StopRow>
          }
        </ol>
      }
    </div>
    <div class="card stack summary">
      if @counts is some(counts) and counts.size == @stops.size {
        <h2>"{loads.total_ons(counts)} on, {loads.total_offs(counts)} off"</h2>
        if @is_alone {
          <LoadChart stops={@stops} color={line.color} counts={counts}/>
          <Faults stops={@stops} counts={counts}/>
        } else {
          <p class="muted">"Count just your own doors. A part needn't add up by itself."</p>
        }
      }
    </div>
    <div class="stack">
      <p class="muted">
        "Hand in what you saw, even if it doesn't add up. Your figures are kept, and a planner can accept a repair."
      </p>
      <label>
        "Note for the planner"
        <textarea
          id="figure-{2 * @stops.size}"
          value={edit @note}
          on.input={on.entry()}
          placeholder="Optional"
        ></textarea>
      </label>
      <div class="row buttons">children()</div>
    </div>
  </div>
}

view PartFields(edit part: Draft<Part>) {
  live (size, number) = (@part.crew_size.value() else 1, @part.number.value() else 1)

  // Some browsers send the form at an Enter in a select, too.
  <div class="when" on.keydown.enter={event.prevent_default()}>
    <div>
      <label>
        "People counting"
        <select
          value={edit @part.crew_size}
          on.change={if @number > @size { @part.number.set(@size) }}
          on.keydown.enter={Window.focus(if @size > 1 { "part" } else { "date" })}
        >
          for choice in 1..=max_crew key choice { <option value="{choice}">"{choice}"</option> }
        </select>
      </label>
    </div>
    // Another device's correction can leave a part that the crew doesn't have.
    if max(@size, @number) > 1 {
      <div>
        <label>
          "Your part"
          <select id="part" value={edit @part.number} on.keydown.enter={Window.focus("date")}>
            for choice in 1..=max(@size, @number) key choice {
              <option value="{choice}">"Part {choice} of {@size}"</option>
            }
          </select>
        </label>
      </div>
    }
  </div>
}

view StopRow(is_last: Bool, stop: Str, load: Int?, children: view()) {
  <li>
    <strong>{stop}</strong>
    if load is some(aboard) {
      <span class="load" class.below-zero={aboard < 0}>"{words.signed(aboard)} aboard"</span>
    }
    children()
    if is_last {
      <small class="muted">"Leave out anyone who gets on for the next trip."</small>
    }
  </li>
}

// `on.entry` hears of each figure that's typed or tapped.
pub view Tallies(position: Int, stop: Str, edit count: Draft<Count>, on.entry) {
  <Tally order={2 * position} what="On" stop={stop} people={edit @count.ons} on.entry={on.entry()}/>
  <Tally
    order={2 * position + 1}
    what="Off"
    stop={stop}
    people={edit @count.offs}
    on.entry={on.entry()}
  />
}

// Enter goes on to the field whose `order` is next.
view Tally(order: Int, what: Str, stop: Str, edit people: Draft<People>, on.entry) {
  live where_to = "{what.lower_ascii()} at {stop}"

  fn step(change: Int) {
    // Counting on from 0 would wipe a figure that only has a stray key in it.
    if @people.value() is none and not @people.text().is_blank() {
      Window.focus("figure-{order}")
      return
    }

    if People.of((@people.value() else 0) + change) is some(next) {
      @people.set(next)
      on.entry()
    }
  }

  <div class="tally">
    <button
      type="button"
      class="fewer"
      tabindex="-1"
      aria-label="One fewer {@where_to}"
      on.click={step(-1)}
    >
      <Icon name={icons.minus}/>
    </button>
    <input
      id="figure-{order}"
      enterkeyhint="next"
      on.keydown.enter={Window.focus("figure-{order + 1}")}
      on.focus={select_all(event.handle)}
      aria-label="{what} at {stop}"
      inputmode="numeric"
      autocomplete="off"
      value={edit @people}
      on.input={on.entry()}
      required
    />
    <button
      type="button"
      class="more"
      tabindex="-1"
      aria-label="One more {@where_to}"
      on.click={step(1)}
    >
      <Icon name={icons.plus}/>{what}
    </button>
  </div>
}

// Otherwise a tap could put the caret before the 0, and typing 5 would make 50.
fn select_all(focusing: EventHandle) {
  if browser.event_of(focusing)?.target?.as<HTMLInputElement>() is some(field) { field.select() }
}
