// The button with which a planner accepts a page's routine trips, and the question that it asks.
import icons { Icon }
import widgets/dialog
import widgets/toasts
import ../../src/reviews
import ../../src/sheet_list { OfferedTrip, SheetRow }
import ./line_views { LineBadge }
import ./words

// `left_out` is how many of the page's routine rows are in none of the trips.
data Question { trips: List<OfferedTrip>, left_out: Int }

fn question_for(trips: [OfferedTrip], rows: [SheetRow]) -> Question {
  covered = Set.of(trips.flat_map(trip => trip.sheets.map(sheet => sheet.id)))
  Question { trips, left_out: rows.count(row => row.is_routine and not covered.has(row.id)) }
}

fn label(trips: [OfferedTrip]) -> Text {
  "Accept {trips.size.with_noun("routine trip", "routine trips")}"
}

pub view AcceptRoutine(offered: [OfferedTrip], rows: [SheetRow]) {
  // The list follows other people's changes. This doesn't, so nothing is accepted unread.
  var question: Question? = none

  if not offered.is_empty() {
    <p class="offer">
      <button class="primary" on.click={@question = question_for(offered, rows)}>
        <Icon name={icons.check_check}/>{label(offered)}
      </button>
    </p>
  }
  if @question is some(Question { trips, left_out }) {
    <dialog.Dialog aria-label="{label(trips)}?" on.close={@question = none}>
      <form
        on.submit={
          asked_count = trips.size
          accepted_count = await Server.reviews.accept_routine(trips.map(trip => trip.sheets))
          @question = none
          tell(accepted_count, asked_count - accepted_count)
        }
      >
        <h2>"{label(trips)}?"</h2>
        <div class="trips" tabindex="0" role="group" aria-label="Trips to accept">
          if left_out > 0 {
            <p class="muted">
              "This leaves out {left_out.with_noun("routine sheet", "routine sheets")} on this page. "
              "You can't accept a trip that you counted, and only one count of a trip can be accepted."
            </p>
          }
          <ul class="list">
            for trip in trips key trip.sheets[0].id { <Offer trip={trip}/> }
          </ul>
        </div>
        <footer>
          <button type="button" on.click={@question = none}>"Cancel"</button>
          <button class="primary">"Accept"</button>
        </footer>
      </form>
    </dialog.Dialog>
  }
}

view Offer(trip: OfferedTrip) {
  <li>
    <span>
      <LineBadge name={trip.line} color={trip.color}/>
      " {words.clock(trip.departure)} to {trip.destination}"
    </span>
    <small class="muted">"{words.day(trip.date)}, counted by {trip.counters.join(", ")}"</small>
    if trip.additions.is_empty() {
      <span class="muted">"No repair needed"</span>
    } else {
      <strong>{trip.additions.join(", and ")}</strong>
    }
  </li>
}

fn tell(accepted_count: Int, left_count: Int) {
  accepted = "{accepted_count.with_noun("trip was", "trips were")} accepted."
  if left_count == 0 {
    toasts.show(accepted, kind: :success)
  } else {
    left = "{left_count.with_noun("was", "were")} left out, since something had changed meanwhile."
    toasts.show("{accepted} {left}", kind: :warning, duration: 0s)
  }
}
