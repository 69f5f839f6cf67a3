// The buttons with which a sheet is accepted, returned, corrected or withdrawn.
import icons { Icon }
import widgets/dialog
import widgets/toasts
import ../../share/review { Action, Reason, Standing }
import ../../src/reviews
import ../../src/sheets
import ./deciding

// `crew` has each part of the trip, if this sheet is one.
pub view SheetActions(standing: Standing, crew: List<Standing>, allowed: [Action]) {
  live look = deciding.watching(standing, crew)
  var is_returning = false

  fn send_back(reason: Reason) {
    await @look.decide(() => await Server.reviews.send_back(@look.seen, reason))
  }

  action withdraw() {
    skip if running

    detail = "Planners won't review it. Its figures are kept, and you can hand it in again."
    if await dialog.confirm("Withdraw this sheet?", detail: detail, accept: "Withdraw it") {
      await @look.decide(() => await Server.sheets.withdraw(@look.seen))
    }
  }

  if @look.may_draw_buttons and not allowed.is_empty() {
    <div class="row">
      if allowed.has(:accept) {
        <button
          class="primary"
          on.click={
            await @look.decide(() => if crew.is_empty() {
              await Server.reviews.accept(@look.seen)
            } else {
              await Server.reviews.accept_crew(@look.crew_seen)
            })

            toasts.show("Accepted. The trip is now in the report.", kind: :success)
          }
        >
          <Icon name={icons.check}/>"Accept"
        </button>
      }
      if allowed.has(:send_back) {
        <button on.click={@is_returning = true}>
          <Icon name={icons.undo_2}/>"Return to counter"
        </button>
      }
      if allowed.has(:correct) {
        <a
          class="button"
          class.primary={standing.status is :returned}
          href="/sheets/{standing.id}/correct"
        >
          <Icon name={icons.pencil}/>"Correct"
        </a>
      }
      if allowed.has(:withdraw) {
        <button class="ghost" on.click={withdraw()}>"Withdraw"</button>
      }
    </div>
  }
  if @is_returning {
    <dialog.Dialog aria-label="Return this sheet" on.close={@is_returning = false}>
      <form
        on.submit={
          await send_back(form)
          @is_returning = false
        }
      >
        <h2>"Return this sheet"</h2>
        if crew.size > 1 {
          <p>"Only this part goes back, and the other counters won't see your reason."</p>
        }
        if standing.status is :accepted {
          <p>"The trip will leave the report until it's accepted again."</p>
        }
        <div>
          <label>
            "What should the counter look at?"
            <textarea name="reason" required autofocus></textarea>
          </label>
        </div>
        <footer>
          <button type="button" on.click={@is_returning = false}>"Cancel"</button>
          <button class="primary">"Return it"</button>
        </footer>
      </form>
    </dialog.Dialog>
  }
}
