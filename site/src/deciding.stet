// Stops someone's next decision if the sheet has changed on their screen.
//
// `calls.deciding_on` isn't enough. After Back or Forward, a screen is drawn from its old results
// and then starts over with the new ones, which makes that forget. It also lets Accept through if
// the new figures are what brought the button.
import calls { CallError, Seen }
import router
import ../../share/review { Standing }

// What a sheet's screen last showed, and whether it has changed without the person being told.
data Look { standings: List<Standing>, has_changed: Bool = false }

// By the sheet's id. It's kept here so that it outlasts the screen.
var looks = Map<Text, Look>()

// `crew` has each part of the trip, if this sheet is one.
pub helper watching(sheet: Standing, crew: List<Standing>) {
  live standings: List<Standing> = if crew.is_empty() { [sheet] } else { crew }
  live has_changed = @looks.get(sheet.id)?.has_changed else false

  // allow(unchecked-edit): `as_read` allows for a refresh.
  pub live (seen, crew_seen) = (Seen.of(as_read(sheet)), Seen.of(crew.map(it => as_read(it))))

  // Stet drops a click on a button that's drawn along with a change, and the person would then be
  // stopped twice. So when the screen starts over with one, its buttons wait for the next draw.
  pub var may_draw_buttons = (@looks.get(sheet.id)?.standings else @standings) == @standings

  // No sheet has a version 0, so the server refuses it. If the page stopped the press by itself,
  // the second half of a double click would go through.
  fn as_read(standing: Standing) -> Standing {
    if @has_changed { Standing { ..standing, version: 0 } } else { standing }
  }

  task arrive {
    // A link or a reload never shows old figures.
    if router.arrival != :back_forward { @looks[sheet.id] = Look { standings: @standings } }
    await next_draw()
    @may_draw_buttons = true
  }

  // A missing part takes the place of nothing, so its arrival isn't a change.
  task watch {
    restart on @standings

    now = @standings
    edit look = @looks.get_or_insert(sheet.id, Look { standings: now })
    if not look.standings.all(it => now.has(it)) { look.has_changed = true }
    look.standings = now
  }

  // `send` makes a call with `seen` or `crew_seen`. After each `next_draw`, `watch` has had the
  // results that came with its answer.
  pub fn decide(send: fn() fails CallError) {
    had_changed = @has_changed
    await send() catch error {
      if error.code != "changed_elsewhere" { fail error }
      await next_draw()
      @looks[sheet.id].has_changed = false
      if not had_changed { fail error }
      fail calls.invalid(
        "This sheet has changed since you opened it, so nothing was saved. Look again, and then decide."
      )
    }

    // Their own acceptance is no news, and it's the only decision that leaves another to make.
    await next_draw()
    edit look = @looks[sheet.id]
    if look.standings.all(it => it.status is :accepted) { look.has_changed = false }
  }
}
