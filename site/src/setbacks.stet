// A sheet's returns and withdrawals, which a counter has to be shown before they correct it.
import router
import ../../src/sheet_page { SheetPage, ShownDecision }
import ./sheet_screen { ReturnNotice }

// How many each sheet's form has shown, by its id. Back and Forward draw the form from its old
// results and then start it over, so this is kept outside it.
var shown_before = Map<Text, Int>()

pub helper showing(id: Text, page: SheetPage) {
  var count_at_first = match @shown_before.get(id) {
    some(count) if router.arrival is :back_forward => min(count, page.setbacks.size)
    else => page.setbacks.size
  }

  // One that arrives while they're typing may not be noticed, so it only counts as shown once a
  // press has led to it.
  pub var shown_count = @count_at_first
  pub live has_stopped_a_press = @shown_count > @count_at_first

  // Those that still stand, and any that have come since the form was opened.
  pub live listed = page.setbacks[..@count_at_first].filter(
    it => it.version == page.standing.version
  ) + page.setbacks[@count_at_first..]

  task remember {
    restart on @shown_count

    @shown_before[id] = @shown_count
  }

  // Takes the counter to any that they haven't been shown.
  pub fn show_new(latest: SheetPage) {
    if latest.setbacks.size == @shown_count { return }
    @shown_count = latest.setbacks.size
    Window.focus("setbacks")
    Window.scroll_to("setbacks")
  }
}

// This goes just above the button, since the top of a long form is far out of sight at a press.
pub view Setbacks(setbacks: [ShownDecision], has_stopped: Bool) {
  <div id="setbacks" class="stack" tabindex="-1">
    for i, setback in setbacks.reversed() key i {
      <ReturnNotice decision={setback}/>
      if setback.verdict is :withdrawn {
        <p class="alert danger">"This sheet has been withdrawn."</p>
      }
    }
    if has_stopped {
      <p class="alert warning" role="alert">
        "Nothing was saved, and what you typed is still here. Hand it in again when you're ready."
      </p>
    }
  </div>
}
