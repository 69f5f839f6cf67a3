// Where a counter corrects a sheet that they've handed in.
import drafts
import editing { Draft }
import router
import widgets/toasts
import ../../share/review { max_versions }
import ../../src/sheet_page { ShownDecision }
import ../../src/sheets
import ./count_fields { CountFields }
import ./layout { Shell }
import ./line_views { LineBadge }
import ./sheet_screen { ReturnNotice }

// How many returns and withdrawals each sheet's form has shown, by its id. Back and Forward draw
// the form from its old results and then start it over, so this is kept outside it.
var shown_before = Map<Text, Int>()

view CorrectScreen(id: Text) at "/sheets/{id}/correct" in Shell {
  live page = await Server.sheet_page.get(id)
  live latest = @page.versions[@page.versions.size - 1]
  var draft = Draft.of(@latest.figures)

  // These count the sheet's returns and withdrawals. One that arrives while they're typing may not
  // be noticed, so it only counts as shown once a press has led to it.
  var setbacks_at_first = match @shown_before.get(id) {
    some(count) if router.arrival is :back_forward => min(count, @page.setbacks.size)
    else => @page.setbacks.size
  }

  var setbacks_shown = @setbacks_at_first

  task remember_shown {
    restart on @setbacks_shown

    @shown_before[id] = @setbacks_shown
  }

  // Those that still stand, and any that have come since the form was opened.
  live setbacks = @page.setbacks[..@setbacks_at_first].filter(it => it.version == @latest.number)
    + @page.setbacks[@setbacks_at_first..]

  fn show_setbacks() {
    if @page.setbacks.size == @setbacks_shown { return }
    @setbacks_shown = @page.setbacks.size
    Window.focus("setbacks")
    Window.scroll_to("setbacks")
  }

  <title>"Correct a sheet"</title>
  <hgroup>
    <h1><LineBadge name={@page.line.title()} color={@page.line.color}/>" Correct a sheet"</h1>
    <p>"This makes a new version. The figures that you handed in before are kept."</p>
  </hgroup>
  if @latest.decisions.last() is some(decision) { <ReturnNotice decision={decision}/> }
  if not @page.allowed.has(:correct) {
    <p class="alert warning">
      "A sheet can only be corrected by its counter, and not while it's accepted or once it has {max_versions} versions."
    </p>
  }
  <form
    class="full-form"
    edits={edit @draft}
    key={id}
    on.submit={
      shown = @setbacks_shown

      // The form ends this handler if another device has changed the figures, and one press should
      // tell of both. If a figure can't be read, it takes them to that instead.
      if @draft.value() is not none { show_setbacks() }
      await Server.sheets.correct(id, shown, form) catch error {
        show_setbacks()
        if error.code == "set_back" and @setbacks_shown > shown { return }
        fail error
      }

      toasts.show("Your sheet has been handed in again.", kind: :success)
      router.push("/sheets/{id}")
    }
  >
    <drafts.Autosave name="correction"/>
    <CountFields figures={edit @draft} line={@page.line} direction={@page.route.direction}>
      if not @setbacks.is_empty() {
        <Setbacks setbacks={@setbacks} has_stopped={@setbacks_shown > @setbacks_at_first}/>
      }
      <button
        type="button"
        on.click={
          form.reset()
          router.push("/sheets/{id}")
        }
      >
        "Cancel"
      </button>
      <button class="primary">"Hand in again"</button>
    </CountFields>
  </form>
}

// This goes just above the button, since the top of a long form is far out of sight at a press.
view Setbacks(setbacks: [ShownDecision], has_stopped: Bool) {
  <div id="setbacks" class="stack" tabindex="-1">
    for i, setback in setbacks.reversed() key i {
      <ReturnNotice decision={setback}/>
      if setback.verdict is :withdrawn {
        <p class="alert danger">"This sheet has been withdrawn."</p>
      }
    }
    if has_stopped {
      <p class="alert warning" role="alert">
        "Nothing was saved, and what you typed is still here. Hand it in again when you're ready."
      </p>
    }
  </div>
}
