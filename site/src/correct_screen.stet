// Where a counter corrects a sheet that they've handed in.
import calls { Edit }
import drafts
import editing { Draft }
import notices { Notice }
import router
import widgets/toasts
import ../../share/correction { Correction }
import ../../share/loads { Count, People }
import ../../share/review { max_versions }
import ../../src/sheet_page { ShownDecision }
import ../../src/sheets
import ./count_fields { CountFields, Tallies }
import ./layout { Shell }
import ./line_views { LineBadge }
import ./older_correction { OlderCorrection }
import ./sheet_screen { ReturnNotice }

// How many returns and withdrawals each sheet's form has shown, by its id. Back and Forward draw
// the form from its old results and then start it over, so this is kept outside it.
var shown_before = Map<Text, Int>()

view CorrectScreen(id: Text) at "/sheets/{id}/correct" in Shell {
  live page = await Server.sheet_page.get(id)
  live latest = @page.versions[@page.versions.size - 1]
  var draft = Draft.of(Correction.of(@latest.figures))

  // These count the sheet's returns and withdrawals. One that arrives while they're typing may not
  // be noticed, so it only counts as shown once a press has led to it.
  var setbacks_at_first = match @shown_before.get(id) {
    some(count) if router.arrival is :back_forward => min(count, @page.setbacks.size)
    else => @page.setbacks.size
  }

  var setbacks_shown = @setbacks_at_first

  task remember_shown {
    restart on @setbacks_shown

    @shown_before[id] = @setbacks_shown
  }

  // Those that still stand, and any that have come since the form was opened.
  live setbacks = @page.setbacks[..@setbacks_at_first].filter(it => it.version == @latest.number)
    + @page.setbacks[@setbacks_at_first..]

  fn show_setbacks() {
    if @page.setbacks.size == @setbacks_shown { return }
    @setbacks_shown = @page.setbacks.size
    Window.focus("setbacks")
    Window.scroll_to("setbacks")
  }

  // The form stops a press if the figures change while it's open, but not if they did while an
  // unfinished correction was put away. So the version that its counter knows of is stored with it.
  live version_key = "known version {id}"
  var has_missed_version = drafts.exists("figures")
    and Storage.get(:unsent, @version_key)?.to_int() is some(known)
    and known < @latest.number

  fn note_version() {
    @has_missed_version = false
    _ = Storage.set(:unsent, @version_key, "{@latest.number}")
  }

  task begin_from_latest {
    if not @has_missed_version { note_version() }
  }

  // This is given the form so that the same press asks about any clash.
  fn stop_press(_change: Edit<Correction>) {
    fail calls.invalid(
      "That wasn't saved, because another device has changed this sheet since you began. Check the figures, and hand it in again."
    )
  }

  <title>"Correct a sheet"</title>
  <hgroup>
    <h1><LineBadge name={@page.line.title()} color={@page.line.color}/>" Correct a sheet"</h1>
    <p>"This makes a new version. The figures that you handed in before are kept."</p>
  </hgroup>
  if @latest.decisions.last() is some(decision) { <ReturnNotice decision={decision}/> }
  if not @page.allowed.has(:correct) {
    <p class="alert warning">
      "A sheet can only be corrected by its counter, and not while it's accepted or once it has {max_versions} versions."
    </p>
  }
  <OlderCorrection page={@page} on.found={@draft.set(Correction.of(value))}/>
  <form
    class="full-form"
    edits={edit @draft}
    key={id}
    on.submit={
      (shown, had_missed_version) = (@setbacks_shown, @has_missed_version)

      // The form ends this handler if another device has changed the figures, and one press should
      // tell of both. If a figure can't be read, it takes them to that instead.
      if @draft.value() is not none {
        show_setbacks()
        note_version()
      }

      if had_missed_version { stop_press(form) }
      await Server.sheets.correct(id, shown, form) catch error {
        show_setbacks()
        note_version()
        if error.code == "set_back" and @setbacks_shown > shown { return }
        fail error
      }

      _ = Storage.set(:unsent, @version_key, none)
      toasts.show("Your sheet has been handed in again.", kind: :success)
      router.push("/sheets/{id}")
    }
  >
    <drafts.Autosave name="figures"/>
    <CountFields
      part={edit @draft.part}
      date={edit @draft.date}
      departure={edit @draft.departure}
      note={edit @draft.note}
      typed_counts={@draft.counts.map(row => row.count)}
      line={@page.line}
      direction={@page.route.direction}
    >
      view tallies(i, stop) {
        <Tallies position={i} stop={stop} count={edit @draft.counts[i].count}/>
      }
      if not @setbacks.is_empty() {
        <Setbacks setbacks={@setbacks} has_stopped={@setbacks_shown > @setbacks_at_first}/>
      }
      <Clashes typed={@draft.counts.map(row => row.count)} saved={@latest.figures.counts}/>
      <button
        type="button"
        on.click={
          form.reset()
          router.push("/sheets/{id}")
        }
      >
        "Cancel"
      </button>
      <button class="primary">"Hand in again"</button>
    </CountFields>
  </form>
}

// This goes just above the button, since the top of a long form is far out of sight at a press.
view Setbacks(setbacks: [ShownDecision], has_stopped: Bool) {
  <div id="setbacks" class="stack" tabindex="-1">
    for i, setback in setbacks.reversed() key i {
      <ReturnNotice decision={setback}/>
      if setback.verdict is :withdrawn {
        <p class="alert danger">"This sheet has been withdrawn."</p>
      }
    }
    if has_stopped {
      <p class="alert warning" role="alert">
        "Nothing was saved, and what you typed is still here. Hand it in again when you're ready."
      </p>
    }
  </div>
}

// Asks about each figure that two devices gave different values. The form's own question doesn't
// name it, and is beside a field that may be screens away from the button.
view Clashes(typed: List<Draft<Count>>, saved: [Count]) {
  <notices.Notices class="stack clashes">
    view show(notice) {
      if clash(notice, typed, saved) is some((mine, theirs)) {
        <div class="alert warning">
          <div class="stack">
            <p>
              <strong>"{notice.label}: "</strong>
              "you typed {mine}, and another device saved {theirs}."
            </p>
            <div class="row"><notices.Buttons notice={notice}/></div>
          </div>
        </div>
      }
    }
  </notices.Notices>
}

// Returns both values, if the notice is a question about a figure.
fn clash(notice: Notice, typed: [Draft<Count>], saved: [Count]) -> (Text, People)? {
  if not notice.choices.any(it => it.choice is :keep_mine) { return none }
  ["counts", position, "count", side] = (try notice.field).split('.').list() else return none
  at = try position.to_int()
  if side == "ons" {
    (typed[at].ons.text(), saved[at].ons)
  } else {
    (typed[at].offs.text(), saved[at].offs)
  }
}
