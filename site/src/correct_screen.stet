// Where a counter corrects a sheet that they've handed in.
import drafts
import editing { Draft }
import notices { Notice }
import router
import widgets/toasts
import ../../share/correction { Correction }
import ../../share/loads { Count, People }
import ../../share/review { max_versions }
import ../../src/sheet_page
import ../../src/sheets
import ./correction_news
import ./count_fields { CountFields, Tallies }
import ./layout { Shell }
import ./line_views { LineBadge }
import ./older_correction { OlderCorrection }
import ./setbacks { Setbacks }
import ./sheet_screen { ReturnNotice }

view CorrectScreen(id: Text) at "/sheets/{id}/correct" in Shell {
  live page = await Server.sheet_page.get(id)
  live latest = @page.versions[@page.versions.size - 1]
  var draft = Draft.of(Correction.of(@latest.figures))
  live news = correction_news.following(id, @page)

  <title>"Correct a sheet"</title>
  <hgroup>
    <h1><LineBadge name={@page.line.title()} color={@page.line.color}/>" Correct a sheet"</h1>
    <p>"This makes a new version. The figures that you handed in before are kept."</p>
  </hgroup>
  if @latest.decisions.last() is some(decision) { <ReturnNotice decision={decision}/> }
  if not @page.allowed.has(:correct) {
    <p class="alert warning">
      "A sheet can only be corrected by its counter, and not while it's accepted or once it has {max_versions} versions."
    </p>
  }
  <OlderCorrection page={@page} on.found={@draft.set(Correction.of(value))}/>
  <form
    class="full-form"
    edits={edit @draft}
    key={id}
    on.submit={
      press = @news.begin_press(@page, @draft.value() is not none)
      if press.has_missed_version { correction_news.stop_for_missed_version(form) }
      await Server.sheets.correct(id, press.setbacks_shown, form) catch error {
        return @news.explain_refusal(@page, press, error)
      }

      @news.finish()
      toasts.show("Your sheet has been handed in again.", kind: :success)
      router.push("/sheets/{id}")
    }
  >
    <drafts.Autosave name="figures"/>
    <CountFields
      part={edit @draft.part}
      date={edit @draft.date}
      departure={edit @draft.departure}
      note={edit @draft.note}
      typed_counts={@draft.counts.map(row => row.count)}
      line={@page.line}
      direction={@page.route.direction}
    >
      view tallies(i, stop) {
        <Tallies position={i} stop={stop} count={edit @draft.counts[i].count}/>
      }
      if not @news.setbacks.listed.is_empty() {
        <Setbacks
          setbacks={@news.setbacks.listed}
          has_stopped={@news.setbacks.has_stopped_a_press}
        />
      }
      <Clashes typed={@draft.counts.map(row => row.count)} saved={@latest.figures.counts}/>
      <button
        type="button"
        on.click={
          form.reset()
          router.push("/sheets/{id}")
        }
      >
        "Cancel"
      </button>
      <button class="primary">"Hand in again"</button>
    </CountFields>
  </form>
}

// Asks about each figure that two devices gave different values. The form's own question doesn't
// name it, and is beside a field that may be screens away from the button.
view Clashes(typed: List<Draft<Count>>, saved: [Count]) {
  <notices.Notices class="stack clashes">
    view show(notice) {
      if clash(notice, typed, saved) is some((mine, theirs)) {
        <div class="alert warning">
          <div class="stack">
            <p>
              <strong>"{notice.label}: "</strong>
              "you typed {mine}, and another device saved {theirs}."
            </p>
            <div class="row"><notices.Buttons notice={notice}/></div>
          </div>
        </div>
      }
    }
  </notices.Notices>
}

// Returns both values, if the notice is a question about a figure.
fn clash(notice: Notice, typed: [Draft<Count>], saved: [Count]) -> (Text, People)? {
  if not notice.choices.any(it => it.choice is :keep_mine) { return none }
  ["counts", position, "count", side] = (try notice.field).split('.').list() else return none
  at = try position.to_int()
  if side == "ons" {
    (typed[at].ons.text(), saved[at].ons)
  } else {
    (typed[at].offs.text(), saved[at].offs)
  }
}
