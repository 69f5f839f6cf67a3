// Where a counter corrects a sheet that they've handed in.
import drafts
import editing { Draft }
import router
import widgets/toasts
import ../../share/review { max_versions }
import ../../src/sheet_page
import ../../src/sheets
import ./count_fields { CountFields }
import ./layout { Shell }
import ./line_views { LineBadge }
import ./sheet_screen { ReturnNotice }

view CorrectScreen(id: Text) at "/sheets/{id}/correct" in Shell {
  live page = await Server.sheet_page.get(id)
  live latest = @page.versions[@page.versions.size - 1]
  var draft = Draft.of(@latest.figures)

  <title>"Correct a sheet"</title>
  <hgroup>
    <h1><LineBadge name={@page.line.title()} color={@page.line.color}/>" Correct a sheet"</h1>
    <p>"This makes a new version. The figures that you handed in before are kept."</p>
  </hgroup>
  <ReturnNotice latest={@latest}/>
  if not @page.allowed.has(:correct) {
    <p class="alert warning">
      "A sheet can only be corrected by its counter, and not while it's accepted or once it has {max_versions} versions."
    </p>
  }
  <form
    class="full-form"
    edits={edit @draft}
    key={id}
    on.submit={
      await Server.sheets.correct(id, form)
      toasts.show("Your sheet has been handed in again.", kind: :success)
      router.push("/sheets/{id}")
    }
  >
    <drafts.Autosave name="correction"/>
    <CountFields figures={edit @draft} line={@page.line} direction={@page.route.direction}>
      <button
        type="button"
        on.click={
          form.reset()
          router.push("/sheets/{id}")
        }
      >
        "Cancel"
      </button>
      <button class="primary">"Hand in again"</button>
    </CountFields>
  </form>
}
