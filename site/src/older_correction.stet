// Takes over an unfinished correction that was stored before each figure was a field of its own.
// One that can't be taken over is left with no form, and so is listed for its counter to copy.
import drafts
import editing { Draft }
import ../../share/trip { Figures }
import ../../src/sheet_page { SheetPage }

pub view OlderCorrection(page: SheetPage, on.found: Figures) {
  var is_unread = drafts.exists("correction")

  // It has every count, and doesn't say which version it began from. So if there are several, it
  // might undo another device's change.
  if @is_unread and page.versions is [original] {
    <OlderForm
      id={page.standing.id}
      saved={original.figures}
      on.restored={
        @is_unread = false
        typed = value else return
        on.found(typed)
        for stored in drafts.all {
          if stored.has_form and stored.place.ends_with("#correction") { drafts.discard(stored) }
        }
      }
    />
  }
}

// This has no fields. `on.restored` gets none if something that was typed can't be read.
view OlderForm(id: Text, saved: Figures, on.restored: Figures?) {
  // allow(unchecked-edit): this form is never sent.
  var draft = Draft.of(saved)

  task pass_on {
    run while @draft.value() != saved

    on.restored(@draft.value())
  }

  <form edits={edit @draft} key={id}><drafts.Autosave name="correction"/></form>
}
