// What has happened to a sheet since its counter began to correct it: returns and withdrawals, and
// versions from another device. A press saves nothing while there's any such news, and tells them
// of all of it, so that the next goes through.
import calls { CallError, Edit }
import drafts
import ../../share/correction { Correction }
import ../../src/sheet_page { SheetPage }
import ./setbacks

// What the counter knew as they pressed.
pub data Press { setbacks_shown: Int, has_missed_version: Bool }

// Its functions take the page, since the parameter only has what was last drawn.
pub helper following(id: Text, page: SheetPage) {
  pub live setbacks = setbacks.showing(id, page)
  live version = known_version(id, page.standing.version)

  fn catch_up(latest: SheetPage) {
    @setbacks.show_new(latest)
    @version.set(latest.standing.version)
  }

  // News that the page already has is told now, since the form ends the press with no `catch` if
  // another device has changed the figures. If a figure can't be read, it takes them to that
  // instead.
  pub fn begin_press(latest: SheetPage, is_readable: Bool) -> Press {
    press = Press { setbacks_shown: @setbacks.shown_count, has_missed_version: @version.is_behind }
    if is_readable { catch_up(latest) }
    press
  }

  // More news may have come with the refusal. If that's a setback, it needs no other message.
  pub fn explain_refusal(latest: SheetPage, press: Press, error: CallError) {
    catch_up(latest)
    if error.code != "set_back" or @setbacks.shown_count <= press.setbacks_shown { fail error }
  }

  pub fn finish() { @version.forget() }
}

// The form stops a press if the figures change while it's open, but not if they did while an
// unfinished correction was put away. So the version that its counter knows of is stored with it.
helper known_version(id: Text, latest: Int) {
  live storage_key = "known version {id}"

  pub var is_behind = drafts.exists("figures")
    and Storage.get(:unsent, @storage_key)?.to_int() is some(known)
    and known < latest

  pub fn set(number: Int) {
    @is_behind = false
    _ = Storage.set(:unsent, @storage_key, "{number}")
  }

  pub fn forget() { _ = Storage.set(:unsent, @storage_key, none) }

  task begin_from_latest {
    if not @is_behind { set(latest) }
  }
}

// This is given the form so that the same press asks about any clash.
pub fn stop_for_missed_version(_change: Edit<Correction>) {
  fail calls.invalid(
    "That wasn't saved, because another device has changed this sheet since you began. Check the figures, and hand it in again."
  )
}
