// Gives a count the date on which it began, unless its counter has set one.
import editing { Draft }
import form_state
import locale
import storage
import time
import ../../share/loads { Count }
import ../../share/trip { Figures }

// By the counter's own clock.
pub fn today() -> time.Date? { locale.local_date(Clock.now()) }

// A count begins with its first figure, time or note. It's `begun_blank` if the last of those left
// the form as it started, as a 0 does, which mustn't be taken for a draft that was discarded.
type Stage = not_begun | begun | begun_blank

pub fn has_entries(draft: Draft<Figures>) -> Bool {
  draft.departure.text() != ""
    or draft.note.text() != ""
    or draft.counts.any(count => count.value() != Count {})
}

// This is for the form whose id is "count", and `form_key` tells its route from the others.
// `on.offer` has to change the date that the draft is preset with. `on.enter` has to set the date
// and leave the preset alone, since a reload would take a change to both for a clash.
pub helper dating(
  form_key: Text,
  shown_date: Text,
  is_filled_in: Bool,
  on.offer: time.Date?,
  on.enter: time.Date,
) {
  // A draft that comes back doesn't say whether its date was set or only offered, so that's stored.
  live own_date = storage.slot<Text?>("own date {form_key}", none, area: :unsent)
  var stage = Stage.not_begun
  live is_settled = @stage != :not_begun or @own_date.value == shown_date

  fn enter_today() {
    if today() is some(date) { on.enter(date) }
  }

  // These two take the draft, since the parameters only have what was last drawn. The first entry
  // may come just as the phone wakes, so the date that's showing may be yesterday's.
  pub fn after_entry(draft: Draft<Figures>) {
    was_settled = @is_settled
    @stage = if has_entries(draft) { :begun } else { :begun_blank }
    if not was_settled { enter_today() }
  }

  pub fn keep_own_date(draft: Draft<Figures>) { @own_date.set(draft.date.text()) }

  pub fn start_afresh() {
    @own_date.set(none)
    @stage = :not_begun
    on.offer(today())
  }

  // No handler runs when a draft comes back, or when it's discarded.
  task follow_draft {
    restart on is_filled_in

    match (@stage, is_filled_in) {
      (:not_begun, true) => @stage = :begun
      (:begun, false) => start_afresh()
      else => {}
    }
  }

  // The page may be left open overnight. A form ignores a new preset once it has any edit, such as
  // the crew's size.
  task follow_clock {
    run while not @is_settled

    loop {
      await sleep(10s)
      if form_state.is_dirty("count") { enter_today() } else { on.offer(today()) }
    }
  }
}
