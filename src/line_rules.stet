// How saved lines may change, for `State.rules`. These are written apart from lines.stet, so that
// one slip can't get into both.
import unicode
import ../share/line
import ./state { State }

// Only a title that's new is tested, since two saved lines may already share one.
pub fn have_own_titles(before: State, after: State) -> Bool {
  after.lines.all_new_values(
    before.lines,
    it => unicode.name_key(it.title()),
    title => after.lines.all().values().count(it => unicode.name_key(it.title()) == title) == 1,
  )
}

// When stops are renamed their old names are saved, and those are never changed or removed.
pub fn keep_earlier_names(before: State, after: State) -> Bool {
  after.earlier_stops.all_changes(before.earlier_stops, (_, was, _) => was is none)
    and after.lines.all_changes(before.lines, (id, old_line, new_line) => {
      was = old_line else return true
      new_line?.stops == was.stops or after.earlier_stops.all().under(id).values().has(was.stops)
    })
}

// However many edits it takes, no name leaves one position and turns up at another.
pub fn move_no_earlier_name(before: State, after: State) -> Bool {
  after.lines.all_changes(before.lines, (id, _, new_line) => {
    now = (new_line else return true).stops.map(name => unicode.name_key(name))
    after.earlier_stops.all()
      .under(id)
      .values()
      .all(was => line.keep_their_positions(was.map(name => unicode.name_key(name)), now))
  })
}
