// What a counter does with their own sheets.
import calls { Edit, Seen }
import time
import server/backend { Tx, User }
import server/private_rows { Private }
import ../share/correction { Correction }
import ../share/line { Line }
import ../share/review { Standing }
import ../share/trip { Figures, Route }
import ./access { VisibleSheet }
import ./sheet { Decision, Sheet, Version }
import ./sheet_rules { adds_decision, is_as_seen, latest_figures, setbacks_of, status_of }
import ./sound_sheets
import ./state { State }

export mutation hand_in(
  user: User,
  edit db: State,
  edit tx: Tx,
  route: Route,
  figures: Figures,
) -> Text {
  claim succeeds == (db.lines.row(route.line_id) is some(line) and are_valid(figures, line, tx.now))
  claim if succeeds {
    db.sheets.row(result)?.owner == user.id and db.sheets.differs_only_at(old db.sheets, result)
  }

  // The figures are saved just as they were given.
  claim if succeeds {
    access.saved(db, result) is some(sheet)
      and sheet.route == route
      and sheet.versions.size == 1
      and status_of(sheet) is :waiting
      and sheet.figures() == figures
  }

  check_figures(figures, access.line(db, route.line_id), tx.now)
  id = tx.new_id()
  first = Version { figures, handed_in_at: tx.now }
  db.sheets.insert(id, Private(user.id, Sheet { route, versions: [first] }))
  id
}

// A sheet that was returned or withdrawn goes back to the planners even if nothing has changed,
// since its counter may stand by their figures. But first they have to have been shown why.
// `setbacks_shown` is how many of its returns and withdrawals they know of, and those only grow.
export mutation correct(
  user: User,
  edit db: State,
  edit tx: Tx,
  id: Text,
  setbacks_shown: Int,
  change: Edit<Correction>,
) -> Correction {
  // It never goes through over a return or a withdrawal that they haven't been shown.
  claim if succeeds {
    access.saved(old db, id) is some(was) and setbacks_of(was).size == setbacks_shown
  }

  // So if it puts a sheet back in the queue, what took that out is the last one that they were
  // shown.
  claim if succeeds and access.saved(old db, id) is some(was) and status_of(was) != :waiting {
    setbacks_of(was).get(setbacks_shown - 1) == was.decisions.last()
  }

  claim if fails { identical(db, old db) }

  // The figures that are saved are the ones that the counter sent, in place of those that they saw.
  claim if succeeds {
    access.saved(old db, id) is some(was)
      and access.saved(db, id) is some(now)
      and latest_figures(was) == change.stand_in().was.figures()
      and latest_figures(now) == change.stand_in().now.figures()
  }

  // It goes through if the sheet is theirs, isn't accepted or full, and is as they saw it.
  claim if access.saved(old db, id) is some(was)
      and (old db).sheets.row(id)?.owner == user.id
      and status_of(was) != :accepted
      and was.versions.size < 100
      and latest_figures(was) == change.stand_in().was.figures()
      and setbacks_of(was).size == setbacks_shown
      and (old db).lines.row(was.route.line_id) is some(line)
      and are_valid(change.stand_in().now.figures(), line, tx.now) {
    succeeds
  }

  // A correction is checked as a new sheet is.
  claim if succeeds and not identical(db, old db) {
    access.saved(old db, id) is some(was)
      and db.lines.row(was.route.line_id) is some(line)
      and are_valid(result.figures(), line, tx.now)
  }

  // No earlier decision covers the new figures, so they wait for a planner.
  claim if succeeds and sound_sheets.is_valid(old db) {
    access.saved(db, id) is some(now) and status_of(now) is :waiting
  }

  // At most one version is added, to this sheet, and nothing else changes.
  claim identical(db, State { ..old db, sheets: db.sheets })
  claim db.sheets.differs_only_at(old db.sheets, id)
  claim if succeeds and not identical(db, old db) {
    access.saved(old db, id) is some(was)
      and access.saved(db, id) is some(now)
      and (old db).sheets.row(id)?.owner == user.id
      and db.sheets.row(id)?.owner == user.id
      and status_of(was) != :accepted
      and was.versions.size < 100
      and identical((now.route, now.decisions), (was.route, was.decisions))
      and now.versions
        == was.versions + [Version { figures: result.figures(), handed_in_at: tx.now }]
  }

  // New figures always get a new number, which is how a planner's out-of-date screen is noticed.
  claim if succeeds {
    access.saved(old db, id) is some(was)
      and access.saved(db, id) is some(now)
      and now.figures() == result.figures()
      and (result.figures() == was.figures() or now.versions.size > was.versions.size)
      and (now.versions.size == was.versions.size)
        == (result.figures() == was.figures() and status_of(was) is :waiting)
  }

  var VisibleSheet { counter_id, sheet, .. } = access.sheet_to(:correct, db, user, id)
  typed = change.over(Correction.of(sheet.figures()))
  figures = typed.figures()
  if sheet.setbacks().size != setbacks_shown {
    fail calls.invalid("This sheet has been returned or withdrawn since you opened the form.")
      .with_code("set_back")
  }

  if figures == sheet.figures() and sheet.status() is :waiting { return typed }

  check_figures(figures, access.line_of(db, sheet), tx.now)
  sheet.versions.push(Version { figures, handed_in_at: tx.now })
  db.sheets.put(id, Private(counter_id, sheet))
  typed
}

export mutation withdraw(user: User, edit db: State, edit tx: Tx, seen: Seen<Standing>) {
  // It goes through just when its counter saw the sheet as it is, and it's waiting or returned.
  claim succeeds
    == (access.saved(old db, seen.value.id) is some(was)
      and (old db).sheets.row(seen.value.id)?.owner == user.id
      and is_as_seen(was, seen.value)
      and status_of(was) is :waiting | :returned)

  // The version that they saw is withdrawn, and no other sheet changes.
  claim if succeeds {
    access.saved(old db, seen.value.id) is some(was)
      and access.saved(db, seen.value.id) is some(now)
      and adds_decision(was, now, Decision {
        version: seen.value.version,
        verdict: :withdrawn,
        by_id: tx.user_id,
        at: tx.now,
      })
  }

  claim db.sheets.differs_only_at(old db.sheets, seen.value.id)

  id = seen.value.id
  var VisibleSheet { counter_id, sheet, .. } = access.sheet_to(:withdraw, db, user, id)
  seen.check_unchanged(sheet.standing(id))
  sheet.decide(:withdrawn, tx.user_id, tx.now)
  db.sheets.put(id, Private(counter_id, sheet))
}

// The server doesn't know the line's time zone, and no clock is further ahead of UTC than this.
const furthest_zone = 14h

// Whether the counts add up plays no part in this.
spec fn are_valid(figures: Figures, line: Line, now: Moment) -> Bool {
  figures.counts.size == line.stops.size
    and figures.date <= time.date(now + 14h)
    and (if line.retired_at is some(retired_at) { figures.date <= time.date(retired_at + 14h) })
    and (figures.departure.second, figures.departure.ms) == (0, 0)
}

fn check_figures(figures: Figures, line: Line, now: Moment) {
  claim succeeds == are_valid(figures, line, now)

  if figures.counts.size != line.stops.size {
    fail calls.invalid(
      "This line has {line.stops.size} stops, and the sheet needs figures for each."
    )
  }

  if figures.date > time.date(now + furthest_zone) {
    fail calls.invalid("That day hasn't come yet.", field: "date")
  }

  if line.retired_at is some(retired_at) and figures.date > time.date(retired_at + furthest_zone) {
    fail calls.invalid("This line had been retired by that day.", field: "date")
  }

  // Otherwise one trip could be counted twice, under times that look the same.
  if figures.departure.second != 0 or figures.departure.ms != 0 {
    fail calls.invalid("Give the time in whole minutes.", field: "departure")
  }
}
