// What a planner does with a sheet that has been handed in. Each decision has a file in reviews/,
// and this has the steps that they share. They're parts of one module because a mutation's address
// has its module's name, and open pages call them by that.
import calls { Seen }
import server/backend { Tx, User }
import server/private_rows { Private }
import ../share/loads
import ../share/repair
import ../share/review { Reason, Standing, Verdict }
import ./access { VisibleSheet }
import ./crews
import ./lists
import ./review_spec {
  decides, decides_only, has_as_seen, has_nobody, has_past_return, has_rival, is_counted,
  may_accept_crew, may_accept_part, only_accepts, routine_is_beyond_doubt,
}
import ./roles { Role }
import ./routine
import ./sheet { CrewAcceptance, Decision, Sheet, SheetVersion }
import ./sheet_rules { adds_decision, is_as_seen, latest_figures, status_of }
import ./sound_sheets
import ./state { State }

part reviews/accept_single, reviews/accept_crew, reviews/accept_routine, reviews/send_back

fn check_unchanged(seen: Seen<Standing>, sheet: Sheet) {
  message = if seen.value.version != sheet.versions.size {
    "The counter has changed this sheet since you saw it. Look at the new figures, and then decide."
  } else if seen.value.reopenings != sheet.standing(seen.value.id).reopenings {
    "This trip has been reopened since you saw it. Look again, and then decide."
  } else {
    "Another planner has accepted this sheet since you saw it."
  }

  seen.check_unchanged(sheet.standing(seen.value.id), message: message)
}

fn check_not_counted(db: State, sheet: Sheet) {
  claim fails == is_counted(db, sheet)

  if db.sheets.count_by(it => it.accepted_trip, sheet.trip_key()) > 0 {
    fail calls.invalid("Another sheet for this trip has been accepted. Return that one first.")
  }
}

fn decide_each(edit db: State, user: User, ids: [Text], verdict: Verdict, by_id: Str, at: Moment) {
  proved require lists.are_distinct(ids)
  claim decides_only(old db, db, ids, verdict, by_id, at)
  claim identical(db, State { ..old db, sheets: db.sheets })

  for done, id in ids {
    invariant decides_only(old db, db, ids[..done], verdict, by_id, at)
    invariant identical(db, State { ..old db, sheets: db.sheets })

    var VisibleSheet { counter_id, sheet, .. } = access.listed_sheet(db, user, id)
    sheet.decide(verdict, by_id, at)
    db.sheets.put(id, Private(counter_id, sheet))
  }
}
