// What a planner does with a sheet that has been handed in.
import calls { Seen }
import server/backend { Tx, User }
import server/private_rows { Private }
import ../share/loads
import ../share/repair
import ../share/review { Reason, Standing }
import ./access
import ./roles { Role }
import ./sheet { Decision, Sheet }
import ./sheet_rules { adds_decision, are_same_trip, is_as_seen, latest_figures, status_of }
import ./state { State }

// The repair is worked out here from the saved figures, so a caller can't supply their own.
export mutation accept(user: User, edit db: State, edit tx: Tx, seen: Seen<Standing>) {
  // It goes through just when another planner saw the sheet as it is, it's waiting, one person
  // counted the whole tram, and its trip hasn't been counted already.
  claim succeeds
    == (access.saved(old db, seen.value.id) is some(was)
      and user.role >= Role.planner.rank()
      and (old db).sheets.row(seen.value.id)?.owner != user.id
      and is_as_seen(was, seen.value)
      and status_of(was) is :waiting
      and latest_figures(was).part.crew_size == 1
      and not is_counted(old db, was))

  // Only the version that the planner saw is ever accepted, and its repaired trip is possible.
  claim if succeeds {
    access.saved(old db, seen.value.id) is some(was)
      and access.saved(db, seen.value.id) is some(now)
      and was.versions.size == seen.value.version
      and status_of(now) is :accepted
      and now.verdict() is some(:accepted(accepted))
      and adds_decision(was, now, Decision {
        version: seen.value.version,
        verdict: :accepted(accepted),
        by_id: tx.user_id,
        at: tx.now,
      })
      and accepted == repair.propose(loads.alone(latest_figures(was).counts))
      and repair.is_possible(loads.alone(latest_figures(was).counts), accepted)
  }

  // It's accepted in the name of the planner who called, and they aren't its counter.
  claim if succeeds {
    user.role >= Role.planner.rank()
      and db.sheets.row(seen.value.id)?.owner != user.id
      and access.saved(db, seen.value.id)?.decisions.last()?.by_id == tx.user_id
  }

  claim db.sheets.differs_only_at(old db.sheets, seen.value.id)

  id = seen.value.id
  var (counter_id, sheet) = access.sheet_to(:accept, db, user, id)
  check_unchanged(seen, sheet)
  if not sheet.figures().part.is_alone() {
    fail calls.invalid("A part can only be accepted with the rest of its crew.")
  }

  check_not_counted(db, sheet)
  sheet.decide(:accepted(repair.propose(loads.alone(sheet.figures().counts))), tx.user_id, tx.now)
  db.sheets.put(id, Private(counter_id, sheet))
}

// This also takes back an acceptance, so that the trip leaves the report.
export mutation send_back(
  user: User,
  edit db: State,
  edit tx: Tx,
  seen: Seen<Standing>,
  reason: Reason,
) {
  // It goes through just when another planner saw the sheet as it is, and it's waiting or accepted.
  claim succeeds
    == (access.saved(old db, seen.value.id) is some(was)
      and user.role >= Role.planner.rank()
      and (old db).sheets.row(seen.value.id)?.owner != user.id
      and is_as_seen(was, seen.value)
      and status_of(was) is :waiting | :accepted)

  // The version that they saw is returned with their reason, and no other sheet changes.
  claim if succeeds {
    access.saved(old db, seen.value.id) is some(was)
      and access.saved(db, seen.value.id) is some(now)
      and adds_decision(was, now, Decision {
        version: seen.value.version,
        verdict: :returned(reason),
        by_id: tx.user_id,
        at: tx.now,
      })
  }

  claim db.sheets.differs_only_at(old db.sheets, seen.value.id)

  id = seen.value.id
  var (counter_id, sheet) = access.sheet_to(:send_back, db, user, id)
  check_unchanged(seen, sheet)
  sheet.decide(:returned(reason), tx.user_id, tx.now)
  db.sheets.put(id, Private(counter_id, sheet))
}

fn check_unchanged(seen: Seen<Standing>, sheet: Sheet) {
  message = if seen.value.version != sheet.versions.size {
    "The counter has changed this sheet since you saw it. Look at the new figures, and then decide."
  } else {
    "Another planner has accepted this sheet since you saw it."
  }

  seen.check_unchanged(sheet.standing(seen.value.id), message: message)
}

// Some sheet for the same trip is accepted.
spec fn is_counted(db: State, sheet: Sheet) -> Bool {
  any id: Text {
    access.saved(db, id) is some(other)
      and status_of(other) is :accepted
      and are_same_trip(other, sheet)
  }
}

fn check_not_counted(db: State, sheet: Sheet) {
  claim fails == is_counted(db, sheet)

  if db.sheets.find(it => it.accepted_trip, sheet.trip_key()) is not none {
    fail calls.invalid("Another sheet for this trip has been accepted. Return that one first.")
  }
}
