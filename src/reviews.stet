// What a planner does with a sheet that has been handed in.
import calls { Seen }
import server/backend { Tx, User }
import server/private_rows { Private }
import ../share/loads
import ../share/repair
import ../share/review { Reason, Standing }
import ./access
import ./crews
import ./roles { Role }
import ./sheet { CrewAcceptance, Decision, Sheet, SheetVersion }
import ./sheet_rules { adds_decision, are_same_trip, is_as_seen, latest_figures, status_of }
import ./state { State }

// The repair is worked out here from the saved figures, so a caller can't supply their own.
export mutation accept(user: User, edit db: State, edit tx: Tx, seen: Seen<Standing>) {
  // It goes through just when another planner saw the sheet as it is, it's waiting, one person
  // counted the whole tram, and its trip hasn't been counted already.
  claim succeeds
    == (access.saved(old db, seen.value.id) is some(was)
      and user.role >= Role.planner.rank()
      and (old db).sheets.row(seen.value.id)?.owner != user.id
      and is_as_seen(was, seen.value)
      and status_of(was) is :waiting
      and latest_figures(was).part.crew_size == 1
      and not is_counted(old db, was))

  // Only the version that the planner saw is ever accepted, and its repaired trip is possible.
  claim if succeeds {
    access.saved(old db, seen.value.id) is some(was)
      and access.saved(db, seen.value.id) is some(now)
      and was.versions.size == seen.value.version
      and status_of(now) is :accepted
      and now.verdict() is some(:accepted(accepted))
      and adds_decision(was, now, Decision {
        version: seen.value.version,
        verdict: :accepted(accepted),
        by_id: tx.user_id,
        at: tx.now,
      })
      and accepted == repair.propose(loads.alone(latest_figures(was).counts))
      and repair.is_possible(loads.alone(latest_figures(was).counts), accepted)
  }

  // It's accepted in the name of the planner who called, and they aren't its counter.
  claim if succeeds {
    user.role >= Role.planner.rank()
      and db.sheets.row(seen.value.id)?.owner != user.id
      and access.saved(db, seen.value.id)?.decisions.last()?.by_id == tx.user_id
  }

  claim db.sheets.differs_only_at(old db.sheets, seen.value.id)

  id = seen.value.id
  var (counter_id, sheet) = access.sheet_to(:accept, db, user, id)
  check_unchanged(seen, sheet)
  if not sheet.figures().part.is_alone() {
    fail calls.invalid("A part can only be accepted with the rest of its crew.")
  }

  check_not_counted(db, sheet)
  sheet.decide(:accepted(repair.propose(loads.alone(sheet.figures().counts))), tx.user_id, tx.now)
  db.sheets.put(id, Private(counter_id, sheet))
}

// `seen` has each of the trip's parts, in order.
export mutation accept_crew(user: User, edit db: State, edit tx: Tx, seen: Seen<List<Standing>>) {
  check_crew(db, user, seen.value)
  ids = seen.value.map(standing => standing.id)
  sums = crews.sums_of(db, user, ids)
  parts = seen.value.map(standing => SheetVersion { id: standing.id, version: standing.version })
  acceptance_id = tx.new_id()
  acceptance = CrewAcceptance { parts, repair: repair.propose(sums), sums }
  db.crew_acceptances.insert(acceptance_id, Private(tx.user_id, acceptance))
  for id in ids {
    var (counter_id, part) = access.listed_sheet(db, user, id)
    part.decide(:accepted_in_crew(acceptance_id), tx.user_id, tx.now)
    db.sheets.put(id, Private(counter_id, part))
  }
}

fn check_crew(db: State, user: User, seen: [Standing]) {
  for standing in seen {
    check_part_unchanged(standing, access.sheet(db, user, standing.id).1)
    _ = access.sheet_to(:accept, db, user, standing.id)
  }

  (_, first) = access.sheet(db, user, seen.first()?.id else "")
  roll = crews.roll(db, user, first) else fail calls.invalid("This sheet isn't part of a crew.")
  ids = roll.complete() else fail calls.invalid(roll.gaps().join(" "))
  Seen.of(seen.map(standing => standing.id)).check_unchanged(
    ids,
    message: "The trip's parts have changed since you saw it. Look again, and then decide.",
  )
  check_not_counted(db, first)
}

fn check_part_unchanged(seen: Standing, part: Sheet) {
  now = part.standing(seen.id)
  deed = if seen.version != now.version or now.status is :waiting {
    "changed"
  } else {
    now.status.name
  }

  Seen.of(seen).check_unchanged(
    now,
    message: "Part {part.figures().part.number} has been {deed} since you saw the trip. Look again, and then decide.",
  )
}

// This also takes back an acceptance, so that the trip leaves the report. A crew's other parts then
// wait again.
export mutation send_back(
  user: User,
  edit db: State,
  edit tx: Tx,
  seen: Seen<Standing>,
  reason: Reason,
) {
  // It goes through just when another planner saw the sheet as it is, and it's waiting or accepted.
  claim succeeds
    == (access.saved(old db, seen.value.id) is some(was)
      and user.role >= Role.planner.rank()
      and (old db).sheets.row(seen.value.id)?.owner != user.id
      and is_as_seen(was, seen.value)
      and status_of(was) is :waiting | :accepted)

  // The version that they saw is returned with their reason, and no other sheet changes.
  claim if succeeds {
    access.saved(old db, seen.value.id) is some(was)
      and access.saved(db, seen.value.id) is some(now)
      and adds_decision(was, now, Decision {
        version: seen.value.version,
        verdict: :returned(reason),
        by_id: tx.user_id,
        at: tx.now,
      })
  }

  claim db.sheets.differs_only_at(old db.sheets, seen.value.id)

  id = seen.value.id
  var (counter_id, sheet) = access.sheet_to(:send_back, db, user, id)
  check_unchanged(seen, sheet)
  if sheet.status() is :accepted {
    for other_id in access.crew_ids(db, user, sheet) {
      if other_id == id { continue }
      var (other_counter_id, other) = access.listed_sheet(db, user, other_id)
      other.decide(:reopened, tx.user_id, tx.now)
      db.sheets.put(other_id, Private(other_counter_id, other))
    }
  }

  sheet.decide(:returned(reason), tx.user_id, tx.now)
  db.sheets.put(id, Private(counter_id, sheet))
}

fn check_unchanged(seen: Seen<Standing>, sheet: Sheet) {
  message = if seen.value.version != sheet.versions.size {
    "The counter has changed this sheet since you saw it. Look at the new figures, and then decide."
  } else if seen.value.reopenings != sheet.standing(seen.value.id).reopenings {
    "This trip has been reopened since you saw it. Look again, and then decide."
  } else {
    "Another planner has accepted this sheet since you saw it."
  }

  seen.check_unchanged(sheet.standing(seen.value.id), message: message)
}

// Some sheet for the same trip is accepted.
spec fn is_counted(db: State, sheet: Sheet) -> Bool {
  any id: Text {
    access.saved(db, id) is some(other)
      and status_of(other) is :accepted
      and are_same_trip(other, sheet)
  }
}

fn check_not_counted(db: State, sheet: Sheet) {
  claim fails == is_counted(db, sheet)

  if db.sheets.count_by(it => it.accepted_trip, sheet.trip_key()) > 0 {
    fail calls.invalid("Another sheet for this trip has been accepted. Return that one first.")
  }
}
