// What a planner does with a sheet that has been handed in.
import calls { Seen }
import server/backend { Tx, User }
import server/private_rows { Private }
import ../share/loads { Sums }
import ../share/repair
import ../share/review { Reason, Standing, Verdict }
import ./access { VisibleSheet }
import ./crews
import ./lists
import ./roles { Role }
import ./routine
import ./sheet { CrewAcceptance, Decision, Sheet, SheetVersion }
import ./sheet_rules { adds_decision, are_same_trip, is_as_seen, latest_figures, status_of }
import ./sound_sheets
import ./state { State }

// The repair is worked out here from the saved figures, so a caller can't supply their own.
export mutation accept(user: User, edit db: State, edit tx: Tx, seen: Seen<Standing>) {
  // It goes through just when another planner saw the sheet as it is, it's waiting, one person
  // counted the whole tram, and its trip hasn't been counted already.
  claim succeeds
    == (access.saved(old db, seen.value.id) is some(was)
      and user.role >= Role.planner.rank()
      and (old db).sheets.row(seen.value.id)?.owner != user.id
      and is_as_seen(was, seen.value)
      and status_of(was) is :waiting
      and latest_figures(was).part.crew_size == 1
      and not is_counted(old db, was))

  // It's accepted in the caller's name with the proposed repair, which makes its trip possible.
  claim if succeeds {
    access.saved(old db, seen.value.id) is some(was)
      and access.saved(db, seen.value.id) is some(now)
      and status_of(now) is :accepted
      and now.verdict() is some(:accepted(accepted))
      and decides(old db, db, seen.value.id, :accepted(accepted), tx.user_id, tx.now)
      and accepted == repair.propose(loads.alone(latest_figures(was).counts))
      and repair.is_possible(loads.alone(latest_figures(was).counts), accepted)
  }

  claim db.sheets.differs_only_at(old db.sheets, seen.value.id)

  id = seen.value.id
  var VisibleSheet { counter_id, sheet, .. } = access.sheet_to(:accept, db, user, id)
  check_unchanged(seen, sheet)
  if not sheet.figures().part.is_alone() {
    fail calls.invalid("A part can only be accepted with the rest of its crew.")
  }

  check_not_counted(db, sheet)
  sheet.decide(:accepted(repair.propose(loads.alone(sheet.figures().counts))), tx.user_id, tx.now)
  db.sheets.put(id, Private(counter_id, sheet))
}

// `seen` has each of the trip's parts, in order.
export mutation accept_crew(user: User, edit db: State, edit tx: Tx, seen: Seen<List<Standing>>) {
  claim succeeds == may_accept_crew(old db, user, seen.value)

  claim if sound_sheets.is_valid(old db) { sound_sheets.is_valid(db) }

  // Every part is accepted at the version that the planner saw, and no other sheet changes. What's
  // saved for them is the sum of those versions, with the proposed repair.
  claim if succeeds {
    access.saved(db, seen.value[0].id)?.decisions.last()?.verdict
        is some(:accepted_in_crew(crew_id))
      and decides_only(
        old db,
        db,
        seen.value.map(it => it.id),
        :accepted_in_crew(crew_id),
        tx.user_id,
        tx.now,
      )
      and access.saved_acceptance(db, crew_id) is some(crew)
      and crew.parts.size == seen.value.size
      and (every i, it in seen.value {
        crew.parts[i] == SheetVersion { id: it.id, version: it.version }
      })
      and crews.are_sums_of(crew.sums, old db, seen.value.map(it => it.id))
      and crew.repair == repair.propose(crew.sums)
      and repair.is_possible(crew.sums, crew.repair)
  }

  check_crew(db, user, seen.value)
  ids = seen.value.map(standing => standing.id)
  sums = crews.sums_of(db, user, ids)
  parts = seen.value.map(standing => SheetVersion { id: standing.id, version: standing.version })
  acceptance_id = tx.new_id()
  acceptance = CrewAcceptance { parts, repair: repair.propose(sums), sums }
  db.crew_acceptances.insert(acceptance_id, Private(tx.user_id, acceptance))
  decide_each(edit db, user, ids, :accepted_in_crew(acceptance_id), tx.user_id, tx.now)
}

// A planner who counted none of it saw one waiting sheet for each part, as each is now. No other is
// waiting for any of those parts, and the trip hasn't been counted already.
spec fn may_accept_crew(db: State, user: User, seen: [Standing]) -> Bool {
  user.role >= Role.planner.rank()
    and seen.size > 0
    and access.saved(db, seen[0].id) is some(first)
    and seen.size == latest_figures(first).part.crew_size
    and (every standing in seen { may_accept_part(db, user, standing) })
    and (every i, standing in seen {
      every id: Text { crews.fills(db, first, i + 1, id) == (id == standing.id) }
    })
    and not is_counted(db, first)
}

spec fn may_accept_part(db: State, user: User, seen: Standing) -> Bool {
  access.saved(db, seen.id) is some(part)
    and user.role >= Role.planner.rank()
    and db.sheets.row(seen.id)?.owner != user.id
    and not access.has_part(db, user.id, part)
    and is_as_seen(part, seen)
    and status_of(part) is :waiting
}

fn check_crew(db: State, user: User, seen: [Standing]) {
  claim succeeds == may_accept_crew(db, user, seen)
  claim if succeeds { lists.are_distinct(seen.map(standing => standing.id)) }

  for standing in seen { check_part(db, user, standing) }
  first_id = seen.first()?.id else fail calls.not_found("There's no such trip.")
  first = access.listed_sheet(db, user, first_id).sheet
  roll = crews.roll(db, user, first) else fail calls.invalid("This sheet isn't part of a crew.")
  ids = roll.complete() else fail calls.invalid(roll.gaps().join(" "))
  Seen.of(seen.map(standing => standing.id)).check_unchanged(
    ids,
    message: "The trip's parts have changed since you saw it. Look again, and then decide.",
  )
  check_not_counted(db, first)
}

fn check_part(db: State, user: User, seen: Standing) {
  claim succeeds == may_accept_part(db, user, seen)

  part = access.sheet(db, user, seen.id).sheet
  now = part.standing(seen.id)
  deed = if seen.version != now.version or now.status is :waiting {
    "changed"
  } else {
    now.status.name
  }

  Seen.of(seen).check_unchanged(
    now,
    message: "Part {part.figures().part.number} has been {deed} since you saw the trip. Look again, and then decide.",
  )
  _ = access.sheet_to(:accept, db, user, seen.id)
}

// Each of these sheets has this decision added, about its latest version, and no other changes.
spec fn decides_only(
  before: State,
  after: State,
  ids: [Text],
  verdict: Verdict,
  by_id: Str,
  at: Moment,
) -> Bool {
  every id: Text {
    if ids.has(id) {
      decides(before, after, id, verdict, by_id, at)
    } else {
      identical(after.sheets.row(id), before.sheets.row(id))
    }
  }
}

spec fn decides(
  before: State,
  after: State,
  id: Str,
  verdict: Verdict,
  by_id: Str,
  at: Moment,
) -> Bool {
  access.saved(before, id) is some(was)
    and access.saved(after, id) is some(now)
    and after.sheets.row(id)?.owner == before.sheets.row(id)?.owner
    and adds_decision(was, now, Decision { version: was.versions.size, verdict, by_id, at })
}

fn decide_each(edit db: State, user: User, ids: [Text], verdict: Verdict, by_id: Str, at: Moment) {
  proved require lists.are_distinct(ids)
  claim decides_only(old db, db, ids, verdict, by_id, at)
  claim identical(db, State { ..old db, sheets: db.sheets })

  for done, id in ids {
    invariant decides_only(old db, db, ids[..done], verdict, by_id, at)
    invariant identical(db, State { ..old db, sheets: db.sheets })

    var VisibleSheet { counter_id, sheet, .. } = access.listed_sheet(db, user, id)
    sheet.decide(verdict, by_id, at)
    db.sheets.put(id, Private(counter_id, sheet))
  }
}

// Each of `trips` has a single sheet, or a crew's parts in order, as the planner saw them. One that
// isn't routine, or that its own Accept would refuse, is left as it is. Returns how many were
// accepted.
export mutation accept_routine(
  user: User,
  edit db: State,
  edit tx: Tx,
  trips: List<List<Standing>>,
) -> Int {
  claim succeeds == (user.role >= Role.planner.rank())

  // A sheet only changes if the planner named it in a routine trip, and saw it as it was.
  claim every id: Text {
    identical(db.sheets.row(id), (old db).sheets.row(id)) or any seen in trips {
      routine.is_routine(old db, seen.map(it => it.id)) and has_as_seen(seen, old db, id)
    }
  }

  claim only_accepts(old db, db, user, tx.user_id, tx.now)
  claim if sound_sheets.is_valid(old db) { sound_sheets.is_valid(db) }

  // No counter's note goes unread, whatever the rule for routine trips says.
  claim every id: Text {
    if access.saved(old db, id) is some(was) and not latest_figures(was).note.is_blank() {
      identical(db.sheets.row(id), (old db).sheets.row(id))
    }
  }

  // Nor is a trip accepted with a rival count waiting, nobody counted or a past return.
  claim every id: Text {
    if has_rival(old db, id) or has_nobody(old db, id) or has_past_return(old db, id) {
      identical(db.sheets.row(id), (old db).sheets.row(id))
    }
  }

  access.check_is_planner(user)
  routine_trips = trips.filter(seen => is_whole_routine_trip(db, user, seen))
  prove every seen in routine_trips {
    every it in seen {
      not has_rival(db, it.id) and not has_nobody(db, it.id) and not has_past_return(db, it.id)
    }
  } by {
    routine_is_beyond_doubt(db, seen.map(standing => standing.id), it.id)
  }

  var accepted_count = 0
  for seen in routine_trips {
    invariant only_accepts(old db, db, user, tx.user_id, tx.now)
    invariant (tx.user_id, tx.now, tx.role) == (old tx.user_id, old tx.now, old tx.role)
    invariant if sound_sheets.is_valid(old db) { sound_sheets.is_valid(db) }
    invariant every id: Text {
      identical(db.sheets.row(id), (old db).sheets.row(id))
        or any asked in routine_trips { has_as_seen(asked, old db, id) }
    }

    if try_to_accept(user, edit db, edit tx, seen) { accepted_count += 1 }
  }

  accepted_count
}

spec fn has_rival(db: State, id: Str) -> Bool {
  access.saved(db, id) is some(sheet) and any other_id: Text {
    access.saved(db, other_id) is some(other)
      and status_of(other) is :waiting
      and are_same_trip(sheet, other)
      and not counts_with(db, id, other_id)
  }
}

spec fn has_nobody(db: State, id: Str) -> Bool {
  every other_id: Text {
    if counts_with(db, id, other_id) and access.saved(db, other_id) is some(other) {
      every count in latest_figures(other).counts { count.ons == 0 and count.offs == 0 }
    }
  }
}

spec fn has_past_return(db: State, id: Str) -> Bool {
  any other_id: Text {
    counts_with(db, id, other_id)
      and access.saved(db, other_id) is some(other)
      and other.decisions.any(decision => decision.verdict is :returned(_))
  }
}

// They're the same sheet, or parts of the same trip.
spec fn counts_with(db: State, id: Str, other_id: Str) -> Bool {
  other_id == id
    or (access.saved(db, id) is some(sheet) and access.is_crewmate(db, sheet, other_id))
}

proof fn routine_is_beyond_doubt(db: State, ids: [Text], id: Text) {
  require routine.is_routine(db, ids) and ids.has(id)
  claim not has_rival(db, id) and not has_nobody(db, id) and not has_past_return(db, id)

  prove every other_id: Text { counts_with(db, id, other_id) == ids.has(other_id) }

  if has_nobody(db, id) {
    parts = ids.map(it => latest_figures(access.saved(db, it) else never).counts)
    prove every sums: Sums {
      if loads.are_sums_of(sums, parts) {
        every sum in sums { sum.ons == 0 and sum.offs == 0 }
      }
    }
  }
}

// The sheet is among those that the planner saw, and is still as they saw it.
spec fn has_as_seen(seen: [Standing], db: State, id: Str) -> Bool {
  access.saved(db, id) is some(sheet) and any it in seen { it.id == id and is_as_seen(sheet, it) }
}

// All that changes is that some sheets are accepted, and their crews' acceptances are added.
spec fn only_accepts(before: State, after: State, user: User, by_id: Str, at: Moment) -> Bool {
  identical(after, State {
    ..before,
    sheets: after.sheets,
    crew_acceptances: after.crew_acceptances,
  })
    and (every id: Text {
      before.crew_acceptances.row(id) is none
        or identical(after.crew_acceptances.row(id), before.crew_acceptances.row(id))
    })
    and every id: Text {
      identical(after.sheets.row(id), before.sheets.row(id))
        or (before.sheets.row(id)?.owner != user.id and accepts(before, after, id, by_id, at))
    }
}

// The sheet was waiting, and has been accepted once, with the proposed repair.
spec fn accepts(before: State, after: State, id: Str, by_id: Str, at: Moment) -> Bool {
  access.saved(before, id) is some(was)
    and status_of(was) is :waiting
    and access.saved(after, id)?.decisions.last()?.verdict is some(verdict)
    and decides(before, after, id, verdict, by_id, at)
    and match verdict {
      :accepted(accepted) => latest_figures(was).part.crew_size == 1
        and accepted == repair.propose(loads.alone(latest_figures(was).counts))
      :accepted_in_crew(crew_id) => access.saved_acceptance(after, crew_id) is some(crew)
        and crew.repair == repair.propose(crew.sums)
        and crew.parts.has(SheetVersion { id, version: was.versions.size })
      else => false
    }
}

fn is_whole_routine_trip(db: State, user: User, seen: [Standing]) -> Bool {
  claim if result { routine.is_routine(db, seen.map(it => it.id)) }

  first = seen.first() else return false
  routine.find(db, user, first.id)?.ids == seen.map(standing => standing.id)
}

// Does just what the Accept button on the trip's own screen does. Returns false if that's refused.
fn try_to_accept(user: User, edit db: State, edit tx: Tx, seen: List<Standing>) -> Bool {
  claim only_accepts(old db, db, user, tx.user_id, tx.now)
  claim (tx.user_id, tx.now, tx.role) == (old tx.user_id, old tx.now, old tx.role)
  claim if sound_sheets.is_valid(old db) { sound_sheets.is_valid(db) }
  claim every id: Text {
    identical(db.sheets.row(id), (old db).sheets.row(id))
      == not (result and has_as_seen(seen, old db, id))
  }

  if seen is [single] {
    accept(user, edit db, edit tx, Seen.of(single)) catch _ { return false }
  } else {
    accept_crew(user, edit db, edit tx, Seen.of(seen)) catch _ { return false }
  }

  true
}

// This also takes back an acceptance, so that the trip leaves the report. A crew's other parts then
// wait again.
export mutation send_back(
  user: User,
  edit db: State,
  edit tx: Tx,
  seen: Seen<Standing>,
  reason: Reason,
) {
  // It goes through just when a planner who counted none of its trip saw the sheet as it is, and
  // it's waiting or accepted.
  claim succeeds
    == (access.saved(old db, seen.value.id) is some(was)
      and user.role >= Role.planner.rank()
      and (old db).sheets.row(seen.value.id)?.owner != user.id
      and not access.has_part(old db, user.id, was)
      and is_as_seen(was, seen.value)
      and status_of(was) is :waiting | :accepted)

  // The version that they saw is returned with their reason.
  claim if succeeds {
    access.saved(old db, seen.value.id) is some(was)
      and access.saved(db, seen.value.id) is some(now)
      and adds_decision(was, now, Decision {
        version: seen.value.version,
        verdict: :returned(reason),
        by_id: tx.user_id,
        at: tx.now,
      })
  }

  // If it was an accepted part, the rest of its crew is reopened. No other sheet changes.
  claim if fails { identical(db, old db) }
  claim if succeeds and access.saved(old db, seen.value.id) is some(was) {
    every other_id: Text {
      other_id == seen.value.id
        or if status_of(was) is :accepted and access.is_crewmate(old db, was, other_id) {
          decides(old db, db, other_id, :reopened, tx.user_id, tx.now)
        } else {
          identical(db.sheets.row(other_id), (old db).sheets.row(other_id))
        }
    }
  }

  id = seen.value.id
  var VisibleSheet { counter_id, sheet, .. } = access.sheet_to(:send_back, db, user, id)
  check_unchanged(seen, sheet)
  if sheet.status() is :accepted {
    others = access.crew_ids(db, user, sheet).filter(other_id => other_id != id)
    decide_each(edit db, user, others, :reopened, tx.user_id, tx.now)
  }

  sheet.decide(:returned(reason), tx.user_id, tx.now)
  db.sheets.put(id, Private(counter_id, sheet))
}

fn check_unchanged(seen: Seen<Standing>, sheet: Sheet) {
  message = if seen.value.version != sheet.versions.size {
    "The counter has changed this sheet since you saw it. Look at the new figures, and then decide."
  } else if seen.value.reopenings != sheet.standing(seen.value.id).reopenings {
    "This trip has been reopened since you saw it. Look again, and then decide."
  } else {
    "Another planner has accepted this sheet since you saw it."
  }

  seen.check_unchanged(sheet.standing(seen.value.id), message: message)
}

// Some sheet for the same trip is accepted.
spec fn is_counted(db: State, sheet: Sheet) -> Bool {
  any id: Text {
    access.saved(db, id) is some(other)
      and status_of(other) is :accepted
      and are_same_trip(other, sheet)
  }
}

fn check_not_counted(db: State, sheet: Sheet) {
  claim fails == is_counted(db, sheet)

  if db.sheets.count_by(it => it.accepted_trip, sheet.trip_key()) > 0 {
    fail calls.invalid("Another sheet for this trip has been accepted. Return that one first.")
  }
}
