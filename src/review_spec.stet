// What accepting and returning have to do, for the claims in reviews/. None of this is built, and
// it's written apart from that code, so that one slip can't get into both.
import server/backend { User }
import ../share/loads { Sums }
import ../share/repair
import ../share/review { Standing, Verdict }
import ./access
import ./crews
import ./roles { Role }
import ./routine
import ./sheet { Decision, Sheet, SheetVersion }
import ./sheet_rules { adds_decision, are_same_trip, is_as_seen, latest_figures, status_of }
import ./state { State }

// The sheet has this decision added, about its latest version, and keeps its counter.
pub spec fn decides(
  before: State,
  after: State,
  id: Str,
  verdict: Verdict,
  by_id: Str,
  at: Moment,
) -> Bool {
  access.saved(before, id) is some(was)
    and access.saved(after, id) is some(now)
    and after.sheets.row(id)?.owner == before.sheets.row(id)?.owner
    and adds_decision(was, now, Decision { version: was.versions.size, verdict, by_id, at })
}

// Each of these sheets has this decision added, about its latest version, and no other changes.
pub spec fn decides_only(
  before: State,
  after: State,
  ids: [Text],
  verdict: Verdict,
  by_id: Str,
  at: Moment,
) -> Bool {
  every id: Text {
    if ids.has(id) {
      decides(before, after, id, verdict, by_id, at)
    } else {
      identical(after.sheets.row(id), before.sheets.row(id))
    }
  }
}

// Some sheet for the same trip is accepted.
pub spec fn is_counted(db: State, sheet: Sheet) -> Bool {
  any id: Text {
    access.saved(db, id) is some(other)
      and status_of(other) is :accepted
      and are_same_trip(other, sheet)
  }
}

// A planner who counted none of it saw one waiting sheet for each part, as each is now. No other is
// waiting for any of those parts, and the trip hasn't been counted already.
pub spec fn may_accept_crew(db: State, user: User, seen: [Standing]) -> Bool {
  user.role >= Role.planner.rank()
    and seen.size > 0
    and access.saved(db, seen[0].id) is some(first)
    and seen.size == latest_figures(first).part.crew_size
    and (every standing in seen { may_accept_part(db, user, standing) })
    and (every i, standing in seen {
      every id: Text { crews.fills(db, first, i + 1, id) == (id == standing.id) }
    })
    and not is_counted(db, first)
}

pub spec fn may_accept_part(db: State, user: User, seen: Standing) -> Bool {
  access.saved(db, seen.id) is some(part)
    and user.role >= Role.planner.rank()
    and db.sheets.row(seen.id)?.owner != user.id
    and not access.has_part(db, user.id, part)
    and is_as_seen(part, seen)
    and status_of(part) is :waiting
}

// The sheet is among those that the planner saw, and is still as they saw it.
pub spec fn has_as_seen(seen: [Standing], db: State, id: Str) -> Bool {
  access.saved(db, id) is some(sheet) and any it in seen { it.id == id and is_as_seen(sheet, it) }
}

// All that changes is that some sheets are accepted, and their crews' acceptances are added.
pub spec fn only_accepts(before: State, after: State, user: User, by_id: Str, at: Moment) -> Bool {
  identical(after, State {
    ..before,
    sheets: after.sheets,
    crew_acceptances: after.crew_acceptances,
  })
    and (every id: Text {
      before.crew_acceptances.row(id) is none
        or identical(after.crew_acceptances.row(id), before.crew_acceptances.row(id))
    })
    and every id: Text {
      identical(after.sheets.row(id), before.sheets.row(id))
        or (before.sheets.row(id)?.owner != user.id and accepts(before, after, id, by_id, at))
    }
}

// The sheet was waiting, and has been accepted once, with the proposed repair.
spec fn accepts(before: State, after: State, id: Str, by_id: Str, at: Moment) -> Bool {
  access.saved(before, id) is some(was)
    and status_of(was) is :waiting
    and access.saved(after, id)?.decisions.last()?.verdict is some(verdict)
    and decides(before, after, id, verdict, by_id, at)
    and match verdict {
      :accepted(accepted) => latest_figures(was).part.crew_size == 1
        and accepted == repair.propose(loads.alone(latest_figures(was).counts))
      :accepted_in_crew(crew_id) => access.saved_acceptance(after, crew_id) is some(crew)
        and crew.repair == repair.propose(crew.sums)
        and crew.parts.has(SheetVersion { id, version: was.versions.size })
      else => false
    }
}

pub spec fn has_rival(db: State, id: Str) -> Bool {
  access.saved(db, id) is some(sheet) and any other_id: Text {
    access.saved(db, other_id) is some(other)
      and status_of(other) is :waiting
      and are_same_trip(sheet, other)
      and not counts_with(db, id, other_id)
  }
}

pub spec fn has_nobody(db: State, id: Str) -> Bool {
  every other_id: Text {
    if counts_with(db, id, other_id) and access.saved(db, other_id) is some(other) {
      every count in latest_figures(other).counts { count.ons == 0 and count.offs == 0 }
    }
  }
}

pub spec fn has_past_return(db: State, id: Str) -> Bool {
  any other_id: Text {
    counts_with(db, id, other_id)
      and access.saved(db, other_id) is some(other)
      and other.decisions.any(decision => decision.verdict is :returned(_))
  }
}

// They're the same sheet, or parts of the same trip.
spec fn counts_with(db: State, id: Str, other_id: Str) -> Bool {
  other_id == id
    or (access.saved(db, id) is some(sheet) and access.is_crewmate(db, sheet, other_id))
}

pub proof fn routine_is_beyond_doubt(db: State, ids: [Text], id: Text) {
  require routine.is_routine(db, ids) and ids.has(id)
  claim not has_rival(db, id) and not has_nobody(db, id) and not has_past_return(db, id)

  prove every other_id: Text { counts_with(db, id, other_id) == ids.has(other_id) }

  if has_nobody(db, id) {
    parts = ids.map(it => latest_figures(access.saved(db, it) else never).counts)
    prove every sums: Sums {
      if loads.are_sums_of(sums, parts) {
        every sum in sums { sum.ons == 0 and sum.offs == 0 }
      }
    }
  }
}
