// Accepting a page of routine trips from the list.
part of reviews

// Each of `trips` has a single sheet, or a crew's parts in order, as the planner saw them. One that
// isn't routine, or that its own Accept would refuse, is left as it is. Returns how many were
// accepted.
export mutation accept_routine(
  user: User,
  edit db: State,
  edit tx: Tx,
  trips: List<List<Standing>>,
) -> Int {
  claim succeeds == (user.role >= Role.planner.rank())

  // A sheet only changes if the planner named it in a routine trip, and saw it as it was.
  claim every id: Text {
    identical(db.sheets.row(id), (old db).sheets.row(id)) or any seen in trips {
      routine.is_routine(old db, seen.map(it => it.id)) and has_as_seen(seen, old db, id)
    }
  }

  claim only_accepts(old db, db, user, tx.user_id, tx.now)
  claim if sound_sheets.is_valid(old db) { sound_sheets.is_valid(db) }

  // No counter's note goes unread, whatever the rule for routine trips says.
  claim every id: Text {
    if access.saved(old db, id) is some(was) and not latest_figures(was).note.is_blank() {
      identical(db.sheets.row(id), (old db).sheets.row(id))
    }
  }

  // Nor is a trip accepted with a rival count waiting, nobody counted or a past return.
  claim every id: Text {
    if has_rival(old db, id) or has_nobody(old db, id) or has_past_return(old db, id) {
      identical(db.sheets.row(id), (old db).sheets.row(id))
    }
  }

  access.check_is_planner(user)
  routine_trips = trips.filter(seen => is_whole_routine_trip(db, user, seen))
  prove every seen in routine_trips {
    every it in seen {
      not has_rival(db, it.id) and not has_nobody(db, it.id) and not has_past_return(db, it.id)
    }
  } by {
    routine_is_beyond_doubt(db, seen.map(standing => standing.id), it.id)
  }

  var accepted_count = 0
  for seen in routine_trips {
    invariant only_accepts(old db, db, user, tx.user_id, tx.now)
    invariant (tx.user_id, tx.now, tx.role) == (old tx.user_id, old tx.now, old tx.role)
    invariant if sound_sheets.is_valid(old db) { sound_sheets.is_valid(db) }
    invariant every id: Text {
      identical(db.sheets.row(id), (old db).sheets.row(id))
        or any asked in routine_trips { has_as_seen(asked, old db, id) }
    }

    if try_to_accept(user, edit db, edit tx, seen) { accepted_count += 1 }
  }

  accepted_count
}

fn is_whole_routine_trip(db: State, user: User, seen: [Standing]) -> Bool {
  claim if result { routine.is_routine(db, seen.map(it => it.id)) }

  first = seen.first() else return false
  routine.find(db, user, first.id)?.ids == seen.map(standing => standing.id)
}

// Does just what the Accept button on the trip's own screen does. Returns false if that's refused.
fn try_to_accept(user: User, edit db: State, edit tx: Tx, seen: List<Standing>) -> Bool {
  claim only_accepts(old db, db, user, tx.user_id, tx.now)
  claim (tx.user_id, tx.now, tx.role) == (old tx.user_id, old tx.now, old tx.role)
  claim if sound_sheets.is_valid(old db) { sound_sheets.is_valid(db) }
  claim every id: Text {
    identical(db.sheets.row(id), (old db).sheets.row(id))
      == not (result and has_as_seen(seen, old db, id))
  }

  if seen is [single] {
    accept(user, edit db, edit tx, Seen.of(single)) catch _ { return false }
  } else {
    accept_crew(user, edit db, edit tx, Seen.of(seen)) catch _ { return false }
  }

  true
}
