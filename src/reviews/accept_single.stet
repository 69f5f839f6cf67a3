// Accepting a sheet that one person counted.
part of reviews

// The repair is worked out here from the saved figures, so a caller can't supply their own.
export mutation accept(user: User, edit db: State, edit tx: Tx, seen: Seen<Standing>) {
  // It goes through just when another planner saw the sheet as it is, it's waiting, one person
  // counted the whole tram, and its trip hasn't been counted already.
  claim succeeds
    == (access.saved(old db, seen.value.id) is some(was)
      and user.role >= Role.planner.rank()
      and (old db).sheets.row(seen.value.id)?.owner != user.id
      and is_as_seen(was, seen.value)
      and status_of(was) is :waiting
      and latest_figures(was).part.crew_size == 1
      and not is_counted(old db, was))

  // It's accepted in the caller's name with the proposed repair, which makes its trip possible.
  claim if succeeds {
    access.saved(old db, seen.value.id) is some(was)
      and access.saved(db, seen.value.id) is some(now)
      and status_of(now) is :accepted
      and now.verdict() is some(:accepted(accepted))
      and decides(old db, db, seen.value.id, :accepted(accepted), tx.user_id, tx.now)
      and accepted == repair.propose(loads.alone(latest_figures(was).counts))
      and repair.is_possible(loads.alone(latest_figures(was).counts), accepted)
  }

  claim db.sheets.differs_only_at(old db.sheets, seen.value.id)

  id = seen.value.id
  var VisibleSheet { counter_id, sheet, .. } = access.sheet_to(:accept, db, user, id)
  check_unchanged(seen, sheet)
  if not sheet.figures().part.is_alone() {
    fail calls.invalid("A part can only be accepted with the rest of its crew.")
  }

  check_not_counted(db, sheet)
  sheet.decide(:accepted(repair.propose(loads.alone(sheet.figures().counts))), tx.user_id, tx.now)
  db.sheets.put(id, Private(counter_id, sheet))
}
