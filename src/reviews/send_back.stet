// Returning a sheet to its counter.
part of reviews

// This also takes back an acceptance, so that the trip leaves the report. A crew's other parts then
// wait again.
export mutation send_back(
  user: User,
  edit db: State,
  edit tx: Tx,
  seen: Seen<Standing>,
  reason: Reason,
) {
  // It goes through just when a planner who counted none of its trip saw the sheet as it is, and
  // it's waiting or accepted.
  claim succeeds
    == (access.saved(old db, seen.value.id) is some(was)
      and user.role >= Role.planner.rank()
      and (old db).sheets.row(seen.value.id)?.owner != user.id
      and not access.has_part(old db, user.id, was)
      and is_as_seen(was, seen.value)
      and status_of(was) is :waiting | :accepted)

  // The version that they saw is returned with their reason.
  claim if succeeds {
    access.saved(old db, seen.value.id) is some(was)
      and access.saved(db, seen.value.id) is some(now)
      and adds_decision(was, now, Decision {
        version: seen.value.version,
        verdict: :returned(reason),
        by_id: tx.user_id,
        at: tx.now,
      })
  }

  // If it was an accepted part, the rest of its crew is reopened. No other sheet changes.
  claim if fails { identical(db, old db) }
  claim if succeeds and access.saved(old db, seen.value.id) is some(was) {
    every other_id: Text {
      other_id == seen.value.id
        or if status_of(was) is :accepted and access.is_crewmate(old db, was, other_id) {
          decides(old db, db, other_id, :reopened, tx.user_id, tx.now)
        } else {
          identical(db.sheets.row(other_id), (old db).sheets.row(other_id))
        }
    }
  }

  id = seen.value.id
  var VisibleSheet { counter_id, sheet, .. } = access.sheet_to(:send_back, db, user, id)
  check_unchanged(seen, sheet)
  if sheet.status() is :accepted {
    others = access.crew_ids(db, user, sheet).filter(other_id => other_id != id)
    decide_each(edit db, user, others, :reopened, tx.user_id, tx.now)
  }

  sheet.decide(:returned(reason), tx.user_id, tx.now)
  db.sheets.put(id, Private(counter_id, sheet))
}
