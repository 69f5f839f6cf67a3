// Accepting all of a crew's parts as one trip.
part of reviews

// `seen` has each of the trip's parts, in order.
export mutation accept_crew(user: User, edit db: State, edit tx: Tx, seen: Seen<List<Standing>>) {
  claim succeeds == may_accept_crew(old db, user, seen.value)

  claim if sound_sheets.is_valid(old db) { sound_sheets.is_valid(db) }

  // Every part is accepted at the version that the planner saw, and no other sheet changes. What's
  // saved for them is the sum of those versions, with the proposed repair.
  claim if succeeds {
    access.saved(db, seen.value[0].id)?.decisions.last()?.verdict
        is some(:accepted_in_crew(crew_id))
      and decides_only(
        old db,
        db,
        seen.value.map(it => it.id),
        :accepted_in_crew(crew_id),
        tx.user_id,
        tx.now,
      )
      and access.saved_acceptance(db, crew_id) is some(crew)
      and crew.parts.size == seen.value.size
      and (every i, it in seen.value {
        crew.parts[i] == SheetVersion { id: it.id, version: it.version }
      })
      and crews.are_sums_of(crew.sums, old db, seen.value.map(it => it.id))
      and crew.repair == repair.propose(crew.sums)
      and repair.is_possible(crew.sums, crew.repair)
  }

  check_crew(db, user, seen.value)
  ids = seen.value.map(standing => standing.id)
  sums = crews.sums_of(db, user, ids)
  parts = seen.value.map(standing => SheetVersion { id: standing.id, version: standing.version })
  acceptance_id = tx.new_id()
  acceptance = CrewAcceptance { parts, repair: repair.propose(sums), sums }
  db.crew_acceptances.insert(acceptance_id, Private(tx.user_id, acceptance))
  decide_each(edit db, user, ids, :accepted_in_crew(acceptance_id), tx.user_id, tx.now)
}

fn check_crew(db: State, user: User, seen: [Standing]) {
  claim succeeds == may_accept_crew(db, user, seen)
  claim if succeeds { lists.are_distinct(seen.map(standing => standing.id)) }

  for standing in seen { check_part(db, user, standing) }
  first_id = seen.first()?.id else fail calls.not_found("There's no such trip.")
  first = access.listed_sheet(db, user, first_id).sheet
  roll = crews.roll(db, user, first) else fail calls.invalid("This sheet isn't part of a crew.")
  ids = roll.complete() else fail calls.invalid(roll.gaps().join(" "))
  Seen.of(seen.map(standing => standing.id)).check_unchanged(
    ids,
    message: "The trip's parts have changed since you saw it. Look again, and then decide.",
  )
  check_not_counted(db, first)
}

fn check_part(db: State, user: User, seen: Standing) {
  claim succeeds == may_accept_part(db, user, seen)

  part = access.sheet(db, user, seen.id).sheet
  now = part.standing(seen.id)
  deed = if seen.version != now.version or now.status is :waiting {
    "changed"
  } else {
    now.status.name
  }

  Seen.of(seen).check_unchanged(
    now,
    message: "Part {part.figures().part.number} has been {deed} since you saw the trip. Look again, and then decide.",
  )
  _ = access.sheet_to(:accept, db, user, seen.id)
}
