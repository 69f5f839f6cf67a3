// What the server does with a crew's parts.
import tasks
import server/scenarios { kill, start }
import /share/review { Standing }
import ./account { signed_in }
import ./main { play }
import ./people { invited }
import ./reviews
import ./sample_trips { back_doors, blue_line, changing, front_doors, part }
import ./sheets
import ./sheet_page
import ./team { Team }

with scenarios

test "one Accept covers both parts, and the report and the download have their sums as one trip" {
  play(() => {
    team = Team().on(blue_line())
    (anns, bos) = team.hand_in_both()
    team.accept_crew([anns, bos])
    kill()
    start([])
    expect team.status(anns) is :accepted and team.status(bos) is :accepted
    expect team.page(bos).accepted_instead is none
    expect team.report() == (1, [6, 0, 3])
    expect team.pat.get("/accepted-trips.csv").body.lines()[1..] == [
      "Blue,D,2027-01-04,08:00:00,1,A,6,0,0,0,6",
      "Blue,D,2027-01-04,08:00:00,2,B,1,9,2,0,0",
      "Blue,D,2027-01-04,08:00:00,3,C,5,2,0,0,3",
      "Blue,D,2027-01-04,08:00:00,4,D,0,2,0,1,0",
    ]
  })
}

test "Accept is refused if a part has been changed back again, or replaced by the same figures" {
  play(() => {
    team = Team().on(blue_line())
    (anns, bos) = team.hand_in_both()
    first_look = team.seen_crew([anns, bos])
    team.correct(bos, part(2, 2, [(0, 0), (0, 3), (5, 0), (0, 1)]), by: team.bo)
    team.correct(bos, part(2, 2, back_doors), by: team.bo)
    expect team.pat.send(Server.reviews.accept_crew(first_look)) fails e
      and e.message.starts_with("Part 2 has been changed since you saw the trip.")
    expect team.status(anns) is :waiting and team.status(bos) is :waiting

    (second_look, is_withdrawn) = (team.seen_crew([anns, bos]), each(true, false))
    if is_withdrawn { team.withdraw(bos, by: team.bo) } else { team.send_back(bos) }
    cys = team.hand_in(part(2, 2, back_doors), by: team.cy)
    status = if is_withdrawn { "withdrawn" } else { "returned" }
    expect team.pat.send(Server.reviews.accept_crew(second_look)) fails e
      and e.message.starts_with("Part 2 has been {status} since you saw the trip.")
    team.accept_crew([anns, cys])
    expect team.status(bos).name == status and team.report() == (1, [6, 0, 3])
  })
}

test "a trip can't be accepted while a part is missing or doubled" {
  play(() => {
    team = Team().on(blue_line())
    anns = team.hand_in(part(1, 2, front_doors))
    bos = team.hand_in(part(2, 3, back_doors), by: team.bo)
    _ = team.hand_in(part(2, 2, back_doors, departure: "08:01"), by: team.cy)
    expect team.accept_crew(each([anns], [anns, bos])) fails e and e.message == "Part 2 is missing."
    expect team.accept_crew([bos]) fails e and e.message == "Part 1 is missing. Part 3 is missing."

    team.correct(bos, part(2, 2, back_doors), by: team.bo)
    cys = team.hand_in(part(2, 2, back_doors), by: team.cy)
    expect team.accept_crew([anns, bos]) fails e
      and e.message == "Part 2 is doubled, with 2 sheets waiting."
    team.send_back(cys)
    team.accept_crew([anns, bos])
  })
}

test "Accept has to name each part once, in order, and nothing else" {
  play(() => {
    team = Team().on(blue_line())
    (anns, bos) = team.hand_in_both()
    single = team.hand_in(part(1, 1, front_doors), by: team.cy)
    lists: List<List<Text>> = [[], [anns], [anns, anns], [bos, anns], [anns, bos, single], [single]]
    for ids in lists {
      expect 400
        <= team.pat.post_call(Server.reviews.accept_crew(team.seen_crew(ids))).status()
        < 500
    }

    expect team.report().0 == 0
  })
}

test "a single sheet, a crew and a crew of another size each block the others" {
  play(() => {
    team = Team().on(blue_line())
    (anns, bos) = team.hand_in_both()
    single = team.hand_in(part(1, 1, [(5, 0), (0, 0), (0, 0), (0, 5)]), by: team.cy)
    trio = List.filled_by(3, i => team.hand_in(part(i + 1, 3, front_doors), by: team.cy))
    ways = [
      Server.reviews.accept(team.seen(single)),
      Server.reviews.accept_crew(team.seen_crew([anns, bos])),
      Server.reviews.accept_crew(team.seen_crew(trio)),
    ]
    first = each(0..3)
    team.pat.send(ways[first])
    for later in [(first + 1) % 3, (first + 2) % 3] {
      expect team.pat.send(ways[later]) fails e and e.message.starts_with("Another sheet for this")
    }

    expect team.report().0 == 1
  })
}

test "one person can hand in all eight parts, whose sums pass 2,000" {
  play(() => {
    team = Team().on(blue_line())
    full: [(Int, Int)] = [(2_000, 0), (0, 0), (0, 0), (0, 0)]
    team.accept_crew(
      List.filled_by(8, i => team.hand_in(part(8 - i, 8, full), by: team.cy)).reversed()
    )
    expect team.report() == (1, [16_000, 16_000, 16_000])
    expect team.pat.get("/accepted-trips.csv").body.lines()[4]
      == "Blue,D,2027-01-04,08:00:00,4,D,0,0,0,16000,0"
  })
}

test "when two planners accept as a counter withdraws, the parts are accepted together or not at all" {
  play(() => {
    (team, (quinn, _)) = (Team().on(blue_line()), invited("quinn", :planner))
    (anns, bos) = team.hand_in_both()
    (seen, bos_seen) = (team.seen_crew([anns, bos]), team.seen(bos))
    replies = simulate(only: [], () => tasks.map_index(3, i => match i {
      0 => team.pat.post_call(Server.reviews.accept_crew(seen))
      1 => quinn.post_call(Server.reviews.accept_crew(seen))
      else => team.bo.post_call(Server.sheets.withdraw(bos_seen))
    }))

    expect replies.count(reply => reply.status() == 200) == 1
    expect (team.status(anns), team.status(bos))
      == if replies[2].status() == 200 { (:waiting, :withdrawn) } else { (:accepted, :accepted) }
  })
}

test "a crew is accepted once and whole, even if the server crashes or its disk fails" {
  play(() => {
    team = Team().on(blue_line())
    (anns, bos) = team.hand_in_both()
    same_call = team.pat.with_header("idempotency-key", "k1")
    accepting = Server.reviews.accept_crew(team.seen_crew([anns, bos]))
    _ = simulate(() => same_call.post_call(accepting))
    expect team.status(anns) == team.status(bos)
    same_call.send(accepting)
    expect [anns, bos].all(id => team.page(id).versions[0].decisions.size == 1)
    expect team.report() == (1, [6, 0, 3])
  })
}

test "returning one part takes the trip out of the report, and the other waits again" {
  play(() => {
    team = Team().on(blue_line())
    (anns, bos) = team.hand_in_both()
    team.accept_crew([anns, bos])
    team.send_back(bos)
    expect team.report().0 == 0 and team.pat.get("/accepted-trips.csv").body.lines().size == 1
    page = team.ann.send(Server.sheet_page.get(anns))
    expect page.standing == Standing { id: anns, version: 1, status: :waiting, reopenings: 1 }
    expect page.setbacks.is_empty() and page.versions[0].decisions[1].verdict is :reopened

    team.correct(bos, part(2, 2, [(0, 0), (0, 3), (2, 0), (0, 3)]), by: team.bo)
    team.accept_crew([anns, bos])
    expect team.report() == (1, [6, 4, 4])
    expect team.page(bos).versions[0].figures == part(2, 2, back_doors)
  })
}

test "a reopening stops no correction, but does stop a return that was meant for the earlier trip" {
  play(() => {
    team = Team().on(blue_line())
    (anns, bos) = team.hand_in_both()
    team.accept_crew([anns, bos])
    first_look = team.seen(anns)
    team.send_back(bos)
    cys = team.hand_in(part(2, 2, back_doors), by: team.cy)
    team.accept_crew([anns, cys])
    expect team.pat.send(Server.reviews.send_back(first_look, "Why?")) fails e
      and e.message.starts_with("This trip has been reopened")

    team.send_back(cys)
    change = changing(part(1, 2, front_doors), part(1, 2, back_doors))
    _ = team.ann.send(Server.sheets.correct(anns, 0, change))
  })
}

test "a crew takes a returned single sheet's place, and a late part changes nothing" {
  play(() => {
    (team, alone) = (Team().on(blue_line()), part(1, 1, [(5, 0), (0, 0), (0, 0), (0, 5)]))
    (anns, bos) = team.hand_in_both()
    cys = team.hand_in(alone, by: team.cy)
    team.accept(cys)
    expect team.accept_crew([anns, bos]) fails e and e.message.starts_with("Another sheet for this")
    team.send_back(cys)
    team.accept_crew([anns, bos])
    team.correct(cys, alone, by: team.cy)
    expect team.accept(cys) fails e and e.message.starts_with("Another sheet for this")

    late = team.hand_in(part(2, 2, front_doors), by: team.cy)
    expect team.status(late) is :waiting and team.report() == (1, [6, 0, 3])
    expect team.accept_crew([late]) fails e and e.message == "Part 1 is missing."
    team.send_back(late)
    expect team.status(anns) is :accepted and team.report() == (1, [6, 0, 3])
  })
}

test "a planner with a part can neither accept the trip nor return any of it, and the admin can" {
  play(() => {
    (team, admin) = (Team().on(blue_line()), signed_in("admin"))
    anns = team.hand_in(part(1, 2, front_doors))
    pats = team.hand_in(part(2, 2, back_doors), by: team.pat)
    refusal = "You counted part of this trip, so another planner has to review it."
    expect team.accept_crew([anns, pats]) fails e and e.message == refusal
    if each(true, false) {
      admin.send(Server.reviews.accept_crew(team.seen_crew([anns, pats])))
    }

    expect team.send_back(anns) fails e and e.message == refusal
    expect team.send_back(pats) fails e and e.kind is :forbidden
    expect team.page(anns).allowed.is_empty()
    admin.send(Server.reviews.send_back(team.seen(anns), "Why?"))
    expect team.status(anns) is :returned and team.status(pats) is :waiting
  })
}

test "a planner isn't barred by a part of theirs that's returned, withdrawn or late" {
  play(() => {
    (team, admin) = (Team().on(blue_line()), signed_in("admin"))
    (anns, bos) = team.hand_in_both()
    pats = team.hand_in(part(2, 2, back_doors), by: team.pat)
    if each(true, false) {
      team.withdraw(pats, by: team.pat)
    } else {
      admin.send(Server.reviews.send_back(team.seen(pats), "Why?"))
    }

    team.accept_crew([anns, bos])
    _ = team.hand_in(part(2, 2, back_doors), by: team.pat)
    team.send_back(bos)
    expect team.status(anns) is :waiting and team.status(bos) is :returned
  })
}

test "the next sheet to review isn't in a trip with a missing part, or with the planner's own" {
  play(() => {
    (team, admin) = (Team().on(blue_line()), signed_in("admin"))
    anns = team.hand_in(part(1, 2, front_doors))
    bos = team.hand_in(part(2, 3, back_doors), by: team.bo)
    for _ in 0..2 { _ = team.hand_in(part(3, 3, back_doors), by: team.cy) }
    with_pat = team.hand_in(part(1, 2, front_doors, departure: "09:00"), by: team.cy)
    _ = team.hand_in(part(2, 2, back_doors, departure: "09:00"), by: team.pat)
    expect team.page(anns).next_to_review is none
    expect admin.send(Server.sheet_page.get(anns)).next_to_review == with_pat

    single = team.hand_in(part(1, 1, front_doors), by: team.cy)
    expect team.page(anns).next_to_review == single

    // A doubled part is for a planner to settle.
    team.correct(bos, part(2, 2, back_doors), by: team.bo)
    if each(true, false) { _ = team.hand_in(part(2, 2, back_doors), by: team.cy) }
    expect team.page(single).next_to_review == anns
  })
}
