// What the server does with a crew's parts.
import tasks
import server/scenarios { kill, start }
import /share/review { Standing }
import ./account { signed_in }
import ./main { play }
import ./people { invited }
import ./reviews
import ./sample_trips { back_doors, changing, front_doors, part }
import ./sheets
import ./sheet_page
import ./tram { Tram }

with scenarios

test "one Accept covers both parts, and the report and the download have their sums as one trip" {
  play(() => {
    tram = Tram()
    (anns, bos) = tram.hand_in_both()
    tram.accept([anns, bos])
    kill()
    start([])
    expect tram.status(anns) is :accepted and tram.status(bos) is :accepted
    expect tram.team.page(bos).accepted_instead is none
    expect tram.report() == (1, [6, 0, 3])
    expect tram.pat.get("/accepted-trips.csv").body.lines()[1..] == [
      "Blue,D,2027-01-04,08:00:00,1,A,6,0,0,0,6",
      "Blue,D,2027-01-04,08:00:00,2,B,1,9,2,0,0",
      "Blue,D,2027-01-04,08:00:00,3,C,5,2,0,0,3",
      "Blue,D,2027-01-04,08:00:00,4,D,0,2,0,1,0",
    ]
  })
}

test "Accept is refused if a part has been changed back again, or replaced by the same figures" {
  play(() => {
    tram = Tram()
    (anns, bos) = tram.hand_in_both()
    first_look = tram.seen([anns, bos])
    tram.correct(tram.bo, bos, part(2, 2, [(0, 0), (0, 3), (5, 0), (0, 1)]))
    tram.correct(tram.bo, bos, part(2, 2, back_doors))
    expect tram.pat.send(Server.reviews.accept_crew(first_look)) fails e
      and e.message.starts_with("Part 2 has been changed since you saw the trip.")
    expect tram.status(anns) is :waiting and tram.status(bos) is :waiting

    (second_look, is_withdrawn) = (tram.seen([anns, bos]), each(true, false))
    if is_withdrawn { tram.withdraw(tram.bo, bos) } else { tram.send_back(bos) }
    cys = tram.hand_in(tram.cy, part(2, 2, back_doors))
    status = if is_withdrawn { "withdrawn" } else { "returned" }
    expect tram.pat.send(Server.reviews.accept_crew(second_look)) fails e
      and e.message.starts_with("Part 2 has been {status} since you saw the trip.")
    tram.accept([anns, cys])
    expect tram.status(bos).name == status and tram.report() == (1, [6, 0, 3])
  })
}

test "a trip can't be accepted while a part is missing or doubled" {
  play(() => {
    tram = Tram()
    anns = tram.hand_in(tram.ann, part(1, 2, front_doors))
    bos = tram.hand_in(tram.bo, part(2, 3, back_doors))
    _ = tram.hand_in(tram.cy, part(2, 2, back_doors, departure: "08:01"))
    expect tram.accept(each([anns], [anns, bos])) fails e and e.message == "Part 2 is missing."
    expect tram.accept([bos]) fails e and e.message == "Part 1 is missing. Part 3 is missing."

    tram.correct(tram.bo, bos, part(2, 2, back_doors))
    cys = tram.hand_in(tram.cy, part(2, 2, back_doors))
    expect tram.accept([anns, bos]) fails e
      and e.message == "Part 2 is doubled, with 2 sheets waiting."
    tram.send_back(cys)
    tram.accept([anns, bos])
  })
}

test "Accept has to name each part once, in order, and nothing else" {
  play(() => {
    tram = Tram()
    (anns, bos) = tram.hand_in_both()
    single = tram.hand_in(tram.cy, part(1, 1, front_doors))
    lists: List<List<Text>> = [[], [anns], [anns, anns], [bos, anns], [anns, bos, single], [single]]
    for ids in lists {
      expect 400 <= tram.pat.post_call(Server.reviews.accept_crew(tram.seen(ids))).status() < 500
    }

    expect tram.report().0 == 0
  })
}

test "a single sheet, a crew and a crew of another size each block the others" {
  play(() => {
    tram = Tram()
    (anns, bos) = tram.hand_in_both()
    single = tram.hand_in(tram.cy, part(1, 1, [(5, 0), (0, 0), (0, 0), (0, 5)]))
    trio = List.filled_by(3, i => tram.hand_in(tram.cy, part(i + 1, 3, front_doors)))
    ways = [
      Server.reviews.accept(tram.team.seen(single)),
      Server.reviews.accept_crew(tram.seen([anns, bos])),
      Server.reviews.accept_crew(tram.seen(trio)),
    ]
    first = each(0..3)
    tram.pat.send(ways[first])
    for later in [(first + 1) % 3, (first + 2) % 3] {
      expect tram.pat.send(ways[later]) fails e and e.message.starts_with("Another sheet for this")
    }

    expect tram.report().0 == 1
  })
}

test "one person can hand in all eight parts, whose sums pass 2,000" {
  play(() => {
    tram = Tram()
    full: [(Int, Int)] = [(2_000, 0), (0, 0), (0, 0), (0, 0)]
    tram.accept(List.filled_by(8, i => tram.hand_in(tram.cy, part(8 - i, 8, full))).reversed())
    expect tram.report() == (1, [16_000, 16_000, 16_000])
    expect tram.pat.get("/accepted-trips.csv").body.lines()[4]
      == "Blue,D,2027-01-04,08:00:00,4,D,0,0,0,16000,0"
  })
}

test "when two planners accept as a counter withdraws, the parts are accepted together or not at all" {
  play(() => {
    (tram, (quinn, _)) = (Tram(), invited("quinn", :planner))
    (anns, bos) = tram.hand_in_both()
    (seen, bos_seen) = (tram.seen([anns, bos]), tram.team.seen(bos))
    replies = simulate(only: [], () => tasks.map_index(3, i => match i {
      0 => tram.pat.post_call(Server.reviews.accept_crew(seen))
      1 => quinn.post_call(Server.reviews.accept_crew(seen))
      else => tram.bo.post_call(Server.sheets.withdraw(bos_seen))
    }))

    expect replies.count(reply => reply.status() == 200) == 1
    expect (tram.status(anns), tram.status(bos))
      == if replies[2].status() == 200 { (:waiting, :withdrawn) } else { (:accepted, :accepted) }
  })
}

test "a crew is accepted once and whole, even if the server crashes or its disk fails" {
  play(() => {
    tram = Tram()
    (anns, bos) = tram.hand_in_both()
    same_call = tram.pat.with_header("idempotency-key", "k1")
    accepting = Server.reviews.accept_crew(tram.seen([anns, bos]))
    _ = simulate(() => same_call.post_call(accepting))
    expect tram.status(anns) == tram.status(bos)
    same_call.send(accepting)
    expect [anns, bos].all(id => tram.team.page(id).versions[0].decisions.size == 1)
    expect tram.report() == (1, [6, 0, 3])
  })
}

test "returning one part takes the trip out of the report, and the other waits again" {
  play(() => {
    tram = Tram()
    (anns, bos) = tram.hand_in_both()
    tram.accept([anns, bos])
    tram.send_back(bos)
    expect tram.report().0 == 0 and tram.pat.get("/accepted-trips.csv").body.lines().size == 1
    page = tram.ann.send(Server.sheet_page.get(anns))
    expect page.standing == Standing { id: anns, version: 1, status: :waiting, reopenings: 1 }
    expect page.setbacks.is_empty() and page.versions[0].decisions[1].verdict is :reopened

    tram.correct(tram.bo, bos, part(2, 2, [(0, 0), (0, 3), (2, 0), (0, 3)]))
    tram.accept([anns, bos])
    expect tram.report() == (1, [6, 4, 4])
    expect tram.team.page(bos).versions[0].figures == part(2, 2, back_doors)
  })
}

test "a reopening stops no correction, but does stop a return that was meant for the earlier trip" {
  play(() => {
    tram = Tram()
    (anns, bos) = tram.hand_in_both()
    tram.accept([anns, bos])
    first_look = tram.team.seen(anns)
    tram.send_back(bos)
    cys = tram.hand_in(tram.cy, part(2, 2, back_doors))
    tram.accept([anns, cys])
    expect tram.pat.send(Server.reviews.send_back(first_look, "Why?")) fails e
      and e.message.starts_with("This trip has been reopened")

    tram.send_back(cys)
    change = changing(part(1, 2, front_doors), part(1, 2, back_doors))
    _ = tram.ann.send(Server.sheets.correct(anns, 0, change))
  })
}

test "a crew takes a returned single sheet's place, and a late part changes nothing" {
  play(() => {
    (tram, alone) = (Tram(), part(1, 1, [(5, 0), (0, 0), (0, 0), (0, 5)]))
    (anns, bos) = tram.hand_in_both()
    cys = tram.hand_in(tram.cy, alone)
    tram.team.accept(cys)
    expect tram.accept([anns, bos]) fails e and e.message.starts_with("Another sheet for this")
    tram.send_back(cys)
    tram.accept([anns, bos])
    tram.correct(tram.cy, cys, alone)
    expect tram.team.accept(cys) fails e and e.message.starts_with("Another sheet for this")

    late = tram.hand_in(tram.cy, part(2, 2, front_doors))
    expect tram.status(late) is :waiting and tram.report() == (1, [6, 0, 3])
    expect tram.accept([late]) fails e and e.message == "Part 1 is missing."
    tram.send_back(late)
    expect tram.status(anns) is :accepted and tram.report() == (1, [6, 0, 3])
  })
}

test "a planner with a part can neither accept the trip nor return any of it, and the admin can" {
  play(() => {
    (tram, admin) = (Tram(), signed_in("admin"))
    anns = tram.hand_in(tram.ann, part(1, 2, front_doors))
    pats = tram.hand_in(tram.pat, part(2, 2, back_doors))
    refusal = "You counted part of this trip, so another planner has to review it."
    expect tram.accept([anns, pats]) fails e and e.message == refusal
    if each(true, false) {
      admin.send(Server.reviews.accept_crew(tram.seen([anns, pats])))
    }

    expect tram.send_back(anns) fails e and e.message == refusal
    expect tram.send_back(pats) fails e and e.kind is :forbidden
    expect tram.team.page(anns).allowed.is_empty()
    admin.send(Server.reviews.send_back(tram.team.seen(anns), "Why?"))
    expect tram.status(anns) is :returned and tram.status(pats) is :waiting
  })
}

test "a planner isn't barred by a part of theirs that's returned, withdrawn or late" {
  play(() => {
    (tram, admin) = (Tram(), signed_in("admin"))
    (anns, bos) = tram.hand_in_both()
    pats = tram.hand_in(tram.pat, part(2, 2, back_doors))
    if each(true, false) {
      tram.withdraw(tram.pat, pats)
    } else {
      admin.send(Server.reviews.send_back(tram.team.seen(pats), "Why?"))
    }

    tram.accept([anns, bos])
    _ = tram.hand_in(tram.pat, part(2, 2, back_doors))
    tram.send_back(bos)
    expect tram.status(anns) is :waiting and tram.status(bos) is :returned
  })
}

test "the next sheet to review isn't in a trip with a missing part, or with the planner's own" {
  play(() => {
    (tram, admin) = (Tram(), signed_in("admin"))
    anns = tram.hand_in(tram.ann, part(1, 2, front_doors))
    bos = tram.hand_in(tram.bo, part(2, 3, back_doors))
    for _ in 0..2 { _ = tram.hand_in(tram.cy, part(3, 3, back_doors)) }
    with_pat = tram.hand_in(tram.cy, part(1, 2, front_doors, departure: "09:00"))
    _ = tram.hand_in(tram.pat, part(2, 2, back_doors, departure: "09:00"))
    expect tram.team.page(anns).next_to_review is none
    expect admin.send(Server.sheet_page.get(anns)).next_to_review == with_pat

    single = tram.hand_in(tram.cy, part(1, 1, front_doors))
    expect tram.team.page(anns).next_to_review == single

    // A doubled part is for a planner to settle.
    tram.correct(tram.bo, bos, part(2, 2, back_doors))
    if each(true, false) { _ = tram.hand_in(tram.cy, part(2, 2, back_doors)) }
    expect tram.team.page(single).next_to_review == anns
  })
}
