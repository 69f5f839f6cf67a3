// What the server does when it's asked to accept several trips at once.
import calls { Edit }
import tasks
import server/scenarios { kill, start }
import /share/review { Standing }
import /share/trip { Figures }
import ./account { signed_in }
import ./lines { LineDetails }
import ./main { play }
import ./people { invited }
import ./reviews
import ./sample_trips { back_doors, front_doors, matching_doors, part, single }
import ./sheets
import ./tram { Tram }

with scenarios

test "a counter's request is refused, and a planner's passes over a trip that isn't routine" {
  play(() => {
    tram = Tram()
    ids = tram.hand_in_four()
    for asked in [tram.seen_trips([[ids[3]]]), []] {
      expect tram.ann.send(Server.reviews.accept_routine(asked)) fails e and e.kind is :forbidden
    }

    noted = tram.hand_in(tram.ann, single("08:40", note: "Couldn't see the back door"))
    full = tram.hand_in(tram.ann, single("08:50", pairs: [(2, 0), (0, 3), (41, 0), (0, 40)]))
    large = [
      tram.hand_in(tram.ann, part(1, 2, front_doors, departure: "09:00")),
      tram.hand_in(tram.bo, part(2, 2, back_doors, departure: "09:00")),
    ]
    expect tram.accept_routine([[ids[2]], [noted], [ids[0]], [full], large]) == 1
    expect (ids + [noted, full] + large).filter(id => tram.status(id) != :waiting) == [ids[0]]
  })
}

test "a request has to name a whole trip and nothing else, and naming it twice accepts it once" {
  play(() => {
    tram = Tram()
    (crew, alone) = (tram.hand_in_routine_crew(), tram.hand_in(tram.cy, single("08:00")))
    (front, back) = (crew[0], crew[1])
    expect tram.accept_routine([[], [front], [back], [back, front], [alone, front], crew + [alone]])
      == 0
    unknown = Standing { id: "nowhere", version: 1, status: :waiting }
    expect tram.pat.send(Server.reviews.accept_routine([[unknown]])) == 0
    expect tram.accept_routine([crew, [alone], crew, [alone]]) == 2
    expect [front, back, alone].all(id => tram.team.page(id).versions[0].decisions.size == 1)
  })
}

test "trips that are accepted together end up as they would singly, and are returned alike" {
  play(() => {
    tram = Tram()
    bos = tram.hand_in_four()[3]
    crew: List<Text> = [
      tram.hand_in(tram.ann, part(1, 2, front_doors, departure: "09:00")),
      tram.hand_in(tram.bo, part(2, 2, [(0, 0), (0, 3), (2, 0), (0, 2)], departure: "09:00")),
    ]
    if each(true, false) {
      expect tram.accept_routine([crew, [bos]]) == 2
    } else {
      tram.team.accept(bos)
      tram.accept(crew)
    }

    kill()
    start([])
    expect tram.report() == (2, [16, 4, 9])
    expect tram.pat.get("/accepted-trips.csv").body.lines()[1..] == [
      "Blue,D,2027-01-04,08:30:00,1,A,10,0,0,0,10",
      "Blue,D,2027-01-04,08:30:00,2,B,0,11,1,0,0",
      "Blue,D,2027-01-04,08:30:00,3,C,5,0,0,0,5",
      "Blue,D,2027-01-04,08:30:00,4,D,0,5,0,0,0",
      "Blue,D,2027-01-04,09:00:00,1,A,6,0,0,0,6",
      "Blue,D,2027-01-04,09:00:00,2,B,1,3,0,0,4",
      "Blue,D,2027-01-04,09:00:00,3,C,2,2,0,0,4",
      "Blue,D,2027-01-04,09:00:00,4,D,0,3,0,1,0",
    ]
    for id in crew + [bos] {
      expect tram.team.page(id).versions[0].decisions.map(it => it.by_name) == ["pat"]
    }

    [accepted] = tram.team.page(crew[0]).acceptances else panic("it wasn't accepted once")
    expect accepted.parts.map(it => it.id) == crew and accepted.repair.missed_offs == 1

    tram.send_back(bos)
    tram.send_back(crew[1])
    expect tram.report().0 == 0 and tram.status(crew[0]) is :waiting
    expect tram.status(bos) is :returned and tram.status(crew[1]) is :returned
  })
}

test "a trip that has changed since it was listed is left, even if it's still routine" {
  play(() => {
    (tram, admin) = (Tram(), signed_in("admin"))
    (ids, crew) = (tram.hand_in_four(), tram.hand_in_routine_crew())
    back = part(2, 2, matching_doors, departure: "09:00")
    seen = tram.seen_trips([[ids[0]], crew, [ids[3]]])
    tram.correct(tram.ann, ids[0], single("08:01"))
    tram.correct(tram.ann, ids[0], single("08:00"))
    match each(0..4) {
      0 => tram.correct(tram.bo, crew[1], Figures { ..back, note: " " })
      1 => { _ = tram.hand_in(tram.cy, back) }
      2 => {
        tram.withdraw(tram.bo, crew[1])
        _ = tram.hand_in(tram.cy, back)
      }
      else => {
        admin.send(Server.reviews.accept_crew(tram.seen(crew)))
        tram.send_back(crew[1])
        tram.correct(tram.bo, crew[1], back)
      }
    }

    expect tram.pat.send(Server.reviews.accept_routine(seen)) == 1
    expect (ids + crew).filter(id => tram.status(id) is :accepted) == [ids[3]]
  })
}

test "a trip is judged by the tram's capacity when it's confirmed" {
  play(() => {
    tram = Tram()
    (ids, line_id) = (tram.hand_in_four(), tram.team.route.line_id)
    was = tram.pat.send(Server.lines.details(line_id)) else never
    _ = tram.pat.send(Server.lines.update(line_id, Edit.of(was, LineDetails {
      ..was,
      capacity: 10,
    })))

    expect tram.accept_routine([[ids[0]], [ids[1]]]) == 1 and tram.status(ids[1]) is :waiting
  })
}

test "a planner doesn't accept what they counted, and no trip is counted twice" {
  play(() => {
    tram = Tram()
    own = tram.hand_in(tram.pat, single("07:00"))
    shared = [
      tram.hand_in(tram.ann, part(1, 2, front_doors)),
      tram.hand_in(tram.pat, part(2, 2, matching_doors)),
    ]
    expect tram.accept_routine([[own], shared]) == 0

    crew = tram.hand_in_routine_crew()
    rivals: List<List<Text>> = [
      crew,
      [tram.hand_in(tram.ann, single("09:00"))],
      [tram.hand_in(tram.cy, single("09:00"))],
    ]
    asked = if each(true, false) { rivals } else { rivals.reversed() }
    expect tram.accept_routine(asked) == 0

    // The one that's left is routine, but its trip is in the report.
    tram.team.accept(rivals[1][0])
    tram.send_back(rivals[2][0])
    expect tram.accept_routine(asked) == 0 and tram.report().0 == 1
    tram.send_back(rivals[1][0])
    expect tram.accept_routine(asked) == 1 and tram.status(crew[0]) is :accepted
  })
}

test "when two planners accept a page as a counter withdraws, each trip is accepted once" {
  play(() => {
    (tram, (quinn, _)) = (Tram(), invited("quinn", :planner))
    (ids, crew) = (tram.hand_in_four(), tram.hand_in_routine_crew())
    accepting = Server.reviews.accept_routine(tram.seen_trips([[ids[0]], crew, [ids[3]]]))
    withdrawing = Server.sheets.withdraw(tram.team.seen(crew[1]))
    replies = simulate(only: [], () => tasks.map_index(3, i => match i {
      0 => tram.pat.post_call(accepting)
      1 => quinn.post_call(accepting)
      else => tram.bo.post_call(withdrawing)
    }))

    was_withdrawn = replies[2].status() == 200
    trip_count = if was_withdrawn { 2 } else { 3 }
    expect replies[..2].map(reply => reply.body.to_int() else -1).sorted() == [0, trip_count]
    expect tram.report().0 == trip_count
    expect crew.map(id => tram.status(id))
      == if was_withdrawn { [:waiting, :withdrawn] } else { [:accepted, :accepted] }
  })
}

test "a page is accepted once and whole, even if the server crashes or its disk fails" {
  play(() => {
    tram = Tram()
    (ids, crew) = (tram.hand_in_four(), tram.hand_in_routine_crew())
    same_call = tram.pat.with_header("idempotency-key", "k1")
    accepting = Server.reviews.accept_routine(tram.seen_trips([[ids[0]], crew, [ids[3]]]))
    _ = simulate(() => same_call.post_call(accepting))
    expect tram.report().0 is 0 | 3
    expect same_call.send(accepting) == 3 and tram.report() == (3, [26, 10, 12])
  })
}
