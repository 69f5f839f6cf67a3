// What the server does when it's asked to accept several trips at once.
import calls { Edit }
import tasks
import extra/data_table { Query }
import server/scenarios { kill, start }
import /share/review { Standing }
import /share/trip { Figures }
import ./account { signed_in }
import ./lines { LineDetails }
import ./main { play }
import ./people { invited }
import ./reviews
import ./sample_trips { back_doors, blue_line, front_doors, matching_doors, part, single }
import ./sheet_list
import ./sheets
import ./team { Team }

with scenarios

test "a counter's request is refused, and a planner's passes over a trip that isn't routine" {
  play(() => {
    team = Team().on(blue_line())
    ids = team.hand_in_four()
    for asked in [team.seen_trips([[ids[3]]]), []] {
      expect team.ann.send(Server.reviews.accept_routine(asked)) fails e and e.kind is :forbidden
    }

    noted = team.hand_in(single("08:40", note: "Couldn't see the back door"))
    full = team.hand_in(single("08:50", pairs: [(2, 0), (0, 3), (41, 0), (0, 40)]))
    large = [
      team.hand_in(part(1, 2, front_doors, departure: "09:00")),
      team.hand_in(part(2, 2, back_doors, departure: "09:00"), by: team.bo),
    ]
    expect team.accept_routine([[ids[2]], [noted], [ids[0]], [full], large]) == 1
    expect (ids + [noted, full] + large).filter(id => team.status(id) != :waiting) == [ids[0]]
  })
}

test "a request has to name a whole trip and nothing else, and naming it twice accepts it once" {
  play(() => {
    team = Team().on(blue_line())
    (crew, alone) = (team.hand_in_routine_crew(), team.hand_in(single("08:00"), by: team.cy))
    (front, back) = (crew[0], crew[1])
    expect team.accept_routine([[], [front], [back], [back, front], [alone, front], crew + [alone]])
      == 0
    unknown = Standing { id: "nowhere", version: 1, status: :waiting }
    expect team.pat.send(Server.reviews.accept_routine([[unknown]])) == 0
    expect team.accept_routine([crew, [alone], crew, [alone]]) == 2
    expect [front, back, alone].all(id => team.page(id).versions[0].decisions.size == 1)
  })
}

test "trips that are accepted together end up as they would singly, and are returned alike" {
  play(() => {
    team = Team().on(blue_line())
    bos = team.hand_in_four()[3]
    crew: List<Text> = [
      team.hand_in(part(1, 2, front_doors, departure: "09:00")),
      team.hand_in(part(2, 2, [(0, 0), (0, 3), (2, 0), (0, 2)], departure: "09:00"), by: team.bo),
    ]
    if each(true, false) {
      expect team.accept_routine([crew, [bos]]) == 2
    } else {
      team.accept(bos)
      team.accept_crew(crew)
    }

    kill()
    start([])
    expect team.report() == (2, [16, 4, 9])
    expect team.pat.get("/accepted-trips.csv").body.lines()[1..] == [
      "Blue,D,2027-01-04,08:30:00,1,A,10,0,0,0,10",
      "Blue,D,2027-01-04,08:30:00,2,B,0,11,1,0,0",
      "Blue,D,2027-01-04,08:30:00,3,C,5,0,0,0,5",
      "Blue,D,2027-01-04,08:30:00,4,D,0,5,0,0,0",
      "Blue,D,2027-01-04,09:00:00,1,A,6,0,0,0,6",
      "Blue,D,2027-01-04,09:00:00,2,B,1,3,0,0,4",
      "Blue,D,2027-01-04,09:00:00,3,C,2,2,0,0,4",
      "Blue,D,2027-01-04,09:00:00,4,D,0,3,0,1,0",
    ]
    for id in crew + [bos] {
      expect team.page(id).versions[0].decisions.map(it => it.by_name) == ["pat"]
    }

    [accepted] = team.page(crew[0]).acceptances else panic("it wasn't accepted once")
    expect accepted.parts.map(it => it.id) == crew and accepted.repair.missed_offs == 1

    team.send_back(bos)
    team.send_back(crew[1])
    expect team.report().0 == 0 and team.status(crew[0]) is :waiting
    expect team.status(bos) is :returned and team.status(crew[1]) is :returned
  })
}

fn is_marked_routine(team: Team, id: Str) -> Bool {
  rows = team.pat.send(Server.sheet_list.list(:waiting, Query {})).page.rows
  rows.any(row => row.id == id and row.is_routine)
}

test "a trip that has changed since it was listed is left, even if it's still routine" {
  play(() => {
    team = Team().on(blue_line())
    (ids, crew) = (team.hand_in_four(), team.hand_in_routine_crew())
    back = part(2, 2, matching_doors, departure: "09:00")
    seen = team.seen_trips([[ids[0]], crew, [ids[3]]])
    team.correct(ids[0], single("08:01"))
    team.correct(ids[0], single("08:00"))
    if each(true, false) {
      team.correct(crew[1], Figures { ..back, note: " " }, by: team.bo)
    } else {
      team.withdraw(crew[1], by: team.bo)
      _ = team.hand_in(back, by: team.cy)
    }

    expect is_marked_routine(team, ids[0]) and is_marked_routine(team, crew[0])
    expect team.pat.send(Server.reviews.accept_routine(seen)) == 1
    expect (ids + crew).filter(id => team.status(id) is :accepted) == [ids[3]]
  })
}

test "a crew that has stopped being routine since it was listed is left" {
  play(() => {
    (team, admin) = (Team().on(blue_line()), signed_in("admin"))
    (ids, crew) = (team.hand_in_four(), team.hand_in_routine_crew())
    back = part(2, 2, matching_doors, departure: "09:00")
    seen = team.seen_trips([crew, [ids[3]]])
    if each(true, false) {
      _ = team.hand_in(back, by: team.cy)
    } else {
      admin.send(Server.reviews.accept_crew(team.seen_crew(crew)))
      team.send_back(crew[1])
      team.correct(crew[1], back, by: team.bo)
    }

    expect not is_marked_routine(team, crew[0])
    expect team.pat.send(Server.reviews.accept_routine(seen)) == 1
    expect (ids + crew).filter(id => team.status(id) is :accepted) == [ids[3]]
  })
}

test "a trip is judged by the tram's capacity when it's confirmed" {
  play(() => {
    team = Team().on(blue_line())
    (ids, line_id) = (team.hand_in_four(), team.route.line_id)
    was = team.pat.send(Server.lines.details(line_id)) else never
    _ = team.pat.send(Server.lines.update(line_id, Edit.of(was, LineDetails {
      ..was,
      capacity: 10,
    })))

    expect team.accept_routine([[ids[0]], [ids[1]]]) == 1 and team.status(ids[1]) is :waiting
  })
}

test "a planner doesn't accept what they counted, and no trip is counted twice" {
  play(() => {
    team = Team().on(blue_line())
    own = team.hand_in(single("07:00"), by: team.pat)
    shared = [
      team.hand_in(part(1, 2, front_doors)),
      team.hand_in(part(2, 2, matching_doors), by: team.pat),
    ]
    expect team.accept_routine([[own], shared]) == 0

    crew = team.hand_in_routine_crew()
    rivals: List<List<Text>> = [
      crew,
      [team.hand_in(single("09:00"))],
      [team.hand_in(single("09:00"), by: team.cy)],
    ]
    asked = if each(true, false) { rivals } else { rivals.reversed() }
    expect team.accept_routine(asked) == 0

    // The one that's left is routine, but its trip is in the report.
    team.accept(rivals[1][0])
    team.send_back(rivals[2][0])
    expect team.accept_routine(asked) == 0 and team.report().0 == 1
    team.send_back(rivals[1][0])
    expect team.accept_routine(asked) == 1 and team.status(crew[0]) is :accepted
  })
}

test "when two planners accept a page as a counter withdraws, each trip is accepted once" {
  play(() => {
    (team, (quinn, _)) = (Team().on(blue_line()), invited("quinn", :planner))
    (ids, crew) = (team.hand_in_four(), team.hand_in_routine_crew())
    accepting = Server.reviews.accept_routine(team.seen_trips([[ids[0]], crew, [ids[3]]]))
    withdrawing = Server.sheets.withdraw(team.seen(crew[1]))
    replies = simulate(only: [], () => tasks.map_index(3, i => match i {
      0 => team.pat.post_call(accepting)
      1 => quinn.post_call(accepting)
      else => team.bo.post_call(withdrawing)
    }))

    was_withdrawn = replies[2].status() == 200
    trip_count = if was_withdrawn { 2 } else { 3 }
    expect replies[..2].map(reply => reply.body.to_int() else -1).sorted() == [0, trip_count]
    expect team.report().0 == trip_count
    expect crew.map(id => team.status(id))
      == if was_withdrawn { [:waiting, :withdrawn] } else { [:accepted, :accepted] }
  })
}

test "a page is accepted once and whole, even if the server crashes or its disk fails" {
  play(() => {
    team = Team().on(blue_line())
    (ids, crew) = (team.hand_in_four(), team.hand_in_routine_crew())
    same_call = team.pat.with_header("idempotency-key", "k1")
    accepting = Server.reviews.accept_routine(team.seen_trips([[ids[0]], crew, [ids[3]]]))
    _ = simulate(() => same_call.post_call(accepting))
    expect team.report().0 is 0 | 3
    expect same_call.send(accepting) == 3 and team.report() == (3, [26, 10, 12])
  })
}
