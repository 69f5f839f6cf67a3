import tasks
import server/backend { fake_user }
import server/scenarios
import ./main { play }
import ./memory
import ./team { Team, balanced, faulty, figures }

with scenarios

fn totals(crew: Team) -> List<List<Int>> {
  crew.pat.send(Server.report.routes(Survey {}))
    .map(it => it.crowding.stretches.map(stretch => stretch.total))
}

test "only accepted trips count, with their repairs and their latest figures" {
  play(() => {
    crew = Team()
    _ = crew.hand_in(figures(balanced, departure: "05:00"))
    crew.send_back(crew.hand_in(figures(balanced, departure: "06:00")))
    crew.withdraw(crew.hand_in(figures(balanced, departure: "07:00")))
    expect totals(crew).is_empty()

    id = crew.hand_in(figures(faulty))
    crew.accept(id)
    expect totals(crew) == [[4, 2, 0, 8]]
    crew.send_back(id)
    expect totals(crew).is_empty()
    crew.correct(id, figures(balanced))
    expect totals(crew).is_empty()
    crew.accept(id)
    expect totals(crew) == [[10, 14, 9, 6]]
  })
}

test "a counter can't read the report" {
  play(() => {
    expect Team().ann.send(Server.report.routes(Survey {})) fails e and e.kind is :forbidden
  })
}

test "two routes with the same average are both the busiest" {
  play(() => {
    crew = Team()
    crew.accept(crew.hand_in(figures(balanced)))
    crew.accept(crew.hand_in(figures(balanced, departure: "09:00")))
    crew.accept(crew.hand_in_way_back(figures(balanced)))
    expect crew.pat.send(Server.report.routes(Survey {})).map(it => it.is_busiest) == [true, true]
  })
}

test "a large survey's trips are added up in a request's memory" {
  db = memory.large_survey()
  route_count = tasks.isolated(
    limits: memory.limits,
    () => accepted_trips(db, fake_user("ann"), Survey {}).size,
  )
  expect route_count == 2
}
