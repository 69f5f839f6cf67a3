import tasks
import server/backend { fake_user }
import server/scenarios
import ./main { play }
import ./memory
import ./sample_trips { balanced, faulty, figures }
import ./team { Team }

with scenarios

fn totals(team: Team) -> List<List<Int>> {
  team.pat.send(Server.report.routes(Survey {}))
    .map(it => it.crowding.stretches.map(stretch => stretch.total))
}

test "only accepted trips count, with their repairs and their latest figures" {
  play(() => {
    team = Team()
    _ = team.hand_in(figures(balanced, departure: "05:00"))
    team.send_back(team.hand_in(figures(balanced, departure: "06:00")))
    team.withdraw(team.hand_in(figures(balanced, departure: "07:00")))
    expect totals(team).is_empty()

    id = team.hand_in(figures(faulty))
    team.accept(id)
    expect totals(team) == [[4, 2, 0, 8]]
    team.send_back(id)
    expect totals(team).is_empty()
    team.correct(id, figures(balanced))
    expect totals(team).is_empty()
    team.accept(id)
    expect totals(team) == [[10, 14, 9, 6]]
  })
}

test "a counter can't read the report" {
  play(() => {
    expect Team().ann.send(Server.report.routes(Survey {})) fails e and e.kind is :forbidden
  })
}

test "two routes with the same average are both the busiest" {
  play(() => {
    team = Team()
    team.accept(team.hand_in(figures(balanced)))
    team.accept(team.hand_in(figures(balanced, departure: "09:00")))
    team.accept(team.way_back().hand_in(figures(balanced)))
    expect team.pat.send(Server.report.routes(Survey {})).map(it => it.is_busiest) == [true, true]
  })
}

test "a large survey's trips are added up in a request's memory" {
  db = memory.large_survey()
  route_count = tasks.isolated(
    limits: memory.limits,
    () => accepted_trips(db, fake_user("ann"), Survey {}).size,
  )
  expect route_count == 2
}
