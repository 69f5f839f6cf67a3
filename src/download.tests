import calls { Edit }
import tasks
import server/backend { fake_user }
import server/scenarios { anonymous }
import /share/survey { Survey }
import ./lines { LineDetails }
import ./main { play }
import ./memory
import ./report
import ./sample_trips { balanced, faulty, figures, green_line }
import ./team { Team }

with scenarios

test "the download has each accepted trip, with its repair beside the counted figures" {
  play(() => {
    team = Team()
    team.accept(team.hand_in(figures(faulty)))
    _ = team.hand_in(figures(balanced, departure: "08:30"))
    expect team.pat.get("/accepted-trips.csv").body.lines()[1..] == [
      "Green,Airport,2027-03-01,08:15:00,1,Harbor,4,0,0,0,4",
      "Green,Airport,2027-03-01,08:15:00,2,Market,1,6,3,0,2",
      "Green,Airport,2027-03-01,08:15:00,3,Museum,0,2,0,0,0",
      "Green,Airport,2027-03-01,08:15:00,4,College,9,1,0,0,8",
      "Green,Airport,2027-03-01,08:15:00,5,Airport,0,3,0,5,0",
    ]
  })
}

test "a trip on the way back has its stops in the order that it reached them" {
  play(() => {
    team = Team()
    team.accept(team.way_back().hand_in(figures(faulty)))
    expect team.pat.get("/accepted-trips.csv").body.lines()[2]
      == "Green,Harbor,2027-03-01,08:15:00,2,College,1,6,3,0,2"
  })
}

test "a retired line's trips stay in the download and the report, apart from its replacement's" {
  play(() => {
    team = Team()
    team.accept(team.hand_in(figures(faulty)))
    retiring = Edit.of(green_line(), LineDetails { ..green_line(), is_retired: true })
    _ = team.pat.send(Server.lines.update(team.route.line_id, retiring))
    next = team.on(green_line())
    next.accept(next.hand_in(figures(balanced)))
    rows = team.pat.get("/accepted-trips.csv").body.lines()
    expect rows[1] == "Green (retired),Airport,2027-03-01,08:15:00,1,Harbor,4,0,0,0,4"
    expect rows[6] == "Green,Airport,2027-03-01,08:15:00,1,Harbor,10,0,0,0,10"
    expect team.pat.send(Server.report.routes(Survey {})).map(it => it.line.title())
      == ["Green", "Green (retired)"]
  })
}

test "it's saved as a file, with its headings and the mark that Excel needs" {
  play(() => {
    reply = Team().pat.get("/accepted-trips.csv")
    expect reply.header("content-type") == "text/csv; charset=utf-8"
    expect reply.header("content-disposition").contains("accepted-trips.csv")
    expect reply.body
      == "\u{feff}Line,To,Date,Departure,Stop number,Stop,Counted on,Counted off,Added on,Added off,Repaired load\r\n"
  })
}

test "only a planner can download it" {
  play(() => {
    expect Team().ann.get("/accepted-trips.csv").status() == 403
    expect anonymous().get("/accepted-trips.csv").status() == 401
  })
}

test "a large survey's trips are picked in a request's memory" {
  db = memory.large_survey()
  found = tasks.isolated(limits: memory.limits, () => accepted_trips(db, fake_user("ann")))
  expect found.trips.size == memory.sheet_count
}
