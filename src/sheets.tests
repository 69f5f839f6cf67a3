import server/scenarios { anonymous, kill, start }
import ./main { play }
import ./reviews
import ./sample_trips { balanced, changing, faulty, figures }
import ./sheet_page
import ./team { Team }

with scenarios

test "a sheet is saved as it was counted, even if its loads are impossible" {
  play(() => {
    team = Team()
    id = team.hand_in(figures(faulty))
    kill()
    start([])
    expect team.page(id).versions.map(version => version.figures) == [figures(faulty)]
    expect team.page(id).counter == "ann"
  })
}

test "a sheet can't be read by another counter or a visitor" {
  play(() => {
    team = Team()
    reading = Server.sheet_page.get(team.hand_in(figures(balanced)))
    _ = team.ann.send(reading)
    expect team.bo.send(reading) fails e and e.message == "There's no such sheet."
    expect anonymous().send(reading) fails e and e.kind is :signed_out
  })
}

test "nobody but its counter can correct or withdraw a sheet, and no counter can review one" {
  play(() => {
    team = Team()
    id = team.hand_in(figures(faulty))
    change = changing(figures(faulty), figures(balanced))
    expect team.bo.send(Server.sheets.correct(id, 0, change)) fails e and e.kind is :not_found
    expect team.bo.send(Server.sheets.withdraw(team.seen(id))) fails e and e.kind is :not_found
    expect team.bo.send(Server.reviews.accept(team.seen(id))) fails e and e.kind is :not_found
    expect team.ann.send(Server.reviews.accept(team.seen(id))) fails e
      and e.message == "Only a planner can review a sheet."
    expect team.pat.send(Server.sheets.correct(id, 0, change)) fails e
      and e.message == "Only the person who counted a sheet can change it."
  })
}

test "a sheet needs each stop, a day that has come, and a whole minute" {
  play(() => {
    team = Team()
    for (sheet, refusal) in [
      (figures(balanced[1..]), "This line has 5 stops, and the sheet needs figures for each."),
      (figures(balanced, date: "2027-03-02"), "That day hasn't come yet."),
      (figures(balanced, departure: "08:15:01"), "Give the time in whole minutes."),
    ] {
      expect team.hand_in(sheet) fails e and e.message == refusal
    }
  })
}

test "a sheet can be for last year, or for a day that has only begun in the far east" {
  play(() => {
    team = Team()
    _ = team.hand_in(figures(balanced, date: "2026-01-31"))
    scenarios.wait(1h)
    _ = team.hand_in(figures(balanced, date: "2027-03-02"))
  })
}
