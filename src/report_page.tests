// What the report's screen shows, compared with answers that were worked out by hand.
import test_tabs { BrowserTab, css, wait }
import server/scenarios
import ./browsing { table_rows }
import ./main { play }
import ./sample_trips { balanced, blue_line, faulty, figures, part, single }
import ./team { Team }

with scenarios, test_tabs

// Toward the airport, the loads are 10 14 9 6 and 4 2 0 8 on Monday morning, and 1 1 42 0 on
// Saturday evening. One trip comes back, with 20 20 3 3. That's fewer in all, but more on average.
fn surveyed_team() -> Team {
  team = Team()
  team.accept(team.hand_in(figures(balanced, departure: "07:30")))
  team.accept(team.hand_in(figures(faulty)))
  team.accept(
    team.hand_in(
      figures([(1, 0), (0, 0), (41, 0), (0, 42), (0, 0)], date: "2027-02-27", departure: "17:00")
    )
  )
  back = figures([(20, 0), (0, 0), (0, 17), (0, 0), (0, 3)], departure: "08:00")
  team.accept(team.way_back().hand_in(back))
  team
}

test "routes are ranked by their busiest stretch's average, and a tie is shown as one" {
  play(() => {
    tab = surveyed_team().pat.open_tab("/report")
    expect tab.texts(css(".routes .route")) == ["Green to Harbor", "Green to Airport"]
    expect tab.texts(css(".routes small"))
      == ["Airport → College, tied with 1 other", "Museum → College"]
    expect tab.texts(css(".routes strong")) == ["20.0", "17.0"]
    expect tab.is_visible("Busiest of all routes: Green to Harbor")
    expect tab.count(css("rect.busiest")) == 2 and tab.count(css("line.capacity")) == 0
  })
}

test "a route shows its loads on each stretch and through the day" {
  play(() => {
    tab = surveyed_team().pat.open_tab("/report")
    tab.click("Green to Airport")
    expect not tab.has_text(css("main"), "Busiest of all routes")
    expect tab.texts(css(".stats dd")) == ["17.0", "43% of a full tram", "42", "Room for 40", "3"]
    expect table_rows(tab, 4) == [
      "Harbor → Market|5.0|0.0|10",
      "Market → Museum|5.7|1.0|14",
      "Museum → College|17.0|1.0|42",
      "College → Airport|4.7|1.0|8",
    ]
    expect tab.texts(css(".periods strong")) == ["8.0", "42.0"]
    expect tab.has_text(css(".periods li:first-child"), "Morning peak: Market → Museum")
    expect tab.has_text(css(".periods li:first-child"), "07:00–09:59, 2 trips")

    // The scale runs from 50 down to 0, in the 180 pixels below y = 50.
    expect tab.texts(css("text.figure")) == ["5.0", "5.7", "17.0", "4.7"]
    expect tab.attribute(css("rect.busiest[x^='40.']"), "y")?.to_float()?.round() == 169.0
    expect tab.attribute(css("rect.fullest[x^='40.']"), "y")?.to_float()?.round() == 79.0
    expect tab.attribute(css("line.capacity"), "y1")?.to_float() == 86.0
  })
}

test "the filters narrow the trips, and last through a reload" {
  play(() => {
    tab = surveyed_team().pat.open_tab("/report")
    tab.type("Days", "weekdays")
    wait(1s)
    tab.reload()
    expect tab.texts(css(".routes strong")) == ["20.0", "8.0"]

    tab.visit("/report")
    if each(true, false) {
      tab.type("To", "2027-02-27")
    } else {
      tab.type("Time of day", "evening")
    }

    wait(1s)
    expect tab.texts(css(".routes strong")) == ["42.0"]
    tab.type("From", "2027-02-28")
    wait(1s)
    expect tab.is_visible("No accepted trips match these filters.")
  })
}

test "the report is empty at first, and a counter has no link to it" {
  play(() => {
    team = Team()
    expect not team.ann.open_tab("/").is_visible("Report")
    tab = team.pat.open_tab("/")
    tab.click("Report")
    expect tab.has_text(css("main"), "Once you've accepted a sheet")
  })
}

// The loads are 50 30 0 on 30 November, and then 0 30 0 and a crew's 0 28 0 on 4 January.
fn team_with_a_crowded_november() -> Team {
  team = Team().on(blue_line())
  team.accept(
    team.hand_in(
      figures([(50, 0), (0, 20), (0, 30), (0, 0)], date: "2026-11-30", departure: "08:00")
    )
  )
  team.accept(team.hand_in(single("08:00", pairs: [(0, 0), (30, 0), (0, 30), (0, 0)])))
  team.accept_crew([
    team.hand_in(part(1, 2, [(0, 0), (28, 0), (0, 0), (0, 0)], departure: "17:00")),
    team.hand_in(part(2, 2, [(0, 0), (0, 0), (0, 30), (0, 0)], departure: "17:00"), by: team.bo),
  ])
  team
}

// The busiest stretch, its average, its fullest trip and the number of trips.
fn headline(tab: BrowserTab) -> List<Text> { tab.texts(css(".headline, .stats dt + dd")) }

test "the headline's fullest trip is the busiest stretch's, and a crew is one trip" {
  play(() => {
    team = team_with_a_crowded_november()
    tab = team.pat.open_tab("/report")
    expect headline(tab) == ["B → C", "29.3", "30", "3"]
    expect table_rows(tab, 4)[0] == "A → B|16.7|0.0|50"
    rows = team.pat.get("/accepted-trips.csv").body.lines()[1..]
    expect rows.size == 12 and rows[10] == "Blue,D,2027-01-04,17:00:00,3,C,0,30,2,0,0"
  })
}

test "a day that doesn't exist switches its filter off" {
  play(() => {
    pat = team_with_a_crowded_november().pat
    expect headline(pat.open_tab("/report?to=2026-11-30")) == ["A → B", "50.0", "50", "1"]
    expect headline(pat.open_tab("/report?to=2026-11-31")) == ["B → C", "29.3", "30", "3"]
  })
}
