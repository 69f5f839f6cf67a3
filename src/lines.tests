import calls { Edit }
import random
import test_tabs { css }
import server/scenarios { anonymous, kill, start, wait }
import ./account { joined, signed_in }
import ./main { play }
import ./sample_trips { balanced, figures, green_line }
import ./team { Team }

with scenarios

test "a planner adds a line, and a counter sees its stops in order" with test_tabs {
  play(() => {
    counter = joined("ann").open_tab("/lines")
    expect counter.has_text(css("main"), "There are no lines yet.")
    expect not counter.is_visible("Add a line")

    planner = signed_in("admin").open_tab("/lines")
    planner.click("Add a line")
    planner.type("Name", "Blue")
    planner.type("Color", "blue")
    planner.type("Room on a tram, seated and standing", "180")
    planner.type("Stops", " Zoo \n\nOpera\nBeach\n")
    planner.click("Save")

    counter.reload()
    expect counter.texts(css(".strip li")) == ["Zoo", "Opera", "Beach"]
    expect counter.is_visible("3 stops, and room for 180 on a tram")
  })
}

test "a line needs two stops with short names, and a name of its own" {
  play(() => {
    planner = signed_in("admin")
    _ = planner.send(Server.lines.add(green_line()))
    for (name, stops, refusal) in [
      ("Blue", "Zoo\n \n", "List from 2 to 200 stops, one to a row."),
      ("Blue", "Zoo\n".repeat(201), "List from 2 to 200 stops, one to a row."),
      ("Blue", "Zoo\n{"a".repeat(61)}", "Keep each stop's name to 60 characters."),
      (" GREEN", "Zoo\nOpera", "Another line has that name."),
    ] {
      adding = Server.lines.add(LineDetails { name, capacity: 40, stops })
      expect planner.send(adding) fails e and e.message == refusal
    }
  })
}

test "a line can't be given a running line's name, or come back from retirement under one" {
  play(() => {
    team = Team()
    retired = LineDetails { ..green_line(), is_retired: true }
    other = each(retired, LineDetails { ..green_line(), name: "Blue" })
    id = team.pat.send(Server.lines.add(other))
    expect team.pat.send(Server.lines.update(id, Edit.of(other, green_line()))) fails e
      and e.message == "Another line has that name."
  })
}

test "a line that's replaced twice needs another name to retire under" {
  play(() => {
    team = Team()
    retired = LineDetails { ..green_line(), is_retired: true }
    _ = team.pat.send(Server.lines.update(team.route.line_id, Edit.of(green_line(), retired)))
    second = team.pat.send(Server.lines.add(green_line()))
    expect team.pat.send(Server.lines.update(second, Edit.of(green_line(), retired))) fails e
      and e.message == "A retired line has that name. Give this one another, such as with its year."

    renamed = LineDetails { ..retired, name: "Green 2027" }
    _ = team.pat.send(Server.lines.update(second, Edit.of(green_line(), renamed)))
    _ = team.pat.send(Server.lines.add(green_line()))
    expect team.ann.send(Server.lines.list()).map(it => it.line.title())
      == ["Green (retired)", "Green 2027 (retired)", "Green"]
  })
}

test "a counter can't add or edit a line, and a visitor can't see any" {
  play(() => {
    team = Team()
    expect team.ann.send(Server.lines.add(green_line())) fails e and e.kind is :forbidden
    editing = Server.lines.update(team.route.line_id, Edit.of(green_line(), green_line()))
    expect team.ann.send(editing) fails e and e.kind is :forbidden
    expect anonymous().send(Server.lines.list()) fails e and e.kind is :signed_out
  })
}

test "a planner corrects a stop's name, but can't move a stop" with test_tabs {
  play(() => {
    team = Team()
    id = team.hand_in(figures(balanced))
    tab = team.pat.open_tab("/lines")
    tab.click("Edit Green")
    tab.type("Stops", "Harbor\nMuseum\nMarket\nCollege\nAirport")
    tab.click("Save")
    expect tab.has_text(
      css(".field-error"),
      "Stops can be renamed, but not added, removed or moved.",
    )
    tab.type("Stops", "Harbor\nFish Market\nMuseum\nCollege\nAirport")
    tab.click("Save")
    expect tab.address() == "/lines" and team.page(id).line.stops[1] == "Fish Market"
  })
}

fn rename_stops(team: Team, stops: Str) {
  saved = team.pat.send(Server.lines.details(team.route.line_id)) else never
  renaming = Edit.of(saved, LineDetails { ..saved, stops })
  _ = team.pat.send(Server.lines.update(team.route.line_id, renaming))
}

test "two stops can't change places in two edits, or in capitals, but a renaming can be undone" {
  play(() => {
    team = Team()
    team.accept(team.hand_in(figures(balanced)))
    download = team.pat.get("/accepted-trips.csv").body
    (first, swapped) = each(
      ("Harbor\nX\nY\nCollege\nAirport", "Harbor\nMuseum\nMarket\nCollege\nAirport"),
      (green_line().stops, "Harbor\nMUSEUM\nMARKET\nCollege\nAirport"),
    )
    rename_stops(team, first)
    kill()
    start([])
    expect rename_stops(team, swapped) fails e
      and e.message.starts_with("Stops can be renamed, but not added, removed or moved.")
    rename_stops(team, green_line().stops)
    expect team.pat.get("/accepted-trips.csv").body == download
  })
}

// The stops are always given different names, so a name that has had two positions has moved.
test "a renaming goes through just when it gives no name a second position" (seed: u8) {
  set_time_limit(2m)
  play(() => {
    team = Team()
    var dice = random.new(seed), stops = green_line().stops.lines().map(name => Text(name))
    var positions = Map<Text, Int>()
    for at, name in stops { positions[name.lower_ascii()] = at }
    for _ in 0..25 {
      (at, name) =
        (dice.below(5), ["Market", "MUSEUM", "harbor", "X", "x", "Y", "Z"][dice.below(7)])
      if stops.any(other => other.equals_no_case_ascii(name)) { continue }
      var renamed = copy stops
      renamed[at] = name
      if positions.get_or_insert(name.lower_ascii(), at) == at {
        rename_stops(team, renamed.join("\n"))
        stops = renamed
      } else {
        expect rename_stops(team, renamed.join("\n")) fails e and e.kind is :invalid
      }
    }

    expect team.ann.send(Server.lines.one(team.route.line_id)).stops == stops
  })
}

test "a line is retired and copied with a new stop, and still takes trips from when it ran"
    with test_tabs {
  play(() => {
    team = Team()
    tab = team.pat.open_tab("/lines")
    tab.click("Edit Green")
    tab.click("This line no longer runs")
    tab.click("Save")
    tab.click("Copy Green (retired)")
    tab.type("Stops", "{tab.value("Stops")}\nCargo")
    tab.click("Save")
    expect tab.texts(css(".line-badge")) == ["Green", "Green (retired)"]
    choices = team.ann.open_tab("/count")
    expect choices.is_visible("Green to Cargo")
      and not choices.is_visible("Green (retired) to Airport")
    tab.close()
    choices.close()

    // Editing it again doesn't move the day on which it was retired.
    wait(24h)
    retired = LineDetails { ..green_line(), is_retired: true }
    _ = team.pat.send(Server.lines.update(team.route.line_id, Edit.of(retired, LineDetails {
      ..retired,
      capacity: 50,
    })))

    _ = team.hand_in(figures(balanced, date: "2027-03-01"))
    expect team.hand_in(figures(balanced, date: "2027-03-02")) fails e
      and e.message == "This line had been retired by that day."
  })
}

test "a planner's edit doesn't undo one that they haven't seen" {
  play(() => {
    team = Team()
    id = team.route.line_id
    _ = team.pat.send(Server.lines.update(id, Edit.of(green_line(), LineDetails {
      ..green_line(),
      capacity: 90,
    })))

    late = Edit.of(green_line(), LineDetails { ..green_line(), name: "Lime" })
    expect team.pat.send(Server.lines.update(id, late)) fails e and e.code == "changed_elsewhere"
  })
}
