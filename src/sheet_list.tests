import random
import test_tabs { BrowserTab, css, wait }
import server/scenarios
import /share/trip { Direction, Route }
import ./account { joined, signed_in }
import ./browsing { table_rows }
import ./lines { LineDetails }
import ./main { play }
import ./sample_trips {
  back_doors, balanced, blue_line, faulty, figures, front_doors, green_line, part,
}
import ./sheets
import ./team { Team }

with scenarios, test_tabs

// Ann has a sheet with each status, and Bo has one that's waiting.
fn busy_team() -> Team {
  team = Team()
  _ = team.hand_in(figures(faulty, departure: "07:00"))
  team.accept(team.hand_in(figures(balanced, date: "2027-02-27", departure: "18:00")))
  team.send_back(team.hand_in(figures(faulty, departure: "06:00")), reason: "Check Market.")
  team.withdraw(team.hand_in(figures(faulty, departure: "05:00")))
  _ = team.way_back().hand_in(figures(balanced, departure: "08:00"), by: team.bo)
  team
}

test "a planner starts at the waiting sheets, and can sort and search them" {
  play(() => {
    tab = busy_team().pat.open_tab("/")
    expect tab.texts(css("[role=tab]"))
      == ["All 5", "Waiting 2", "Returned 1", "Accepted 1", "Withdrawn 1"]
    bos = "Green to Harbor|Mon, Mar 1, 2027, 08:00|bo||None needed|Waiting Routine"
    anns = "Green to Airport|Mon, Mar 1, 2027, 07:00|ann||+3 on +5 off|Waiting"
    expect table_rows(tab, 6) == [bos, anns]
    expect tab.count(css("rect[fill='var(--destructive)']")) == 3
    expect not tab.is_visible("Show returned sheets")

    bars = [1, 2, 3, 4, 5].map(
      n => tab.attribute(css("tbody tr:last-child rect:nth-of-type({n})"), "y") else ""
    )
    expect bars == ["-4", "0", "0", "-5", "-2"]

    tab.click("Counter")
    expect table_rows(tab, 6) == [anns, bos]
    tab.click("Repair")
    expect table_rows(tab, 6) == [bos, anns]
    tab.type(css("input[type=search]"), "green ANN")
    wait(1s)
    expect table_rows(tab, 6) == [anns]
  })
}

test "a counter sees only their own sheets, newest trip first, and is told of a returned one" {
  play(() => {
    tab = busy_team().ann.open_tab("/")
    expect tab.texts(css("[role=tab]"))
      == ["All 4", "Waiting 1", "Returned 1", "Accepted 1", "Withdrawn 1"]
    expect tab.texts(css("tbody td:last-child")) == ["Waiting", "Returned", "Withdrawn", "Accepted"]
    expect tab.has_text(css(".alert"), "You have 1 returned sheet to look at.")
    tab.click("Show returned sheets")
    tab.click("Green to Airport")
    expect tab.is_visible("pat returned this sheet: Check Market.")
  })
}

test "the second page starts where the first one ends" {
  play(() => {
    team = Team()
    for minute in 10..37 {
      _ = team.hand_in(figures(balanced, departure: "07:{minute}"))
    }

    tab = team.pat.open_tab("/?page=2")
    expect tab.texts(css("tbody td:nth-child(2)"))
      == ["Mon, Mar 1, 2027, 07:11", "Mon, Mar 1, 2027, 07:10"]
  })
}

test "a new server tells each person where to begin" {
  play(() => {
    expect signed_in("admin").open_tab("/").is_visible("Add your first line")
    tab = joined("ann").open_tab("/")
    expect tab.has_text(css("main"), "There are no sheets yet.")
    tab.click("Count a trip")
    expect tab.has_text(css("main"), "There are no lines to count yet.")
  })
}

test "a sheet is listed once, whatever the network does while it's handed in" {
  play(() => {
    team = Team()
    tab = team.ann.open_tab(team.count_address())
    tab.type("Left the first stop at", "08:15")
    tab.set_network(each(:lost_request(1), :lost_reply(1), :repeat(5s)))
    tab.click("Hand in")
    wait(45s)
    tab.click("Sheets")
    expect tab.count(css("tbody tr")) == 1
  })
}

test "sorting by tram puts a route's sheets together" {
  play(() => {
    team = busy_team()
    _ = team.hand_in(figures(faulty, departure: "08:30"))
    tab = team.pat.open_tab("/")
    tab.click("Tram")
    expect tab.texts(css(".row-link"))
      == ["Green to Airport", "Green to Airport", "Green to Harbor"]
  })
}

test "a part's row has its trip's repair for a planner, and sorts by it" {
  play(() => {
    team = Team().on(blue_line())
    (anns, bos) = team.hand_in_both()
    _ = team.hand_in(part(1, 1, [(1, 0), (0, 0), (0, 0), (0, 0)], departure: "09:00"), by: team.cy)
    _ = team.hand_in(part(2, 3, back_doors, departure: "10:00"), by: team.bo)
    team.send_back(team.hand_in(part(1, 2, front_doors), by: team.cy))
    status = each("Waiting", "Accepted")
    if status == "Accepted" { team.accept_crew([anns, bos]) }

    tab = team.pat.open_tab("/?pile=everything&sort=repair")
    expect table_rows(tab, 6) == [
      "Blue to D Part 1 of 2|Mon, Jan 4, 2027, 08:00|cy|||Returned",
      "Blue to D Part 2 of 3|Mon, Jan 4, 2027, 10:00|bo||Incomplete|Waiting",
      "Blue to D|Mon, Jan 4, 2027, 09:00|cy||+1 off|Waiting",
      "Blue to D Part 1 of 2|Mon, Jan 4, 2027, 08:00|ann||+2 on +1 off|{status}",
      "Blue to D Part 2 of 2|Mon, Jan 4, 2027, 08:00|bo||+2 on +1 off|{status}",
    ]
    expect tab.count(css("svg[aria-label='From -2 to 6 aboard']")) == 2

    // Bo's order would give the repair away.
    expect table_rows(team.bo.open_tab("/?sort=repair"), 5) == [
      "Blue to D Part 2 of 2|Mon, Jan 4, 2027, 08:00|||{status}",
      "Blue to D Part 2 of 3|Mon, Jan 4, 2027, 10:00|||Waiting",
    ]
  })
}

test "a doubled trip is incomplete, and so is a late part beside its accepted trip" {
  play(() => {
    team = Team().on(blue_line())
    (anns, bos) = team.hand_in_both()
    is_late = each(true, false)
    if is_late { team.accept_crew([anns, bos]) }
    _ = team.hand_in(part(2, 2, back_doors), by: team.cy)
    expect team.pat.open_tab("/?pile=everything&sort=repair").texts(css("tbody td:nth-child(5)"))
      == if is_late {
        ["Incomplete", "+2 on +1 off", "+2 on +1 off"]
      } else {
        ["Incomplete", "Incomplete", "Incomplete"]
      }
  })
}

// A sheet as the plain list below has it, with its names in lower case.
data Listed { id: Text, tram: Text, counter: Text, when: Text, added: Int, status: Status }

// Sheets that tie are in the order of their trips, and then as they were handed in.
fn in_order(listed: [Listed], sort: Str) -> List<Text> {
  ids = listed
    .sorted_by(it => match sort.strip_prefix("-") else sort {
      "line" => (copy it.tram, 0, copy it.when)
      "counter" => (copy it.counter, 0, copy it.when)
      "repair" => (Text(""), it.added, copy it.when)
      else => (Text(""), 0, copy it.when)
    })
    .map(it => it.id)

  if sort.starts_with("-") { ids.reversed() } else { ids }
}

// There are few dates, times and repairs, so that sheets often tie.
fn hand_in_at_random(team: Team, seed: u8) -> List<Listed> {
  amber = team.on(LineDetails { ..green_line(), name: "amber" }).route.line_id
  counters = [("ann", team.ann), ("bo", team.bo)]
  var dice = random.new(seed), listed = List<Listed>()
  for _ in 0..12 {
    ((counter, person), is_green) = (counters[dice.below(2)], dice.below(2) == 0)
    (direction, is_faulty) = (Direction.all[dice.below(2)], dice.below(2) == 0)
    (date, departure) = ("2027-02-0{1 + dice.below(2)}", "0{7 + dice.below(2)}:00")
    route = Route { line_id: if is_green { team.route.line_id } else { amber }, direction }
    sheet = figures(if is_faulty { faulty } else { balanced }, date: date, departure: departure)
    id = person.send(Server.sheets.hand_in(route, sheet))
    status: Status = if dice.below(3) == 0 { :returned } else { :waiting }
    if status is :returned { team.send_back(id) }
    line_name = if is_green { "green" } else { "amber" }
    tram = "{line_name} {if direction is :outbound { "airport" } else { "harbor" }}"
    added = if is_faulty { 8 } else { 0 }
    listed.push(Listed { id, tram, counter, when: "{date} {departure}", added, status })
  }

  listed
}

test "each pile, search, order and page has the rows that a plain list does" (seed: u8) {
  set_time_limit(2m)
  play(() => {
    team = Team()
    listed = hand_in_at_random(team, seed)
    for (pile, search) in [(Pile.everything, ""), (:waiting, "ann"), (:everything, "harbor bo")] {
      matching = listed.filter(
        it => (pile is :everything or it.status is :waiting)
          and search.words().list().all(word => "{it.tram} {it.counter}".contains(word))
      )
      returned = listed.count(it => it.status is :returned)
      for sort in ["date", "-date", "line", "-line", "counter", "-counter", "repair", "-repair"] {
        pages = in_order(matching, sort).chunks(7).map(ids => ids.map(id => copy id))

        // A page that's past the end gives the last one.
        for (page, expected) in [(1, pages.first()), (3, pages.last())] {
          query = Query { search, sort, page, page_size: 7 }
          found = team.pat.send(Server.sheet_list.list(pile, query))
          expect found.page.rows.map(row => row.id) == (expected else [])
          expect found.page.total == matching.size and found.page.query == query
          expect found.pile_sizes == [12, 12 - returned, returned, 0, 0]
        }
      }
    }
  })
}
