import test_tabs { BrowserTab, css, wait }
import server/scenarios
import /share/trip { Route }
import ./account { joined, signed_in }
import ./main { play }
import ./sheets
import ./team { Team, balanced, faulty, figures }

with scenarios, test_tabs

// Ann has a sheet with each status, and Bo has one that's waiting.
fn busy_team() -> Team {
  crew = Team()
  _ = crew.hand_in(figures(faulty, departure: "07:00"))
  crew.accept(crew.hand_in(figures(balanced, date: "2027-02-27", departure: "18:00")))
  crew.send_back(crew.hand_in(figures(faulty, departure: "06:00")))
  crew.withdraw(crew.hand_in(figures(faulty, departure: "05:00")))
  way_back = Route { ..crew.route, direction: :inbound }
  _ = joined("bo").send(Server.sheets.hand_in(way_back, figures(balanced, departure: "08:00")))
  crew
}

fn rows(tab: BrowserTab, columns: Int) -> List<Text> {
  tab.texts(css("tbody td")).chunks(columns).map(row => row.join("|"))
}

test "a planner starts at the waiting sheets, and can sort and search them" {
  play(() => {
    tab = busy_team().pat.open_tab("/")
    expect tab.texts(css("[role=tab]"))
      == ["All 5", "Waiting 2", "Returned 1", "Accepted 1", "Withdrawn 1"]
    bos = "Green to Harbor|Mon, Mar 1, 2027, 08:00|bo||None needed|Waiting"
    anns = "Green to Airport|Mon, Mar 1, 2027, 07:00|ann||+3 on +5 off|Waiting"
    expect rows(tab, 6) == [bos, anns]
    expect tab.count(css("rect[fill='var(--destructive)']")) == 3
    expect not tab.is_visible("Show returned sheets")

    bars = [1, 2, 3, 4, 5].map(
      n => tab.attribute(css("tbody tr:last-child rect:nth-of-type({n})"), "y") else ""
    )
    expect bars == ["-4", "0", "0", "-5", "-2"]

    tab.click("Counter")
    expect rows(tab, 6) == [anns, bos]
    tab.click("Repair")
    expect rows(tab, 6) == [bos, anns]
    tab.type(css("input[type=search]"), "green ANN")
    wait(1s)
    expect rows(tab, 6) == [anns]
  })
}

test "a counter sees only their own sheets, newest trip first, and is told of a returned one" {
  play(() => {
    tab = busy_team().ann.open_tab("/")
    expect tab.texts(css("[role=tab]"))
      == ["All 4", "Waiting 1", "Returned 1", "Accepted 1", "Withdrawn 1"]
    expect tab.texts(css("tbody td:last-child")) == ["Waiting", "Returned", "Withdrawn", "Accepted"]
    expect tab.has_text(css(".alert"), "You have 1 returned sheet to look at.")
    tab.click("Show returned sheets")
    tab.click("Green to Airport")
    expect tab.is_visible("pat returned this sheet: Check Market.")
  })
}

test "the second page starts where the first one ends" {
  play(() => {
    crew = Team()
    for minute in 10..37 {
      _ = crew.hand_in(figures(balanced, departure: "07:{minute}"))
    }

    tab = crew.pat.open_tab("/?page=2")
    expect tab.texts(css("tbody td:nth-child(2)"))
      == ["Mon, Mar 1, 2027, 07:11", "Mon, Mar 1, 2027, 07:10"]
  })
}

test "a new server tells each person where to begin" {
  play(() => {
    expect signed_in("admin").open_tab("/").is_visible("Add your first line")
    tab = joined("ann").open_tab("/")
    expect tab.has_text(css("main"), "There are no sheets yet.")
    tab.click("Count a trip")
    expect tab.has_text(css("main"), "There are no lines to count yet.")
  })
}

test "a sheet is listed once, whatever the network does while it's handed in" {
  play(() => {
    crew = Team()
    tab = crew.ann.open_tab("/count/{crew.route.line_id}/outbound")
    tab.type("Left the first stop at", "08:15")
    tab.set_network(each(:lost_request(1), :lost_reply(1), :repeat(5s)))
    tab.click("Hand in")
    wait(45s)
    tab.click("Sheets")
    expect tab.count(css("tbody tr")) == 1
  })
}

test "sorting by tram puts a route's sheets together" {
  play(() => {
    crew = busy_team()
    _ = crew.hand_in(figures(faulty, departure: "08:30"))
    tab = crew.pat.open_tab("/")
    tab.click("Tram")
    expect tab.texts(css(".row-link"))
      == ["Green to Airport", "Green to Airport", "Green to Harbor"]
  })
}
