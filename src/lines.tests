import test_tabs { css }
import server/scenarios { anonymous }
import ./account { joined, signed_in }
import ./main { play }
import ./team { green_line }

with scenarios

test "a planner adds a line, and a counter sees its stops in order" with test_tabs {
  play(() => {
    counter = joined("ann").open_tab("/lines")
    expect counter.has_text(css("main"), "There are no lines yet.")
    expect not counter.is_visible("Add a line")

    planner = signed_in("admin").open_tab("/lines")
    planner.click("Add a line")
    planner.type("Name", "Blue")
    planner.type("Color", "blue")
    planner.type("Room on a tram, seated and standing", "180")
    planner.type("Stops", " Zoo \n\nOpera\nBeach\n")
    planner.click("Save")

    counter.reload()
    expect counter.texts(css(".strip li")) == ["Zoo", "Opera", "Beach"]
    expect counter.is_visible("3 stops, and room for 180 on a tram")
  })
}

test "a line needs two stops with short names, and a name of its own" {
  play(() => {
    planner = signed_in("admin")
    _ = planner.send(Server.lines.add(green_line()))
    for (name, stops, refusal) in [
      ("Blue", "Zoo\n \n", "List from 2 to 200 stops, one to a row."),
      ("Blue", "Zoo\n".repeat(201), "List from 2 to 200 stops, one to a row."),
      ("Blue", "Zoo\n{"a".repeat(61)}", "Keep each stop's name to 60 characters."),
      (" GREEN", "Zoo\nOpera", "Another line has that name."),
    ] {
      adding = Server.lines.add(LineDetails { name, capacity: 40, stops })
      expect planner.send(adding) fails e and e.message == refusal
    }
  })
}

test "a counter can't add a line, and a visitor can't see any" {
  play(() => {
    expect joined("ann").send(Server.lines.add(green_line())) fails e and e.kind is :forbidden
    expect anonymous().send(Server.lines.list()) fails e and e.kind is :signed_out
  })
}
