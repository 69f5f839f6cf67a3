// What a counter does and sees when they count one part of a tram.
import test_tabs { BrowserTab, css, wait }
import server/scenarios
import /share/trip { Figures, Part }
import ./browsing { shown_sheet_id, table_rows }
import ./main { play }
import ./sample_trips { back_doors, blue_line, part }
import ./team { Team }

with scenarios, test_tabs

fn open_bos_form(team: Team) -> BrowserTab {
  tab = team.bo.open_tab(team.count_address())
  tab.type("Left the first stop at", "08:00")
  tab
}

fn shown_figures(team: Team, tab: BrowserTab) -> List<Figures> {
  team.page(shown_sheet_id(tab)).versions.map(it => it.figures)
}

const load_warnings = ".load, .findings, .profile, .fault, ins, .badge.warning, tbody svg"

test "a part is kept with an unfinished count, and its form, sheet and list show no load" {
  play(() => {
    team = Team().on(blue_line())
    tab = open_bos_form(team)
    expect tab.value("People counting") == "1" and not tab.is_visible("Your part")
    tab.type("People counting", "2")
    tab.type("Your part", "Part 2 of 2")
    for (field, count) in [("Off at B", 9), ("On at C", 5), ("Off at D", 1)] {
      tab.type(field, "{count}")
    }

    wait(5s)
    tab.reload()
    expect tab.value("People counting") == "2" and tab.value("Your part") == "2"
    expect tab.is_visible("5 on, 10 off") and tab.count(css(load_warnings)) == 0

    tab.type("Date", "2027-01-04")
    tab.click("Hand in")
    expect shown_figures(team, tab) == [part(2, 2, back_doors)]
    expect tab.is_visible("Part 2 of 2") and tab.count(css(load_warnings)) == 0
    expect table_rows(tab, 3) == ["A|0|0", "B|0|9", "C|5|0", "D|0|1"]

    tab.click("Sheets")
    expect tab.texts(css("tbody td"))
      == ["Blue to D Part 2 of 2", "Mon, Jan 4, 2027, 08:00", "", "", "Waiting"]
    expect tab.count(css(load_warnings)) == 0

    tab.visit(team.count_address())
    expect tab.value("People counting") == "1" and tab.count(css(".load")) == 4
  })
}

test "a smaller crew takes the part down with it, and Enter goes on without handing in" {
  play(() => {
    team = Team().on(blue_line())
    tab = open_bos_form(team)
    tab.type("People counting", "8")
    tab.type("Your part", "Part 7 of 8")
    tab.press_in("People counting", "enter")
    expect tab.is_focused("Your part")
    tab.press_in("Your part", "enter")
    expect tab.is_focused("Date")

    size = each(1, 3)
    tab.type("People counting", "{size}")
    tab.click("Hand in")
    expect shown_figures(team, tab).map(it => it.part) == [Part { number: size, crew_size: size }]
  })
}

test "the part is corrected like the time" {
  play(() => {
    team = Team().on(blue_line())
    id = team.hand_in(part(2, 3, back_doors), by: team.bo)
    tab = team.bo.open_tab("/sheets/{id}/correct")
    expect tab.count(css(load_warnings)) == 0
    tab.type("People counting", "2")
    tab.click("Hand in again")
    expect tab.texts(css(".history small")) == ["Part 2 of 3 → Part 2 of 2"]
    expect shown_figures(team, tab) == [part(2, 3, back_doors), part(2, 2, back_doors)]
  })
}

test "a crew of 9, a part 0 and a part 3 of 2 are refused" {
  play(() => {
    team = Team().on(blue_line())
    for (number, size, status) in [
      (1, 9, 400), (0, 2, 400), (3, 2, 400), (0, 0, 400), (8, 8, 200),
    ] {
      body = """
        \{"route": \{"line_id": "{team.route.line_id}", "direction": "outbound"},
        "figures": \{"date": "2027-01-04", "departure": "08:00:00", "counts": [\{}, \{}, \{}, \{}],
        "part": \{"number": {number}, "crew_size": {size}}}}
        """
      expect team.cy.post("/_calls/sheets/hand_in", body).status() == status
    }
  })
}

test "a part can't be accepted by itself" {
  play(() => {
    team = Team().on(blue_line())
    (anns, _) = team.hand_in_both()
    expect team.accept(anns) fails e
      and e.message == "A part can only be accepted with the rest of its crew."
  })
}
