// Which trips are marked as routine. The tram has room for 40.
import test_tabs { BrowserTab, css }
import server/scenarios
import /share/trip { Figures }
import ./browsing { marked_routine }
import ./main { play }
import ./sample_trips { adds_up, back_doors, blue_line, front_doors, matching_doors, part, single }
import ./team { Team }

with scenarios, test_tabs

test "a planner's list marks a waiting trip unless its repair is large, and a counter's marks none" {
  play(() => {
    team = Team().on(blue_line())
    ids = team.hand_in_four()
    address = each("/", "/?pile=everything")
    tab = team.pat.open_tab(address)
    expect marked_routine(tab) == ["08:30", "08:10", "08:00"]
      and tab.texts(css(".routine"))[0] == "Routine"
    expect not team.ann.open_tab("/?pile=waiting").has_text(css("main"), "outine")

    team.accept(ids[0])
    team.send_back(ids[1])
    team.withdraw(ids[3], by: team.bo)
    tab.reload()
    expect marked_routine(tab).is_empty()
  })
}

test "a trip isn't routine if its repair overfills the tram, or while it has a note" {
  play(() => {
    team = Team().on(blue_line())
    _ = team.hand_in(single("08:00", pairs: [(2, 0), (0, 3), (40, 0), (0, 39)]))
    _ = team.hand_in(single("08:10", pairs: [(2, 0), (0, 3), (41, 0), (0, 40)]))
    noted = team.hand_in(single("08:20", note: "Couldn't see the back door"))
    _ = team.hand_in(single("08:30", pairs: [(41, 0), (0, 0), (0, 0), (0, 41)]))
    _ = team.hand_in(single("08:40", note: " \n"))
    tab = team.pat.open_tab("/")
    expect marked_routine(tab) == ["08:40", "08:00"]

    team.correct(noted, single("08:20"))
    tab.reload()
    expect marked_routine(tab) == ["08:40", "08:20", "08:00"]
  })
}

test "a crew's rows are marked while it's complete, its sums are routine and no part has a note" {
  play(() => {
    team = Team().on(blue_line())
    (front, back) = (part(1, 2, front_doors), part(2, 2, matching_doors))
    anns = team.hand_in(front)
    tab = team.pat.open_tab("/")
    expect marked_routine(tab).is_empty()

    bos = team.hand_in(back, by: team.bo)
    tab.reload()
    expect marked_routine(tab) == ["08:00", "08:00"]

    match each(0..5) {
      0 => team.correct(bos, part(2, 2, back_doors), by: team.bo)
      1 => team.correct(bos, Figures { ..back, note: "Crowded" }, by: team.bo)
      2 => team.correct(anns, Figures { ..front, note: "Crowded" })
      3 => team.correct(bos, part(2, 2, [(35, 0), (0, 38), (2, 0), (0, 3)]), by: team.bo)
      else => { _ = team.hand_in(back, by: team.cy) }
    }

    tab.reload()
    expect marked_routine(tab).is_empty()
  })
}

const heavy: [(Int, Int)] = [(30, 0), (0, 10), (0, 10), (0, 10)]
const nobody: [(Int, Int)] = [(0, 0), (0, 0), (0, 0), (0, 0)]

fn has_button(tab: BrowserTab) -> Bool { tab.count(css(".offer button")) > 0 }

test "a trip isn't routine while another count of it waits, even one that isn't on the page" {
  play(() => {
    team = Team().on(blue_line())
    anns = team.hand_in(single("08:00"))
    rival = each(
      single("08:00", pairs: heavy),
      single("08:00", pairs: heavy, note: "Crowded"),
      part(1, 2, heavy),
    )
    bos = team.hand_in(rival, by: team.bo)
    tab = team.pat.open_tab(each("/", "/?search=ann"))
    expect marked_routine(tab).is_empty() and not has_button(tab)

    team.withdraw(bos, by: team.bo)
    tab.reload()
    expect marked_routine(tab) == ["08:00"]
    tab.click("Accept 1 routine trip")
    team.correct(bos, rival, by: team.bo)
    tab.click("Accept")
    expect tab.has_text(css("body"), "0 trips were accepted.") and team.status(anns) is :waiting
  })
}

test "a trip with nobody counted isn't routine, but a crew's may have a part with nobody" {
  play(() => {
    team = Team().on(blue_line())
    empty = team.hand_in(single("08:00", pairs: nobody))
    _ = team.hand_in(part(1, 2, adds_up, departure: "08:10"))
    _ = team.hand_in(part(2, 2, nobody, departure: "08:10"), by: team.bo)
    empty_crew = [1, 2].map(n => team.hand_in(part(n, 2, nobody, departure: "08:20"), by: team.cy))
    tab = team.pat.open_tab("/")
    expect marked_routine(tab) == ["08:10", "08:10"]
    expect team.accept_routine([[empty], empty_crew]) == 0

    tab.visit("/sheets/{empty}")
    tab.click("Accept")
    expect team.status(empty) is :accepted
  })
}

test "a sheet that has ever been returned isn't routine, though one that was withdrawn is" {
  play(() => {
    team = Team().on(blue_line())
    returned = team.hand_in(single("08:00"))
    team.send_back(returned, reason: "Wrong tram")
    again: [(Int, Int)] = [(11, 0), (0, 4), (0, 3), (0, 4)]
    team.correct(returned, single("08:00", pairs: each(adds_up, again)))

    back = part(2, 2, nobody, departure: "08:10")
    crew: List<Text> = [
      team.hand_in(part(1, 2, adds_up, departure: "08:10")),
      team.hand_in(back, by: team.bo),
    ]
    team.send_back(crew[1])
    team.correct(crew[1], back, by: team.bo)

    withdrawn = team.hand_in(single("08:20"))
    team.withdraw(withdrawn)
    team.correct(withdrawn, single("08:20"))
    expect marked_routine(team.pat.open_tab("/")) == ["08:20"]
    expect team.accept_routine([[returned], crew]) == 0

    team.accept(returned)
    team.accept_crew(crew)
    expect team.report().0 == 2
  })
}
