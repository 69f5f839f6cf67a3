// Which trips are marked as routine. The tram has room for 40.
import test_tabs { BrowserTab, css }
import server/scenarios
import /share/trip { Figures }
import ./browsing { marked_routine }
import ./main { play }
import ./sample_trips { adds_up, back_doors, front_doors, matching_doors, part, single }
import ./tram { Tram }

with scenarios, test_tabs

test "a planner's list marks a waiting trip unless its repair is large, and a counter's marks none" {
  play(() => {
    tram = Tram()
    ids = tram.hand_in_four()
    address = each("/", "/?pile=everything")
    tab = tram.pat.open_tab(address)
    expect marked_routine(tab) == ["08:30", "08:10", "08:00"]
      and tab.texts(css(".routine"))[0] == "Routine"
    expect not tram.ann.open_tab("/?pile=waiting").has_text(css("main"), "outine")

    tram.team.accept(ids[0])
    tram.send_back(ids[1])
    tram.withdraw(tram.bo, ids[3])
    tab.reload()
    expect marked_routine(tab).is_empty()
  })
}

test "a trip isn't routine if its repair overfills the tram, or while it has a note" {
  play(() => {
    tram = Tram()
    _ = tram.hand_in(tram.ann, single("08:00", pairs: [(2, 0), (0, 3), (40, 0), (0, 39)]))
    _ = tram.hand_in(tram.ann, single("08:10", pairs: [(2, 0), (0, 3), (41, 0), (0, 40)]))
    noted = tram.hand_in(tram.ann, single("08:20", note: "Couldn't see the back door"))
    _ = tram.hand_in(tram.ann, single("08:30", pairs: [(41, 0), (0, 0), (0, 0), (0, 41)]))
    _ = tram.hand_in(tram.ann, single("08:40", note: " \n"))
    tab = tram.pat.open_tab("/")
    expect marked_routine(tab) == ["08:40", "08:00"]

    tram.correct(tram.ann, noted, single("08:20"))
    tab.reload()
    expect marked_routine(tab) == ["08:40", "08:20", "08:00"]
  })
}

test "a crew's rows are marked while it's complete, its sums are routine and no part has a note" {
  play(() => {
    tram = Tram()
    (front, back) = (part(1, 2, front_doors), part(2, 2, matching_doors))
    anns = tram.hand_in(tram.ann, front)
    tab = tram.pat.open_tab("/")
    expect marked_routine(tab).is_empty()

    bos = tram.hand_in(tram.bo, back)
    tab.reload()
    expect marked_routine(tab) == ["08:00", "08:00"]

    match each(0..5) {
      0 => tram.correct(tram.bo, bos, part(2, 2, back_doors))
      1 => tram.correct(tram.bo, bos, Figures { ..back, note: "Crowded" })
      2 => tram.correct(tram.ann, anns, Figures { ..front, note: "Crowded" })
      3 => tram.correct(tram.bo, bos, part(2, 2, [(35, 0), (0, 38), (2, 0), (0, 3)]))
      else => { _ = tram.hand_in(tram.cy, back) }
    }

    tab.reload()
    expect marked_routine(tab).is_empty()
  })
}

const heavy: [(Int, Int)] = [(30, 0), (0, 10), (0, 10), (0, 10)]
const nobody: [(Int, Int)] = [(0, 0), (0, 0), (0, 0), (0, 0)]

fn has_button(tab: BrowserTab) -> Bool { tab.count(css(".offer button")) > 0 }

test "a trip isn't routine while another count of it waits, even one that isn't on the page" {
  play(() => {
    tram = Tram()
    anns = tram.hand_in(tram.ann, single("08:00"))
    rival = each(
      single("08:00", pairs: heavy),
      single("08:00", pairs: heavy, note: "Crowded"),
      part(1, 2, heavy),
    )
    bos = tram.hand_in(tram.bo, rival)
    tab = tram.pat.open_tab(each("/", "/?search=ann"))
    expect marked_routine(tab).is_empty() and not has_button(tab)

    tram.withdraw(tram.bo, bos)
    tab.reload()
    expect marked_routine(tab) == ["08:00"]
    tab.click("Accept 1 routine trip")
    tram.correct(tram.bo, bos, rival)
    tab.click("Accept")
    expect tab.has_text(css("body"), "0 trips were accepted.") and tram.status(anns) is :waiting
  })
}

test "a trip with nobody counted isn't routine, but a crew's may have a part with nobody" {
  play(() => {
    tram = Tram()
    empty = tram.hand_in(tram.ann, single("08:00", pairs: nobody))
    _ = tram.hand_in(tram.ann, part(1, 2, adds_up, departure: "08:10"))
    _ = tram.hand_in(tram.bo, part(2, 2, nobody, departure: "08:10"))
    empty_crew = [1, 2].map(n => tram.hand_in(tram.cy, part(n, 2, nobody, departure: "08:20")))
    tab = tram.pat.open_tab("/")
    expect marked_routine(tab) == ["08:10", "08:10"]
    expect tram.accept_routine([[empty], empty_crew]) == 0

    tab.visit("/sheets/{empty}")
    tab.click("Accept")
    expect tram.status(empty) is :accepted
  })
}

test "a sheet that has ever been returned isn't routine, though one that was withdrawn is" {
  play(() => {
    tram = Tram()
    returned = tram.hand_in(tram.ann, single("08:00"))
    tram.send_back(returned, reason: "Wrong tram")
    again: [(Int, Int)] = [(11, 0), (0, 4), (0, 3), (0, 4)]
    tram.correct(tram.ann, returned, single("08:00", pairs: each(adds_up, again)))

    back = part(2, 2, nobody, departure: "08:10")
    crew: List<Text> = [
      tram.hand_in(tram.ann, part(1, 2, adds_up, departure: "08:10")),
      tram.hand_in(tram.bo, back),
    ]
    tram.send_back(crew[1])
    tram.correct(tram.bo, crew[1], back)

    withdrawn = tram.hand_in(tram.ann, single("08:20"))
    tram.withdraw(tram.ann, withdrawn)
    tram.correct(tram.ann, withdrawn, single("08:20"))
    expect marked_routine(tram.pat.open_tab("/")) == ["08:20"]
    expect tram.accept_routine([[returned], crew]) == 0

    tram.team.accept(returned)
    tram.accept(crew)
    expect tram.report().0 == 2
  })
}
