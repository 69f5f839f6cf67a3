// What a part's screen shows a planner, compared with answers that were worked out by hand.
import test_tabs { BrowserTab, css, wait }
import server/scenarios { becomes_true }
import ./browsing { press, return_by_dialog, table_rows }
import ./main { play }
import ./sample_trips { back_doors, blue_line, front_doors, part }
import ./team { Team }

with scenarios, test_tabs

const parts_table = ".parts"
const sums_table = ".figures > :not(.parts)"

// By then the page has had other people's changes.
const time_to_catch_up = 15s

test "either part shows both, with their sums and one repair, and one press accepts them" {
  play(() => {
    team = Team().on(blue_line())
    (anns, bos) = team.hand_in_both()
    tab = team.pat.open_tab("/sheets/{each(anns, bos)}")
    expect tab.texts(css(".parts th")) == ["Stop", "Part 1: ann", "Part 2: bo"]
    expect table_rows(tab, 3, within: parts_table)
      == ["A|6 / 0|0 / 0", "B|1 / 0|0 / 9", "C|0 / 2|5 / 0", "D|0 / 1|0 / 1"]
    expect table_rows(tab, 5, within: sums_table)
      == ["A|6|0|6|6", "B|+2 1|9|−2|0", "C|5|2|1|3", "D|0|+1 2|−1|0"]
    expect tab.texts(css(".findings li")) == [
      "The load drops to −2 at B.",
      "In all, 1 more got off than got on.",
      "2 missed boardings at B",
      "1 missed exit at D",
    ]
    expect tab.texts(css(".marker")) == ["+2 on", "+1 off"] and tab.is_visible("Proposed repair")

    tab.click("Accept")
    expect team.status(anns) is :accepted and team.status(bos) is :accepted
    expect tab.is_visible("Accepted repair") and not tab.is_visible("Another sheet")
    tab.click("Report")
    expect tab.texts(css(".headline")) == ["A → B"]
  })
}

test "nothing that a counter is sent has the other part, the sums or the repair" {
  play(() => {
    team = Team().on(blue_line())
    (anns, bos) = team.hand_in_both()
    team.correct(anns, part(1, 2, [(1_234, 0)] + front_doors[1..]))
    if each(true, false) { team.accept_crew([anns, bos]) }
    tab = team.bo.open_tab("/")
    tab.click(css(".row-link"))
    expect table_rows(tab, 3, within: sums_table) == ["A|0|0", "B|0|9", "C|5|0", "D|0|1"]
    for secret in ["\"ann\"", anns, ":1234", "missed_o"] {
      expect not tab.received_text().contains(secret)
    }
  })
}

test "Accept is stopped each time that another part changes or is replaced" {
  play(() => {
    team = Team().on(blue_line())
    (anns, bos) = team.hand_in_both()
    tab = team.pat.open_tab("/sheets/{anns}")
    team.correct(bos, part(2, 2, [(0, 0), (0, 3), (5, 0), (0, 1)]), by: team.bo)
    team.correct(bos, part(2, 2, back_doors), by: team.bo)
    press(tab, "Accept", pause: time_to_catch_up)
    expect tab.has_text(css("body"), "changed since") and team.status(anns) is :waiting

    team.withdraw(bos, by: team.bo)
    if each(true, false) {
      expect becomes_true(15s, () => tab.is_visible("Part 2 is missing."))
    }

    cys = team.hand_in(part(2, 2, back_doors), by: team.cy)
    press(tab, "Accept", pause: time_to_catch_up)
    expect team.status(anns) is :waiting
    press(tab, "Accept", pause: time_to_catch_up)
    expect [anns, bos, cys].map(id => team.status(id)) == [:accepted, :withdrawn, :accepted]
  })
}

test "a change that overtakes Accept stops it, and the planner is told which part it was" {
  play(() => {
    team = Team().on(blue_line())
    (anns, bos) = team.hand_in_both()
    tab = team.pat.open_tab("/sheets/{anns}")
    tab.set_network(:late_request(2s))
    tab.click("Accept")
    team.withdraw(bos, by: team.bo)
    expect becomes_true(10s, () => tab.has_text(css("body"), "Part 2 has been withdrawn since"))
  })
}

test "a missing or doubled part is named, and there's no repair or Accept until that's settled" {
  play(() => {
    team = Team().on(blue_line())
    anns = team.hand_in(part(1, 2, front_doors))
    bos = team.hand_in(part(2, 3, back_doors), by: team.bo)
    tab = team.pat.open_tab("/sheets/{anns}")
    expect tab.is_visible("Part 2 is missing.")
      and table_rows(tab, 2, within: parts_table)[0] == "A|6 / 0"
    expect tab.count(css(".findings, .profile")) == 0 and not tab.is_visible("Accept")

    team.correct(bos, part(2, 2, back_doors), by: team.bo)
    _ = team.hand_in(part(2, 2, front_doors), by: team.cy)
    tab.reload()
    expect tab.is_visible("Part 2 is doubled, with 2 sheets waiting.")
    expect table_rows(tab, 4, within: parts_table)[1] == "B|1 / 0|0 / 9|1 / 0"
    expect tab.count(css(".findings, .profile")) == 0 and not tab.is_visible("Accept")
    expect not tab.is_visible("Review the next sheet")

    tab.click(css("a", text: "Part 2: cy"))
    return_by_dialog(tab, "Bo counted those doors.")
    tab.click("Review the next sheet")
    tab.click("Accept")
    expect team.status(anns) is :accepted and team.status(bos) is :accepted
  })
}

test "a reopened part's counter isn't told why, and planners still see the first acceptance" {
  play(() => {
    team = Team().on(blue_line())
    (anns, bos) = team.hand_in_both()
    team.accept_crew([anns, bos])
    pat = team.pat.open_tab("/sheets/{bos}")
    return_by_dialog(pat, "Check B")
    expect team.bo.open_tab("/sheets/{bos}").is_visible("pat returned this sheet: Check B")

    ann = team.ann.open_tab("/")
    expect not ann.is_visible("Show returned sheets")
    ann.click(css(".row-link"))
    expect ann.is_visible("Waiting") and not ann.received_text().contains("Check B")
    expect ann.texts(css(".history p"))
      == ["pat reopened the trip", "pat accepted it", "ann handed in the original"]
    expect ann.texts(css(".history small")) == ["This part went back to waiting, as it was."]

    team.correct(bos, part(2, 2, [(0, 0), (0, 3), (2, 0), (0, 3)]), by: team.bo)
    pat.visit("/sheets/{anns}")
    pat.click("Accept")
    expect pat.texts(css(".history small")) == [
      "Part 1: ann, version 1",
      "Part 2: bo, version 2",
      "The sums needed no repair.",
      "This part went back to waiting, as it was.",
      "Part 1: ann, version 1",
      "Part 2: bo, version 1",
      "Repair: 2 missed boardings at B, and 1 missed exit at D",
    ]
    pat.click(css(".history a[href='/sheets/{bos}?version=1']"))
    expect table_rows(pat, 3, within: sums_table)[1] == "B|0|9" and pat.count(css(".findings")) == 0
  })
}

test "a planner with a part sees the trip, and is told why they can't review it" {
  play(() => {
    team = Team().on(blue_line())
    anns = team.hand_in(part(1, 2, front_doors))
    _ = team.hand_in(part(2, 2, back_doors), by: team.pat)
    tab = team.pat.open_tab("/sheets/{anns}")
    expect tab.texts(css(".crew a")) == ["Part 1: ann", "Part 2: pat"]
    expect tab.is_visible("2 missed boardings at B") and tab.is_visible("The parts added up")
    expect tab.has_text(css("aside"), "You counted part of this trip")
    expect not tab.is_visible("Accept") and not tab.is_visible("Return to counter")
  })
}

test "a crew of eight's sums and repair pass 2,000" {
  play(() => {
    team = Team().on(blue_line())
    full: [(Int, Int)] = [(2_000, 0), (0, 0), (0, 0), (0, 0)]
    ids = List.filled_by(8, i => team.hand_in(part(i + 1, 8, full), by: team.cy))
    tab = team.pat.open_tab("/sheets/{ids[5]}")
    expect tab.is_visible("16,000 missed exits at D") and tab.count(css(".parts th")) == 9
    tab.click("Accept")
    expect team.report() == (1, [16_000, 16_000, 16_000])
  })
}
