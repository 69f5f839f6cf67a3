// Reviewing and correcting a sheet on the page.
import test_tabs { css, wait }
import server/scenarios { becomes_true }
import /share/trip { Figures, Part }
import ./browsing { return_by_dialog }
import ./main { play }
import ./sample_trips { balanced, faulty, figures }
import ./sheet_page { SheetPage }
import ./team { Team }

with scenarios, test_tabs

test "a sheet is returned, corrected and accepted, and its original can still be seen" {
  play(() => {
    team = Team()
    id = team.hand_in(figures(faulty))
    (pat, ann) = (team.pat.open_tab("/sheets/{id}"), team.ann.open_tab("/sheets/{id}"))
    expect not ann.is_visible("Accept") and not pat.is_visible("Correct")
    return_by_dialog(pat, "Six off at Market?")
    expect becomes_true(15s, () => ann.is_visible("pat returned this sheet: Six off at Market?"))

    ann.click("Correct")
    ann.type("Off at Market", "2")
    ann.type("On at College", "8")
    ann.type("Left the first stop at", "08:20")
    ann.type("Note for the planner", "I misread my tally.")
    ann.click("Hand in again")
    pat.reload()
    expect pat.texts(css(".history small"))
      == ["Time: 08:15 → 08:20", "Off at Market: 6 → 2", "On at College: 9 → 8"]
    expect pat.is_visible("I misread my tally.") and pat.is_visible("5 missed exits at Airport")
    pat.click("Accept")
    expect pat.is_visible("Accepted repair") and not pat.is_visible("Accept")
    expect pat.texts(css(".history p")) == [
      "pat accepted it",
      "ann handed in version 2",
      "pat returned it",
      "ann handed in the original",
    ]

    pat.click("the original")
    expect pat.texts(css("h1")) == ["Green 08:15 to Airport"]
    expect pat.texts(css("tbody td:nth-child(3)")) == ["0", "6", "2", "1", "+5 3"]
    expect pat.is_visible("Proposed repair") and not pat.is_visible("Return to counter")
  })
}

test "a correction that overtakes Accept stops it, and the planner is told" {
  play(() => {
    team = Team()
    id = team.hand_in(figures(faulty))
    pat = team.pat.open_tab("/sheets/{id}")
    pat.set_network(:late_request(2s))
    pat.click("Accept")
    team.correct(id, figures(balanced))
    expect becomes_true(10s, () => pat.has_text(css("body"), "The counter has changed this sheet"))
    expect team.status(id) is :waiting
  })
}

test "Accept is stopped once if the figures have changed before the planner's eyes" {
  play(() => {
    team = Team()
    id = team.hand_in(figures(balanced))
    pat = team.pat.open_tab("/sheets/{id}")
    team.correct(id, figures(faulty))
    expect becomes_true(15s, () => pat.is_visible("Proposed repair"))
    pat.click("Accept")
    expect pat.has_text(css("body"), "changed since") and team.status(id) is :waiting
    pat.click("Accept")
    expect team.status(id) is :accepted
  })
}

test "a counter whose sheet is accepted while they correct it is told, and keeps their typing" {
  play(() => {
    team = Team()
    id = team.hand_in(figures(faulty))
    ann = team.ann.open_tab("/sheets/{id}/correct")
    ann.type("On at Harbor", "7")
    team.accept(id)
    ann.click("Hand in again")
    expect ann.is_visible("This sheet has been accepted. To change it, ask a planner to return it.")
    expect ann.value("On at Harbor") == "7" and team.page(id).versions.size == 1
  })
}

test "a counter withdraws a sheet, and hands it in again once though the reply is lost" {
  play(() => {
    team = Team()
    id = team.hand_in(figures(faulty))
    ann = team.ann.open_tab("/sheets/{id}")
    ann.click("Withdraw")
    ann.click("Withdraw it")
    expect ann.is_visible("Withdrawn") and ann.is_visible("ann withdrew it")
    ann.click("Correct")
    ann.set_network(:lost_reply(1))
    ann.click("Hand in again")
    wait(45s)
    expect ann.is_visible("Waiting")
      and ann.texts(css(".history small")) == ["The figures are the same."]
  })
}

test "a planner is led to the sheet that has waited longest, passing over their own" {
  play(() => {
    team = Team()
    _ = team.hand_in(figures(faulty, departure: "05:00"), by: team.pat)
    corrected = team.hand_in(figures(faulty, departure: "06:00"))
    (second, first) =
      (team.hand_in(figures(faulty)), team.hand_in(figures(faulty, departure: "07:00")))
    wait(1m)
    team.correct(corrected, figures(balanced, departure: "06:00"))

    pat = team.pat.open_tab("/sheets/{first}")
    for next in [second, corrected] {
      pat.click("Accept")
      pat.click("Review the next sheet")
      expect pat.address() == "/sheets/{next}"
    }

    pat.click("Accept")
    expect not pat.is_visible("Review the next sheet")
  })
}

test "a planner is shown the sheet that was accepted for the same trip, and another counter isn't" {
  play(() => {
    team = Team()
    (anns, bos) = (team.hand_in(figures(faulty)), team.hand_in(figures(balanced), by: team.bo))
    team.accept(anns)
    expect team.bo.send(Server.sheet_page.get(bos))
      is SheetPage { accepted_instead: none, next_to_review: none, .. }
    pat = team.pat.open_tab("/sheets/{bos}")
    pat.click("Another sheet")
    expect pat.address() == "/sheets/{anns}" and not pat.is_visible("Another sheet")
  })
}

test "a planner is told above Accept of another count that's waiting, and its counter isn't" {
  play(() => {
    team = Team()
    anns = team.hand_in(figures(balanced))
    pat = team.pat.open_tab("/sheets/{anns}")
    expect not pat.is_visible("Another count")

    rival = Figures { ..figures(faulty), part: Part { crew_size: each(1, 2) } }
    bos = team.hand_in(rival, by: team.bo)
    pat.reload()
    expect pat.texts(css("aside :is(.rival, button)")) == [
      "Another count of this trip is waiting, and only one can be accepted.",
      "Accept",
      "Return to counter",
    ]
    ann = team.ann.open_tab("/sheets/{anns}")
    expect not ann.is_visible("Another count") and not ann.received_text().contains(bos)

    for next in [bos, anns] {
      wait(1s)
      pat.click("Another count")
      expect pat.address() == "/sheets/{next}"
    }

    pat.click("Accept")
    expect team.status(anns) is :accepted and not pat.is_visible("Another count")
  })
}

test "each correction is compared with the version just before it" {
  play(() => {
    team = Team()
    id = team.hand_in(figures(faulty))
    team.correct(id, figures(faulty, date: "2027-02-28"))
    team.correct(id, figures(faulty, date: "2027-02-28", departure: "09:05"))
    expect team.pat.open_tab("/sheets/{id}").texts(css(".history small"))
      == ["Time: 08:15 → 09:05", "Date: Mon, Mar 1, 2027 → Sun, Feb 28, 2027"]
  })
}
