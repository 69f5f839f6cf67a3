// Counting a trip on the page.
import test_tabs { BrowserTab, css, wait }
import server/scenarios
import ./browsing { shown_sheet_id, start_counting }
import ./main { play }
import ./sample_trips { faulty, figures }
import ./team { Team }

with scenarios, test_tabs

test "a counter types a trip, sees its load as they go, and hands it in" {
  play(() => {
    team = Team()
    tab = start_counting(team)
    for i, stop in ["Harbor", "Market", "Museum", "College", "Airport"] {
      tab.type("On at {stop}", "{faulty[i].0}")
      tab.type("Off at {stop}", "{faulty[i].1}")
    }

    expect tab.texts(css(".load")) == ["4 aboard", "−1 aboard", "−3 aboard", "5 aboard", "2 aboard"]
    expect tab.is_visible("14 on, 12 off")
      and tab.is_visible("The trip ends with 2 people still aboard.")
    tab.click("Hand in")
    expect team.page(shown_sheet_id(tab)).versions[0].figures == figures(faulty)
  })
}

test "the way back has the stops in reverse, and the buttons tally but never go below zero" {
  play(() => {
    team = Team()
    tab = start_counting(team, tram: "Green to Harbor")
    expect tab.texts(css("li strong")) == ["Airport", "College", "Museum", "Market", "Harbor"]
    for _ in 0..3 { tab.click("One more on at Airport") }
    tab.click("One fewer on at Airport")
    tab.click("One fewer off at College")
    tab.click("One more off at Market")
    tab.click("Hand in")
    expect team.page(shown_sheet_id(tab)).versions[0].figures
      == figures([(2, 0), (0, 0), (0, 0), (0, 1), (0, 0)])
    expect tab.is_visible("1 missed exit at Harbor")
  })
}

test "a tap doesn't wipe a figure that has a stray key in it" {
  play(() => {
    tab = start_counting(Team())
    tab.type("On at Harbor", "17.")
    tab.click("One more on at Harbor")
    expect tab.value("On at Harbor") == "17." and tab.is_focused("On at Harbor")
  })
}

test "a tap changes a figure by one person, or else leaves what was typed" {
  play(() => {
    tab = start_counting(Team())
    for (typed, fewer, more) in [
      ("", "", "1"),
      ("0", "0", "1"),
      ("17", "16", "18"),
      ("2000", "1999", "2000"),
      ("2001", "2001", "2001"),
      ("-3", "-3", "-3"),
      ("1.5", "1.5", "1.5"),
      ("1 7x", "1 7x", "1 7x"),
    ] {
      for (button, expected) in [("fewer", fewer), ("more", more)] {
        tab.type("Off at Market", typed)
        tab.click("One {button} off at Market")
        expect tab.value("Off at Market") == expected
      }
    }
  })
}

test "a mistake is explained, and what was counted stays" {
  play(() => {
    tab = start_counting(Team())
    tab.type("On at Harbor", "7")
    tab.type("Off at Market", "-2")
    tab.click("Hand in")
    expect tab.is_visible("Enter a number from 0 to 2,000.")
    tab.type("Off at Market", "2")
    tab.type("Date", "2027-03-09")
    tab.click("Hand in")
    expect tab.is_visible("That day hasn't come yet.") and tab.value("On at Harbor") == "7"
  })
}

test "a count survives a tunnel, a reload and a look at another screen" {
  play(() => {
    team = Team()
    tab = start_counting(team)
    tab.set_network(:offline)
    tab.click("One more on at Harbor")
    wait(10m)
    tab.click("One more on at Harbor")
    tab.set_network(:ok)
    wait(5s)
    tab.reload()
    expect tab.value("On at Harbor") == "2"

    tab.click("Count")
    expect tab.has_text("Green to Airport", "Unfinished")
      and not tab.has_text("Green to Harbor", "Unfinished")
    tab.click("Green to Airport")
    tab.click("Hand in")
    expect team.page(shown_sheet_id(tab)).versions[0].figures.counts[0].ons == 2
  })
}

test "the next trip starts from zero, as does one that's started over" {
  play(() => {
    tab = start_counting(Team())
    tab.type("On at Harbor", "7")
    tab.click("Start over")
    tab.click("Clear")
    expect tab.value("On at Harbor") == "0"

    tab.type("Left the first stop at", "08:30")
    tab.type("On at Harbor", "5")
    tab.click("Hand in")
    tab.click("Count")
    tab.click("Green to Airport")
    expect tab.value("On at Harbor") == "0" and tab.value("Date") == "2027-03-01"
  })
}

test "Enter moves to the next figure, and doesn't hand the sheet in" {
  play(() => {
    tab = start_counting(Team())
    tab.press_in("Off at Harbor", "enter")
    expect tab.is_focused("On at Market")
    tab.press_in("Off at Airport", "enter")
    expect tab.is_focused("Note for the planner")
  })
}

test "Enter after the departure time goes on to the first figure" {
  play(() => {
    tab = start_counting(Team())
    tab.press_in("Left the first stop at", "enter")
    expect tab.address().starts_with("/count/") and tab.is_focused("On at Harbor")
  })
}

test "only the button hands a sheet in, and no Enter in a field does, when counting or correcting" {
  set_time_limit(2m)
  play(() => {
    team = Team()
    id = team.hand_in(figures(faulty))
    (address, button) =
      each((team.count_address(), "Hand in"), ("/sheets/{id}/correct", "Hand in again"))
    tab = team.ann.open_tab(address)
    tab.type("Left the first stop at", "08:30")
    var fields: List<Text> = ["Date", "Left the first stop at"]
    for stop in team.page(id).line.stops { fields.extend(["On at {stop}", "Off at {stop}"]) }
    expect tab.count(css("form input")) == fields.size

    for field in fields {
      for key in ["enter", "shift+enter", "ctrl+enter"] {
        tab.press_in(field, key)
        expect tab.address() == address
      }
    }

    tab.press_in(button, "enter")
    expect team.page(shown_sheet_id(tab)).versions.last()?.figures.departure.minute == 30
  })
}

test "a figure that's tapped is replaced by what's typed" {
  play(() => {
    tab = start_counting(Team())
    tab.click("On at Harbor")
    tab.press("5")
    expect tab.value("On at Harbor") == "5"
  })
}

// The last release without crews stored this, after 08:15 and 7 on at Harbor had been typed.
const count_before_crews: Str = embed "count_before_crews.json"

test "a count that was left unfinished before there were crews is still there" {
  play(() => {
    (team, key) = (Team(), "stet-draft/f15670ec-abe4-4296-b461-e52157b7b00e")
    tab = team.ann.open_tab("/count")
    tab.store(:unsent, key, count_before_crews.replace("LINE_ID", team.route.line_id))
    tab.reload()
    expect tab.has_text("Green to Airport", "Unfinished")
    tab.click("Green to Airport")
    tab.click("Hand in")
    expect team.page(shown_sheet_id(tab)).versions[0].figures
      == figures([(7, 0), (0, 0), (0, 0), (0, 0), (0, 0)])
  })
}
