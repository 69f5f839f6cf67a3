// Accepting a page of routine trips from the list.
import test_tabs { BrowserTab, browser_only, css, wait }
import server/scenarios { becomes_true }
import ./browsing { departures, marked_routine, return_by_dialog }
import ./main { play }
import ./people { id_of }
import ./sample_trips { blue_line, front_doors, matching_doors, part, single }
import ./team { Team }

with scenarios, test_tabs

fn button(tab: BrowserTab) -> List<Text> { tab.texts(css(".offer button")) }

// Each trip in the confirmation, as its tram, its day and counters, and its repair.
fn listed(tab: BrowserTab) -> List<Text> {
  tab.texts(css("dialog li > *")).chunks(3).map(lines => lines.join("|"))
}

fn search(tab: BrowserTab, words: Str) {
  tab.type(css("input[type=search]"), words)
  wait(1s)
}

fn hand_in_thirty(team: Team) {
  for minute in 0..30 { _ = team.hand_in(single("10:{minute.zero_pad(2)}")) }
}

test "the button lists the routine trips, and accepts just those once that's confirmed" {
  play(() => {
    team = Team().on(blue_line())
    ids = team.hand_in_four()
    tab = team.pat.open_tab("/")
    tab.click("Accept 3 routine trips")
    expect listed(tab) == [
      "Blue 08:30 to D|Mon, Jan 4, 2027, counted by bo|1 missed boarding at B",
      "Blue 08:10 to D|Mon, Jan 4, 2027, counted by ann|2 missed exits at D",
      "Blue 08:00 to D|Mon, Jan 4, 2027, counted by ann|No repair needed",
    ]
    expect not tab.has_text(css("dialog"), "leaves out")
    if each(true, false) { tab.click("Cancel") } else { tab.press("escape") }
    expect listed(tab).is_empty() and ids.all(id => team.status(id) is :waiting)

    tab.click("Accept 3 routine trips")
    tab.click("Accept")
    expect tab.is_visible("3 trips were accepted.") and tab.address() == "/"
    expect departures(tab) == ["08:20"] and button(tab).is_empty() and listed(tab).is_empty()
    tab.click("Report")
    expect tab.texts(css("text.figure")) == ["10.3", "4.3", "4.0"] and team.report().0 == 3

    tab.visit("/sheets/{ids[2]}")
    tab.click("Accept")
    expect team.report().0 == 4
  })
}

test "a search narrows the button, and the trip that it accepts can be returned" {
  play(() => {
    team = Team().on(blue_line())
    ids = team.hand_in_four()
    tab = team.pat.open_tab("/")
    search(tab, "Bo")
    tab.click("Accept 1 routine trip")
    tab.click("Accept")
    expect tab.is_visible("1 trip was accepted.")
      and ids[..3].all(id => team.status(id) is :waiting)

    tab.visit("/sheets/{ids[3]}")
    expect tab.texts(css(".history p")) == ["pat accepted it", "bo handed in the original"]
    expect tab.is_visible("Accepted repair") and tab.is_visible("1 missed boarding at B")
    return_by_dialog(tab, "Check B")
    expect team.status(ids[3]) is :returned and team.report().0 == 0
  })
}

test "only a planner's Waiting tab has the button" {
  play(() => {
    team = Team().on(blue_line())
    _ = team.hand_in_four()
    expect button(team.ann.open_tab("/?pile=waiting")).is_empty()
    tab = team.pat.open_tab("/?pile=everything")
    expect button(tab).is_empty()
    tab.click("Waiting 4")
    expect button(tab) == ["Accept 3 routine trips"]
  })
}

test "a crew is one trip, and one of its rows brings in all of it" {
  play(() => {
    team = Team().on(blue_line())
    crew = team.hand_in_routine_crew()
    tab = team.pat.open_tab("/")
    expect marked_routine(tab).size == 2 and button(tab) == ["Accept 1 routine trip"]
    search(tab, "Bo")
    expect departures(tab) == ["09:00"]
    tab.click("Accept 1 routine trip")
    expect listed(tab) == ["Blue 09:00 to D|Mon, Jan 4, 2027, counted by ann, bo|No repair needed"]
    tab.click("Accept")
    expect tab.is_visible("1 trip was accepted.")
    expect crew.all(id => team.status(id) is :accepted) and team.report() == (1, [6, 4, 4])
  })
}

test "one confirmation accepts just the page that's showing" {
  play(() => {
    team = Team().on(blue_line())
    hand_in_thirty(team)
    (address, left) =
      each(("/", "10:04 10:03 10:02 10:01 10:00"), ("/?sort=date", "10:25 10:26 10:27 10:28 10:29"))
    expect button(team.pat.open_tab("/?page=2")) == ["Accept 5 routine trips"]
    tab = team.pat.open_tab(address)
    tab.click("Accept 25 routine trips")
    tab.click("Accept")
    expect tab.is_visible("25 trips were accepted.") and tab.address() == address
    expect departures(tab).join(" ") == left and button(tab) == ["Accept 5 routine trips"]
  })
}

test "a repair on the way back is listed under the stops that it's at" {
  play(() => {
    team = Team().on(blue_line())
    _ = team.way_back().hand_in(single("08:00", pairs: [(10, 0), (0, 11), (6, 0), (0, 5)]))
    tab = team.pat.open_tab("/")
    tab.click("Accept 1 routine trip")
    expect listed(tab) == [
      "Blue 08:00 to A|Mon, Jan 4, 2027, counted by ann|1 missed boarding at C, and 1 missed exit at A",
    ]
  })
}

test "the button leaves out what the planner counted, and a second count of a trip" {
  play(() => {
    team = Team().on(blue_line())
    _ = team.hand_in(single("07:00"), by: team.pat)
    _ = team.hand_in(part(1, 2, front_doors))
    _ = team.hand_in(part(2, 2, matching_doors), by: team.pat)
    team.accept(team.hand_in(single("09:00"), by: team.bo))
    (anns, bos) = (team.hand_in(single("09:00")), team.hand_in(single("10:00"), by: team.bo))
    tab = team.pat.open_tab("/")
    tab.click("Accept 1 routine trip")
    expect listed(tab) == ["Blue 10:00 to D|Mon, Jan 4, 2027, counted by bo|No repair needed"]
    expect tab.has_text(css("dialog"), "This leaves out 4 routine sheets on this page.")
    tab.click("Accept")
    expect team.status(bos) is :accepted and team.status(anns) is :waiting
    expect marked_routine(tab) == ["09:00", "08:00", "08:00", "07:00"] and button(tab).is_empty()
  })
}

test "nothing that's handed in or changed while the question is open is accepted" {
  play(() => {
    team = Team().on(blue_line())
    ids = team.hand_in_four()
    tab = team.pat.open_tab("/")
    tab.click("Accept 3 routine trips")
    first_look = listed(tab)
    team.correct(ids[1], single("08:10"))
    late = team.hand_in(single("08:40"), by: team.cy)
    expect becomes_true(15s, () => button(tab) == ["Accept 4 routine trips"])
    expect listed(tab) == first_look
    tab.click("Accept")
    expect tab.is_visible(
      "2 trips were accepted. 1 was left out, since something had changed meanwhile."
    )
    expect (ids + [late]).filter(id => team.status(id) is :accepted) == [ids[0], ids[3]]
  })
}

test "the planner is told the true number, whatever the network does" {
  play(() => {
    team = Team().on(blue_line())
    _ = team.hand_in_four()
    tab = team.pat.open_tab("/")
    tab.click("Accept 3 routine trips")
    tab.set_network(each(:lost_request(1), :lost_reply(1), :repeat(5s)))
    tab.click("Accept")
    expect becomes_true(45s, () => tab.is_visible("3 trips were accepted."))
    wait(10s)
    expect team.report().0 == 3
  })
}

test "a planner who closes the question after confirming is still told" {
  play(() => {
    team = Team().on(blue_line())
    _ = team.hand_in_four()
    tab = team.pat.open_tab("/")
    tab.click("Accept 3 routine trips")
    tab.set_network(:late_request(2s))
    tab.click("Accept")
    tab.press("escape")
    expect becomes_true(10s, () => tab.is_visible("3 trips were accepted."))
  })
}

test "a full page's question fits a phone, with its buttons in sight" {
  browser_only()
  play(() => {
    team = Team().on(blue_line())
    hand_in_thirty(team)
    _ = team.hand_in(single("11:00"), by: team.pat)
    tab = team.pat.open_tab("/")
    (width, height) = each((320, 568), (390, 800), (740, 360))
    tab.resize(width, height)
    tab.click("Accept 24 routine trips")
    frame = tab.bounding_box(css("dialog"))
    expect 0.0 <= frame.y and frame.y + frame.height <= F64(height)
    for target in ["dialog h2", "dialog footer"] {
      box = tab.bounding_box(css(target))
      expect frame.y <= box.y and box.y + box.height <= frame.y + frame.height
    }

    expect not tab.overflows_horizontally(css("html"))
      and not tab.overflows_horizontally(css("dialog .trips"))
  })
}

fn accept_the_only_routine_trip(team: Team) {
  tab = team.pat.open_tab("/")
  tab.click("Accept 1 routine trip")
  tab.click("Accept")
  expect tab.is_visible("1 trip was accepted.")
}

test "a part that's handed in as a single sheet is a rival count, until it's corrected" {
  play(() => {
    team = Team().on(blue_line())
    anns = team.hand_in(single("08:00", pairs: front_doors))
    bos = team.hand_in(part(2, 2, matching_doors), by: team.bo)
    screens = [anns, bos].map(id => team.pat.open_tab("/sheets/{id}"))
    expect screens.map(tab => tab.attribute(css(".rival a"), "href") else "")
      == ["/sheets/{bos}", "/sheets/{anns}"]
    expect screens[1].is_visible("Part 1 is missing.")
    expect marked_routine(team.pat.open_tab("/")).is_empty()

    team.correct(anns, part(1, 2, front_doors))
    for tab in screens {
      tab.reload()
      expect not tab.is_visible("Another count")
    }

    accept_the_only_routine_trip(team)
    expect team.report() == (1, [6, 4, 4])
  })
}

test "a reopened trip is routine again once another sheet takes its returned part's place" {
  play(() => {
    team = Team().on(blue_line())
    back = part(2, 2, matching_doors)
    (anns, bos) = (team.hand_in(part(1, 2, front_doors)), team.hand_in(back, by: team.bo))
    accept_the_only_routine_trip(team)
    team.send_back(bos)
    _ = team.hand_in(back, by: team.cy)
    expect marked_routine(team.pat.open_tab("/")) == ["08:00", "08:00"]

    accept_the_only_routine_trip(team)
    expect team.report() == (1, [6, 4, 4]) and team.status(bos) is :returned
    expect team.pat.open_tab("/sheets/{anns}").texts(css(".history p")) == [
      "pat accepted it",
      "pat reopened the trip",
      "pat accepted it",
      "ann handed in the original",
    ]
  })
}

test "a disabled counter's trip is routine" {
  play(() => {
    team = Team().on(blue_line())
    cys = team.hand_in(single("08:00"), by: team.cy)
    team.pat.send(Server.people.set_disabled(id_of(team.pat, "cy"), true))
    expect marked_routine(team.pat.open_tab("/")) == ["08:00"]
    accept_the_only_routine_trip(team)
    expect team.status(cys) is :accepted
  })
}
