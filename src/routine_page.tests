// Accepting a page of routine trips from the list.
import test_tabs { BrowserTab, browser_only, css, wait }
import server/scenarios { becomes_true }
import /share/trip { Route }
import ./browsing { departures, marked_routine, return_by_dialog }
import ./main { play }
import ./sample_trips { front_doors, matching_doors, part, single }
import ./sheets
import ./tram { Tram }

with scenarios, test_tabs

fn button(tab: BrowserTab) -> List<Text> { tab.texts(css(".offer button")) }

// Each trip in the confirmation, as its tram, its day and counters, and its repair.
fn listed(tab: BrowserTab) -> List<Text> {
  tab.texts(css("dialog li > *")).chunks(3).map(lines => lines.join("|"))
}

fn search(tab: BrowserTab, words: Str) {
  tab.type(css("input[type=search]"), words)
  wait(1s)
}

fn hand_in_thirty(tram: Tram) {
  for minute in 0..30 {
    _ = tram.hand_in(tram.ann, single("10:{minute.zero_pad(2)}"))
  }
}

test "the button lists the routine trips, and accepts just those once that's confirmed" {
  play(() => {
    tram = Tram()
    ids = tram.hand_in_four()
    tab = tram.pat.open_tab("/")
    tab.click("Accept 3 routine trips")
    expect listed(tab) == [
      "Blue 08:30 to D|Mon, Jan 4, 2027, counted by bo|1 missed boarding at B",
      "Blue 08:10 to D|Mon, Jan 4, 2027, counted by ann|2 missed exits at D",
      "Blue 08:00 to D|Mon, Jan 4, 2027, counted by ann|No repair needed",
    ]
    expect not tab.has_text(css("dialog"), "leaves out")
    if each(true, false) { tab.click("Cancel") } else { tab.press("escape") }
    expect listed(tab).is_empty() and ids.all(id => tram.status(id) is :waiting)

    tab.click("Accept 3 routine trips")
    tab.click("Accept")
    expect tab.is_visible("3 trips were accepted.") and tab.address() == "/"
    expect departures(tab) == ["08:20"] and button(tab).is_empty() and listed(tab).is_empty()
    tab.click("Report")
    expect tab.texts(css("text.figure")) == ["10.3", "4.3", "4.0"] and tram.report().0 == 3

    tab.visit("/sheets/{ids[2]}")
    tab.click("Accept")
    expect tram.report().0 == 4
  })
}

test "a search narrows the button, and the trip that it accepts can be returned" {
  play(() => {
    tram = Tram()
    ids = tram.hand_in_four()
    tab = tram.pat.open_tab("/")
    search(tab, "Bo")
    tab.click("Accept 1 routine trip")
    tab.click("Accept")
    expect tab.is_visible("1 trip was accepted.")
      and ids[..3].all(id => tram.status(id) is :waiting)

    tab.visit("/sheets/{ids[3]}")
    expect tab.texts(css(".history p")) == ["pat accepted it", "bo handed in the original"]
    expect tab.is_visible("Accepted repair") and tab.is_visible("1 missed boarding at B")
    return_by_dialog(tab, "Check B")
    expect tram.status(ids[3]) is :returned and tram.report().0 == 0
  })
}

test "only a planner's Waiting tab has the button" {
  play(() => {
    tram = Tram()
    _ = tram.hand_in_four()
    expect button(tram.ann.open_tab("/?pile=waiting")).is_empty()
    tab = tram.pat.open_tab("/?pile=everything")
    expect button(tab).is_empty()
    tab.click("Waiting 4")
    expect button(tab) == ["Accept 3 routine trips"]
  })
}

test "a crew is one trip, and one of its rows brings in all of it" {
  play(() => {
    tram = Tram()
    crew = tram.hand_in_routine_crew()
    tab = tram.pat.open_tab("/")
    expect marked_routine(tab).size == 2 and button(tab) == ["Accept 1 routine trip"]
    search(tab, "Bo")
    expect departures(tab) == ["09:00"]
    tab.click("Accept 1 routine trip")
    expect listed(tab) == ["Blue 09:00 to D|Mon, Jan 4, 2027, counted by ann, bo|No repair needed"]
    tab.click("Accept")
    expect tab.is_visible("1 trip was accepted.")
    expect crew.all(id => tram.status(id) is :accepted) and tram.report() == (1, [6, 4, 4])
  })
}

test "one confirmation accepts just the page that's showing" {
  play(() => {
    tram = Tram()
    hand_in_thirty(tram)
    (address, left) =
      each(("/", "10:04 10:03 10:02 10:01 10:00"), ("/?sort=date", "10:25 10:26 10:27 10:28 10:29"))
    expect button(tram.pat.open_tab("/?page=2")) == ["Accept 5 routine trips"]
    tab = tram.pat.open_tab(address)
    tab.click("Accept 25 routine trips")
    tab.click("Accept")
    expect tab.is_visible("25 trips were accepted.") and tab.address() == address
    expect departures(tab).join(" ") == left and button(tab) == ["Accept 5 routine trips"]
  })
}

test "a repair on the way back is listed under the stops that it's at" {
  play(() => {
    tram = Tram()
    way_back = Route { ..tram.team.route, direction: :inbound }
    _ = tram.ann.send(Server.sheets.hand_in(way_back, single("08:00", pairs: [
      (10, 0), (0, 11), (6, 0), (0, 5),
    ])))
    tab = tram.pat.open_tab("/")
    tab.click("Accept 1 routine trip")
    expect listed(tab) == [
      "Blue 08:00 to A|Mon, Jan 4, 2027, counted by ann|1 missed boarding at C, and 1 missed exit at A",
    ]
  })
}

test "the button leaves out what the planner counted, and a second count of a trip" {
  play(() => {
    tram = Tram()
    _ = tram.hand_in(tram.pat, single("07:00"))
    _ = tram.hand_in(tram.ann, part(1, 2, front_doors))
    _ = tram.hand_in(tram.pat, part(2, 2, matching_doors))
    tram.team.accept(tram.hand_in(tram.bo, single("09:00")))
    (anns, bos) = (tram.hand_in(tram.ann, single("09:00")), tram.hand_in(tram.bo, single("10:00")))
    tab = tram.pat.open_tab("/")
    tab.click("Accept 1 routine trip")
    expect listed(tab) == ["Blue 10:00 to D|Mon, Jan 4, 2027, counted by bo|No repair needed"]
    expect tab.has_text(css("dialog"), "This leaves out 4 routine sheets on this page.")
    tab.click("Accept")
    expect tram.status(bos) is :accepted and tram.status(anns) is :waiting
    expect marked_routine(tab) == ["09:00", "08:00", "08:00", "07:00"] and button(tab).is_empty()
  })
}

test "nothing that's handed in or changed while the question is open is accepted" {
  play(() => {
    tram = Tram()
    ids = tram.hand_in_four()
    tab = tram.pat.open_tab("/")
    tab.click("Accept 3 routine trips")
    first_look = listed(tab)
    tram.correct(tram.ann, ids[1], single("08:10"))
    late = tram.hand_in(tram.cy, single("08:40"))
    expect becomes_true(15s, () => button(tab) == ["Accept 4 routine trips"])
    expect listed(tab) == first_look
    tab.click("Accept")
    expect tab.is_visible(
      "2 trips were accepted. 1 was left out, since something had changed meanwhile."
    )
    expect (ids + [late]).filter(id => tram.status(id) is :accepted) == [ids[0], ids[3]]
  })
}

test "the planner is told the true number, whatever the network does" {
  play(() => {
    tram = Tram()
    _ = tram.hand_in_four()
    tab = tram.pat.open_tab("/")
    tab.click("Accept 3 routine trips")
    tab.set_network(each(:lost_request(1), :lost_reply(1), :repeat(5s)))
    tab.click("Accept")
    expect becomes_true(45s, () => tab.is_visible("3 trips were accepted."))
    wait(10s)
    expect tram.report().0 == 3
  })
}

test "a planner who closes the question after confirming is still told" {
  play(() => {
    tram = Tram()
    _ = tram.hand_in_four()
    tab = tram.pat.open_tab("/")
    tab.click("Accept 3 routine trips")
    tab.set_network(:late_request(2s))
    tab.click("Accept")
    tab.press("escape")
    expect becomes_true(10s, () => tab.is_visible("3 trips were accepted."))
  })
}

test "a full page's question fits a phone, with its buttons in sight" {
  browser_only()
  play(() => {
    tram = Tram()
    hand_in_thirty(tram)
    _ = tram.hand_in(tram.pat, single("11:00"))
    tab = tram.pat.open_tab("/")
    (width, height) = each((320, 568), (390, 800), (740, 360))
    tab.resize(width, height)
    tab.click("Accept 24 routine trips")
    frame = tab.bounding_box(css("dialog"))
    expect 0.0 <= frame.y and frame.y + frame.height <= F64(height)
    for target in ["dialog h2", "dialog footer"] {
      box = tab.bounding_box(css(target))
      expect frame.y <= box.y and box.y + box.height <= frame.y + frame.height
    }

    expect not tab.overflows_horizontally(css("html"))
      and not tab.overflows_horizontally(css("dialog .trips"))
  })
}
