// Whether the charts can be read. Only a real browser has a layout, so the tests that say
// `browser_only` need `stet test --browser`.
import test_tabs { BrowserTab, browser_only, css }
import server/scenarios
import ./lines { LineDetails }
import ./main { play }
import ./sample_trips { blue_line, figures, numbered_stops }
import ./team { Team }

with scenarios, test_tabs

fn team_with_stops(count: Int) -> Team {
  Team().on(LineDetails { ..blue_line(stops: numbered_stops(count)), capacity: 200 })
}

// Takes the load on each stretch.
fn trip_with(loads: [Int]) -> List<(Int, Int)> {
  List.filled_by(loads.size + 1, at => {
    change = (loads.get(at) else 0) - (if at == 0 { 0 } else { loads[at - 1] })
    (max(change, 0), max(-change, 0))
  })
}

// The fullest trip is from nothing to 24 people above the average, and the busiest average is 89.5.
fn open_report() -> BrowserTab {
  team = team_with_stops(16)
  quiet: [Int] = [10, 10, 10, 10, 10, 10, 10, 10, 10, 10, 10, 10, 10, 40, 85]
  full: [Int] = [10, 12, 14, 17, 20, 23, 26, 29, 32, 35, 38, 42, 58, 60, 94]
  team.accept(team.hand_in(figures(trip_with(quiet), departure: "07:00")))
  team.accept(team.hand_in(figures(trip_with(full), departure: "08:00")))
  team.pat.open_tab("/report")
}

test "the busiest stretch's label agrees with the headline, and no label is on a pale bar's top" {
  play(() => {
    tab = open_report()
    expect tab.texts(css(".stats dd"))[0] == "89.5" and tab.texts(css("text.figure"))[14] == "89.5"
    for at in 0..15 {
      label = tab.attribute(css("text.figure:nth-child({3 * at + 15})"), "y")?.to_float() else never
      edge = tab.attribute(css("rect.fullest:nth-child({3 * at + 13})"), "y")?.to_float() else never

      // A label's digits are in the 12 pixels above its y.
      expect edge >= label + 3.0 or edge <= label - 15.0
    }
  })
}

test "no average's label crosses an edge of a pale bar" {
  browser_only()
  play(() => {
    tab = open_report()
    tab.resize(each(360, 1280), 800)
    (labels, bars) =
      (tab.bounding_boxes(css("text.figure")), tab.bounding_boxes(css("rect.fullest")))
    for at, label in labels {
      bar = bars[at]
      expect bar.x <= label.x and label.x + label.width <= bar.x + bar.width
      expect label.y + label.height <= bar.y
        or (bar.y <= label.y and label.y + label.height <= bar.y + bar.height)
    }
  })
}

test "a chart says that it scrolls just when it does" {
  browser_only()
  play(() => {
    stop_count = each(5, 16)
    team = team_with_stops(stop_count)
    id = team.hand_in(figures(List.filled(stop_count - 3, (2, 0)) + [(0, 40), (9, 0), (0, 1)]))
    tab = team.pat.open_tab("/sheets/{id}")
    for width in [320, 390, 480, 1280] {
      tab.resize(width, 800)
      does_scroll = tab.overflows_horizontally(css(".profile"))
      expect does_scroll == (stop_count == 16 and width < 480)
      expect (tab.bounding_box(css(".scrolls")).height > 10.0) == does_scroll
      expect not tab.overflows_horizontally(css("html"))
    }
  })
}
