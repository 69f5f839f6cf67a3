// What a sheet's screen shows, compared with answers that were worked out by hand.
import test_tabs { BrowserTab, css }
import server/scenarios
import ./browsing { table_rows }
import ./main { play }
import ./sample_trips { balanced, faulty, figures }
import ./team { Team }

with scenarios, test_tabs

fn open_sheet(pairs: [(Int, Int)]) -> BrowserTab {
  team = Team()
  team.ann.open_tab("/sheets/{team.hand_in(figures(pairs))}")
}

fn measures(tab: BrowserTab, bar: Str) -> (F64, F64) {
  read = (tab.attribute(css(bar), "y"), tab.attribute(css(bar), "height"))
  (read.0?.to_float() else panic("no y"), read.1?.to_float() else panic("no height"))
}

test "a faulty sheet shows its faults, and its repair beside the counted figures" {
  play(() => {
    tab = open_sheet(faulty)
    expect tab.texts(css("h1")) == ["Green 08:15 to Airport"]
    expect tab.is_visible("Mon, Mar 1, 2027, counted by ann")
    expect tab.texts(css(".findings li")) == [
      "The load drops to −1 at Market, and later to −3.",
      "The trip ends with 2 people still aboard.",
      "3 missed boardings at Market",
      "5 missed exits at Airport",
    ]
    expect tab.has_text(css("aside"), "This is a large repair.")
    expect tab.texts(css(".stats dd")) == ["14", "12", "8", "With the repair"]
    expect table_rows(tab, 5) == [
      "Harbor|4|0|4|4",
      "Market|+3 1|6|−1|2",
      "Museum|0|2|−3|0",
      "College|9|1|5|8",
      "Airport|0|+5 3|2|0",
    ]
  })
}

test "the chart draws the counted loads to scale, with the repair on top" {
  play(() => {
    tab = open_sheet(faulty)
    expect tab.texts(css(".profile .stop")) == ["Harbor", "Market", "Museum", "College", "Airport"]
    expect tab.texts(css("text.counted")) == ["4"]
    expect tab.texts(css("text.fault")) == ["−1", "−3", "2"]
    expect tab.texts(css("text.added")) == ["2", "0", "8"]
    expect tab.texts(css(".marker[x='20%']")) == ["+3 on"]
    expect tab.texts(css(".marker[x='80%']")) == ["+5 off"]

    // The scale runs from 8 down to -3, in the 180 pixels below y = 50.
    for (bar, top, people) in [
      ("rect.counted[x^='0.8']", 4.0, 4.0),
      ("rect.fault[x^='40.']", 0.0, 3.0),
      ("rect.added[x^='20.']", 2.0, 2.0),
      ("rect.added[x^='60.']", 8.0, 3.0),
    ] {
      (y, height) = measures(tab, bar)
      expect (y - (50.0 + (8.0 - top) * 180.0 / 11.0)).abs() < 0.01
      expect (height - people * 180.0 / 11.0).abs() < 0.01
    }
  })
}

test "a sheet that adds up has no repair" {
  play(() => {
    tab = open_sheet(balanced)
    expect tab.texts(css(".findings li"))
      == ["The load never goes below zero, and the tram ends empty."]
    expect tab.texts(css("text.counted")) == ["10", "14", "9", "6", "0"]
    expect tab.count(css("rect.added, rect.fault, .marker, ins")) == 0
  })
}

test "a small shortfall at the last stop isn't called large, and an overfull tram is pointed out" {
  play(() => {
    tab = open_sheet([(41, 0), (0, 0), (0, 0), (0, 0), (0, 42)])
    expect tab.texts(css(".findings li")) == [
      "The load drops to −1 at Airport.",
      "In all, 1 more got off than got on.",
      "1 missed boarding at Airport",
    ]
    expect not tab.has_text(css("aside"), "large repair")
    expect tab.has_text(css("aside"), "So no stretch's load changes.")
    expect tab.is_visible("There's only room for 40")
  })
}
