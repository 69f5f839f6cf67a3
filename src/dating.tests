// The date that a count gets and keeps, mostly when its form is opened just before midnight.
import random
import test_tabs { BrowserTab, css, open_blank_tab, wait }
import time
import server/scenarios
import ./browsing { shown_sheet_id, start_counting }
import ./main { play }
import ./sample_trips { blue_line, figures }
import ./team { Team }

with scenarios, test_tabs

// Waits until this long after the midnight that begins 2 March.
fn wait_until(after_midnight: Duration) {
  midnight = time.parse("2027-03-02T00:00:00Z") else never
  wait(midnight + after_midnight - Clock.now())
}

fn open_form(team: Team) -> BrowserTab { team.ann.open_tab(team.count_address()) }

// Returns the date that the sheet was saved with.
fn hand_in(team: Team, tab: BrowserTab) -> Text {
  tab.type("Left the first stop at", "08:00")
  tab.click("Hand in")
  "{team.page(shown_sheet_id(tab)).versions[0].figures.date}"
}

test "a count is dated at its first tap, unless she has set the date" {
  set_time_limit(2m)
  play(() => {
    (field, entry, first_tap, date) = each(
      ("", "", 3s, "2027-03-02"),
      ("People counting", "2", 3s, "2027-03-02"),
      ("", "", -2s, "2027-03-01"),
      ("Date", "2027-02-27", 3s, "2027-02-27"),
    )
    team = Team().on(blue_line())

    // The odd seconds keep the page's timers from falling between midnight and the tap.
    wait_until(-10m + 5s)
    tab = open_form(team)
    wait_until(-9m)
    if field != "" { tab.type(field, entry) }
    wait_until(first_tap)
    tab.click("One more on at A")
    wait(1m)
    expect hand_in(team, tab) == date
  })
}

// What she does before the count begins. `same_date` is setting the date that was offered.
type Preparation = nothing | crew | other_date | same_date | false_start

type Entry = tap | figure | zero | tap_and_undo | time | note

// Returns the date that she has set, if any.
fn prepare(tab: BrowserTab, preparation: Preparation, so_far: Text?) -> Text? {
  match preparation {
    :nothing => {}
    :crew => {
      tab.type("People counting", "2")
      tab.type("Your part", "Part 2 of 2")
    }
    :other_date | :same_date => {
      tab.type("Date", "2027-02-27")
      if preparation is :same_date { tab.type("Date", "2027-03-01") }
      return tab.value("Date")
    }
    :false_start => {
      tab.click("One more on at A")
      tab.click("Start over")
      tab.click("Clear")
      return none
    }
  }

  so_far
}

fn enter(tab: BrowserTab, entry: Entry) {
  match entry {
    :tap => tab.click("One more off at C")
    :figure => tab.type("On at B", "7")
    :zero => tab.type("On at A", "0")
    :time => tab.type("Left the first stop at", "00:05")
    :note => tab.type("Note for the planner", "rain")
    :tap_and_undo => for change in ["more", "fewer"] { tab.click("One {change} on at A") }
  }
}

// Returns false if the form has started afresh, since it held nothing to keep.
fn reload(tab: BrowserTab) -> Bool {
  wait(5s)
  was_kept = not tab.stored_keys(:unsent).filter(it => it.starts_with("stet-draft/")).is_empty()
  tab.reload()
  if tab.is_visible("Continue here") { tab.click("Continue here") }
  was_kept
}

test "whatever comes before it, the first figure, time or note dates a count" {
  set_time_limit(5m)
  play(() => {
    team = Team().on(blue_line())
    var dice = random.new(each(0..48))
    wait_until(-2m + 5s)
    tab = open_form(team)
    var own_date: Text? = none
    for _ in 0..2 {
      own_date = prepare(tab, Preparation.all[dice.below(5)], own_date)
    }

    // A phone may reload the page on either side of midnight.
    first_entry = [-2s, 3s, 1m][dice.below(3)]
    if dice.below(2) == 0 {
      wait_until(first_entry - 30s)
      if not reload(tab) and first_entry == 1m { own_date = none }
    }

    wait_until(first_entry)
    enter(tab, Entry.all[dice.below(6)])
    wait(30s)
    tab.click("One more on at B")
    if dice.below(2) == 0 { _ = reload(tab) }
    begun_on = if first_entry < 0s { "2027-03-01" } else { "2027-03-02" }
    expect hand_in(team, tab) == (own_date else begun_on)
  })
}

test "a count that's discarded takes its date with it" {
  set_time_limit(2m)
  play(() => {
    team = Team().on(blue_line())
    wait_until(-1m)
    tab = open_form(team)
    tab.type("Date", "2027-02-27")
    tab.type("Date", "2027-03-01")
    enter(tab, :tap)
    _ = reload(tab)
    tab.click("Discard")
    wait_until(3s)
    expect hand_in(team, tab) == "2027-03-02"
  })
}

test "the date is by the counter's own clock" {
  set_time_limit(2m)
  play(() => {
    team = Team().on(blue_line())
    open_blank_tab(browser: "phone").set_time_zone("Asia/Tokyo")
    wait_until(-9h - 5s)
    tab = team.ann.open_tab(team.count_address(), browser: "phone")
    wait_until(-9h + 3s)
    expect hand_in(team, tab) == "2027-03-02"
  })
}

test "a form that hasn't been begun goes on showing today's date, even with a crew chosen" {
  set_time_limit(2m)
  play(() => {
    team = Team().on(blue_line())
    wait_until(-1m)
    tab = open_form(team)
    tab.type("People counting", each("1", "2"))
    wait_until(15s)
    expect tab.value("Date") == "2027-03-02"
  })
}

test "a count that's started over the next day has that day's date" {
  set_time_limit(2m)
  play(() => {
    team = Team()
    wait_until(-5m)
    tab = start_counting(team)
    wait(10m)
    tab.click("Start over")
    tab.click("Clear")
    expect tab.value("Date") == "2027-03-02"
  })
}

test "however long the page has been open, a trip has the date on which its count began" {
  set_time_limit(2m)
  play(() => {
    team = Team()
    wait_until(-5m)
    tab = open_form(team)
    tab.set_network(:offline)

    // It's 23:55, so either of these waits passes midnight.
    (before, during) = (each(0m, 10m), each(0m, 10m))
    wait(before)
    tab.type("Left the first stop at", "08:15")
    tab.click("One more on at Harbor")
    wait(during)
    tab.set_network(:ok)
    tab.click("Hand in")
    date = if before == 0m { "2027-03-01" } else { "2027-03-02" }
    expect team.page(shown_sheet_id(tab)).versions[0].figures
      == figures([(1, 0), (0, 0), (0, 0), (0, 0), (0, 0)], date: date)
  })
}

test "a count that goes on past midnight keeps its date through a reload" {
  set_time_limit(2m)
  play(() => {
    team = Team()
    wait_until(-5m)
    tab = start_counting(team)
    wait(10m)
    tab.click("One more on at Harbor")
    wait(5s)
    tab.reload()
    tab.click("Continue here")
    wait(1m)
    expect tab.value("Date") == "2027-03-01" and tab.value("On at Harbor") == "1"
  })
}

test "a sheet that can't be sent stays on the phone, and is handed in the next day with its own date" {
  play(() => {
    team = Team()
    tab = start_counting(team)
    tab.type("On at Harbor", "7")
    tab.set_network(:offline)
    tab.click("Hand in")
    wait(1m)
    expect tab.has_text(css("body"), "can't be reached") and tab.value("On at Harbor") == "7"
    address = tab.address()
    tab.close()

    wait(24h)
    later = team.ann.open_tab(address)
    later.set_network(:ok)
    later.click("Continue here")
    later.click("Hand in")
    expect team.page(shown_sheet_id(later)).versions[0].figures
      == figures([(7, 0), (0, 0), (0, 0), (0, 0), (0, 0)])
  })
}
