// The date that a count gets. Each scene opens the form just before midnight on 1 March.
import test_tabs { BrowserTab, css, wait }
import time
import server/scenarios
import ./main { play }
import ./tram { Tram }

with scenarios, test_tabs

// Waits until this long after the midnight that begins 2 March.
fn wait_until(after_midnight: Duration) {
  midnight = time.parse("2027-03-02T00:00:00Z") else never
  wait(midnight + after_midnight - Clock.now())
}

fn open_form(tram: Tram) -> BrowserTab {
  tram.ann.open_tab("/count/{tram.team.route.line_id}/outbound")
}

// Returns the date that the sheet was saved with.
fn hand_in(tram: Tram, tab: BrowserTab) -> Text {
  tab.type("Left the first stop at", "08:00")
  tab.click("Hand in")
  id = tab.address().strip_prefix("/sheets/") else panic("no sheet is open")
  "{tram.team.page(id).versions[0].figures.date}"
}

test "a count is dated at its first tap, unless she has set the date" {
  set_time_limit(2m)
  play(() => {
    (field, entry, first_tap, date) = each(
      ("", "", 3s, "2027-03-02"),
      ("People counting", "2", 3s, "2027-03-02"),
      ("", "", -2s, "2027-03-01"),
      ("Date", "2027-02-27", 3s, "2027-02-27"),
    )
    tram = Tram()

    // The odd seconds keep the page's timers from falling between midnight and the tap.
    wait_until(-10m + 5s)
    tab = open_form(tram)
    wait_until(-9m)
    if field != "" { tab.type(field, entry) }
    wait_until(first_tap)
    tab.click("One more on at A")
    wait(1m)
    expect hand_in(tram, tab) == date
  })
}
