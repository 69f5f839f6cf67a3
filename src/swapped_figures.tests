// Figures that are swapped on a sheet's screen stop the next press, however someone came to it.
import test_tabs { BrowserTab, becomes_true, browser_only, css, wait }
import server/scenarios
import ./main { play }
import ./tram { Tram, part }

with scenarios, test_tabs

// These need 2 missed exits, and 3.
const original: [(Int, Int)] = [(11, 0), (0, 4), (0, 3), (0, 2)]
const corrected: [(Int, Int)] = [(31, 0), (0, 4), (0, 3), (0, 21)]

// The sheet that Pat opens, and the one of Bo's that may change. They're the same unless it's a
// crew.
data Case { tram: Tram, crew_size: Int, opened: Text, bos: Text }

fn Case.new(crew_size: Int) -> Case {
  tram = Tram()
  bos = tram.hand_in(tram.bo, part(crew_size, crew_size, original))
  if crew_size == 1 { return Case { tram, crew_size, opened: bos, bos } }
  Case { opened: tram.hand_in(tram.ann, part(1, 2, List.filled(4, (0, 0)))), tram, crew_size, bos }
}

fn Case.open(self) -> BrowserTab { @tram.pat.open_tab("/sheets/{@opened}") }

fn Case.correct(self) {
  @tram.correct(@tram.bo, @bos, part(@crew_size, @crew_size, corrected))
}

fn Case.is_accepted(self) -> Bool { @tram.status(@opened) is :accepted }

// A step waits for a slow reply, so an outage stands in for one.
fn go_back_slowly(tab: BrowserTab) {
  tab.set_network(:offline)
  tab.back()
  wait(1500ms)
}

fn wait_for_correction(tab: BrowserTab) {
  tab.set_network(:ok)
  expect becomes_true(15s, () => tab.is_visible("3 missed exits at D"))
}

fn says_changed(tab: BrowserTab) -> Bool { tab.has_text(css("body"), "changed") }

// The pause keeps a press from being taken for half of a double click.
fn press(tab: BrowserTab, button: Str) {
  wait(1s)
  tab.click(button)
}

test "after Back, a correction that takes the old figures' place stops one Accept" {
  play(() => {
    case = Case(each(1, 2))
    tab = case.open()
    tab.click("Report")
    case.correct()
    go_back_slowly(tab)
    expect tab.is_visible("2 missed exits at D")
    wait_for_correction(tab)
    wait(each(0s, 3s))
    tab.click("Accept")
    expect not case.is_accepted() and says_changed(tab)

    press(tab, "Accept")
    expect case.is_accepted() and tab.is_visible("Accepted repair")
    expect tab.is_visible("3 missed exits at D") and case.tram.report() == (1, [31, 27, 24])
  })
}

test "after Back, one press accepts a sheet that nobody has corrected" {
  play(() => {
    case = Case(each(1, 2))
    tab = case.open()
    tab.click("Report")
    go_back_slowly(tab)
    tab.set_network(:ok)
    wait(15s)
    tab.click("Accept")
    expect case.is_accepted()
  })
}

// Only a real browser drops a click on a button that has just been drawn under the pointer.
test "a mouse that rests on Accept as the figures are swapped is stopped just once" {
  browser_only()
  play(() => {
    case = Case(each(1, 2))
    tab = case.open()
    tab.click("Report")
    case.correct()
    go_back_slowly(tab)
    tab.hover("Accept")
    wait_for_correction(tab)
    tab.pointer_down()
    tab.pointer_up()
    expect not case.is_accepted() and says_changed(tab)
    press(tab, "Accept")
    expect case.is_accepted()
  })
}
