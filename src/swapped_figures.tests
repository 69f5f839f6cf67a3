// Figures that are swapped on a sheet's screen stop the next press, however someone came to it.
import test_tabs { BrowserTab, becomes_true, browser_only, css, wait }
import server/scenarios
import ./account { signed_in }
import ./browsing { press }
import ./main { play }
import ./sample_trips { blue_line, part }
import ./team { Team }

with scenarios, test_tabs

// These need 2 missed exits, and 3.
const original: [(Int, Int)] = [(11, 0), (0, 4), (0, 3), (0, 2)]
const corrected: [(Int, Int)] = [(31, 0), (0, 4), (0, 3), (0, 21)]

// The sheet that Pat opens, and the one of Bo's that may change. They're the same unless it's a
// crew.
data Case { team: Team, crew_size: Int, opened: Text, bos: Text }

fn Case.new(crew_size: Int) -> Case {
  team = Team().on(blue_line())
  bos = team.hand_in(part(crew_size, crew_size, original), by: team.bo)
  if crew_size == 1 { return Case { team, crew_size, opened: bos, bos } }
  Case { opened: team.hand_in(part(1, 2, List.filled(4, (0, 0)))), team, crew_size, bos }
}

fn Case.open(self) -> BrowserTab { @team.pat.open_tab("/sheets/{@opened}") }

fn Case.correct(self) {
  @team.correct(@bos, part(@crew_size, @crew_size, corrected), by: @team.bo)
}

fn Case.is_accepted(self) -> Bool { @team.status(@opened) is :accepted }

// A step waits for a slow reply, so an outage stands in for one.
fn go_back_slowly(tab: BrowserTab) {
  tab.set_network(:offline)
  tab.back()
  wait(1500ms)
}

fn wait_for_correction(tab: BrowserTab) {
  tab.set_network(:ok)
  expect becomes_true(15s, () => tab.is_visible("3 missed exits at D"))
}

fn says_changed(tab: BrowserTab) -> Bool { tab.has_text(css("body"), "changed") }

test "after Back, a correction that takes the old figures' place stops one Accept" {
  play(() => {
    case = Case(each(1, 2))
    tab = case.open()
    tab.click("Report")
    case.correct()
    go_back_slowly(tab)
    expect tab.is_visible("2 missed exits at D")
    wait_for_correction(tab)
    wait(each(0s, 3s))
    tab.click("Accept")
    expect not case.is_accepted() and says_changed(tab)

    press(tab, "Accept")
    expect case.is_accepted() and tab.is_visible("Accepted repair")
    expect tab.is_visible("3 missed exits at D") and case.team.report() == (1, [31, 27, 24])
  })
}

test "after Back, one press accepts a sheet that nobody has corrected" {
  play(() => {
    case = Case(each(1, 2))
    tab = case.open()
    tab.click("Report")
    go_back_slowly(tab)
    tab.set_network(:ok)
    wait(15s)
    tab.click("Accept")
    expect case.is_accepted()
  })
}

test "a double click is one press, so it's stopped" {
  play(() => {
    case = Case(each(1, 2))
    tab = case.open()
    case.correct()
    wait_for_correction(tab)
    wait(1s)
    tab.double_click("Accept")
    expect not case.is_accepted() and says_changed(tab)
  })
}

// Only a real browser drops a click on a button that has just been drawn under the pointer.
test "a mouse that rests on Accept as the figures are swapped is stopped just once" {
  browser_only()
  play(() => {
    case = Case(each(1, 2))
    tab = case.open()
    tab.click("Report")
    case.correct()
    go_back_slowly(tab)
    tab.hover("Accept")
    wait_for_correction(tab)
    tab.pointer_down()
    tab.pointer_up()
    expect not case.is_accepted() and says_changed(tab)
    press(tab, "Accept")
    expect case.is_accepted()
  })
}

// How Pat spends the time in which the sheet may change, and comes to it again.
type Way = stay | hidden_tab | outage | back | forward | back_twice | link | reload

// With `resubmitted`, Bo's sheet is returned before Pat opens it, so the change brings Accept.
type Change = nothing | corrected | resubmitted | replaced

fn Case.change(self, change: Change) {
  match change {
    :nothing => {}
    :replaced if @crew_size > 1 => {
      @team.withdraw(@bos, by: @team.bo)
      _ = @team.hand_in(part(2, 2, corrected), by: @team.cy)
    }
    else => @correct()
  }
}

fn leave(tab: BrowserTab, way: Way) {
  match way {
    :stay | :reload => {}
    :hidden_tab => tab.hide()
    :outage => tab.set_network(:offline)
    :forward => tab.back()
    :back | :back_twice | :link => tab.click("Sheets")
  }
}

// Returns with the first figures on the screen, which may be out of date.
fn come_again(tab: BrowserTab, way: Way, id: Str) {
  match way {
    :stay | :outage => {}
    :reload => tab.reload()
    :link => tab.click(css("a[href='/sheets/{id}']"))
    :back | :back_twice => go_back_slowly(tab)
    :hidden_tab => tab.show()
    :forward => {
      tab.set_network(:offline)
      tab.forward()
    }
  }
}

fn figures_on(tab: BrowserTab) -> List<Text> { tab.texts(css(".figures td")) }

test "however a planner comes to a sheet, a press is stopped just if figures were swapped" {
  set_time_limit(5m)
  play(() => {
    (case, way, change) = (Case(each(1, 2)), Way.all[each(0..8)], Change.all[each(0..4)])
    if change is :resubmitted { case.team.send_back(case.bos) }
    tab = case.team.pat.open_tab("/?pile=everything")
    tab.click(css("a[href='/sheets/{case.opened}']"))
    var first_read = figures_on(tab)
    leave(tab, way)
    case.change(change)
    come_again(tab, way, case.opened)
    if way is :link | :reload { first_read = figures_on(tab) }
    tab.set_network(:ok)
    wait(15s)
    if way is :back_twice {
      tab.forward()
      tab.back()
    }

    // A missing part that arrives takes the place of no figures.
    is_addition = change is :resubmitted and case.crew_size > 1
    if figures_on(tab) != first_read and not is_addition {
      press(tab, "Accept")
      expect not case.is_accepted() and says_changed(tab)
    }

    press(tab, "Accept")
    expect case.team.report() == (1, if change is :nothing { [11, 7, 4] } else { [31, 27, 24] })
  })
}

test "after Back, a change stops a return and a withdrawal too" {
  play(() => {
    (case, is_planner) = (Case(1), each(true, false))
    tab = (if is_planner { case.team.pat } else { case.team.bo }).open_tab("/sheets/{case.bos}")
    tab.click("Sheets")
    case.correct()
    go_back_slowly(tab)
    wait_for_correction(tab)
    if is_planner {
      press(tab, "Return to counter")
      tab.type("What should the counter look at?", "Check D")
    }

    for goes_through in [false, true] {
      if not is_planner { press(tab, "Withdraw") }
      press(tab, if is_planner { "Return it" } else { "Withdraw it" })
      expect (case.team.status(case.bos) != :waiting) == goes_through
      expect goes_through or says_changed(tab)
    }
  })
}

test "after Back, a return that the correction's form hadn't shown stops one press" {
  play(() => {
    case = Case(1)
    tab = case.team.bo.open_tab("/sheets/{case.bos}/correct")
    tab.click("Sheets")
    case.team.send_back(case.bos, reason: "Check B")
    go_back_slowly(tab)
    expect not tab.has_text(css("main"), "Check B")
    tab.set_network(:ok)
    expect becomes_true(15s, () => tab.has_text(css("main"), "Check B"))
    press(tab, "Hand in again")
    expect case.team.status(case.bos) is :returned
      and tab.has_text(css("main"), "Nothing was saved")
    press(tab, "Hand in again")
    expect case.team.status(case.bos) is :waiting
  })
}

test "a press that's refused before the new figures have come is the only one that's stopped" {
  play(() => {
    case = Case(each(1, 2))
    tab = case.open()
    tab.click("Report")
    case.correct()
    go_back_slowly(tab)
    tab.click("Accept")
    wait_for_correction(tab)
    expect becomes_true(15s, () => says_changed(tab)) and not case.is_accepted()
    press(tab, "Accept")
    expect case.is_accepted()
  })
}

test "a planner's own Accept doesn't stop their Return, and another planner's does" {
  play(() => {
    (case, is_own) = (Case(each(1, 2)), each(true, false))
    tab = case.open()
    (if is_own { tab } else { signed_in("admin").open_tab("/sheets/{case.opened}") }).click(
      "Accept"
    )
    wait(15s)
    tab.click("Return to counter")
    tab.type("What should the counter look at?", "Check D")
    press(tab, "Return it")
    expect case.is_accepted() == not is_own
  })
}
