// What the scenes share for working a page and reading it back.
import test_tabs { BrowserTab, css, wait }
import ./team { Team }

// The pause keeps a press from being taken for half of a double click.
pub fn press(tab: BrowserTab, button: Str, pause: Duration = 1s) {
  wait(pause)
  tab.click(button)
}

// Opens Ann's form, and enters the time.
pub fn start_counting(team: Team, tram: Str = "Green to Airport") -> BrowserTab {
  tab = team.ann.open_tab("/count")
  tab.click(tram)
  tab.type("Left the first stop at", "08:15")
  tab
}

pub fn return_by_dialog(tab: BrowserTab, reason: Str) {
  tab.click("Return to counter")
  tab.type("What should the counter look at?", reason)
  tab.click("Return it")
}

pub fn shown_sheet_id(tab: BrowserTab) -> Text {
  tab.address().strip_prefix("/sheets/") else panic("no sheet is open")
}

// Each row of the table that's `within` the selector, with | between its cells.
pub fn table_rows(tab: BrowserTab, columns: Int, within: Str = "") -> List<Text> {
  tab.texts(css("{within} tbody td")).chunks(columns).map(row => row.join("|"))
}

// The departure on each of the list's rows that the selector picks.
pub fn departures(tab: BrowserTab, rows: Str = "tr") -> List<Text> {
  tab.texts(css("tbody {rows} td:nth-child(2)")).map(text => Text(text.cut_last(' ').1 else never))
}

pub fn marked_routine(tab: BrowserTab) -> List<Text> { departures(tab, rows: "tr:has(.routine)") }
