// A counter's note has to be in a planner's way.
import test_tabs { BrowserTab, browser_only, css }
import server/scenarios
import /share/trip { Figures }
import ./browsing { departures }
import ./lines { LineDetails }
import ./main { play }
import ./sample_trips { adds_up, blue_line, figures, numbered_stops, part }
import ./team { Team }

with scenarios, test_tabs

const warning = "Back door unseen, do not use"

fn long_line() -> LineDetails { blue_line(stops: numbered_stops(21)) }

fn long_trip(note: Str) -> Figures {
  Figures { ..figures([(5, 0)] + List.filled(19, (1, 1)) + [(0, 5)]), note }
}

// The notes and the Accept button, in the order that they come on the screen.
fn notes_and_accept(tab: BrowserTab) -> List<Text> {
  tab.texts(css("aside :is(.remark, button.primary)"))
}

fn noted_rows(tab: BrowserTab) -> List<Text> { departures(tab, rows: "tr:has(.note)") }

test "a single sheet's note is above Accept and marks its row, until a correction blanks it" {
  play(() => {
    team = Team().on(long_line())
    id = team.hand_in(long_trip(warning))
    (sheet, list) = (team.pat.open_tab("/sheets/{id}"), team.pat.open_tab("/"))
    expect notes_and_accept(sheet) == [warning, "Accept"]
    expect list.texts(css("tbody td:last-child")) == ["Waiting Note"]

    team.correct(id, long_trip("   "))
    for tab in [sheet, list] { tab.reload() }
    expect notes_and_accept(sheet) == ["Accept"] and noted_rows(list).is_empty()
    expect sheet.texts(css(".history .remark")) == [warning]
    sheet.click("the original")
    expect notes_and_accept(sheet) == [warning]
  })
}

test "a phone shows the note above Accept, with no scrolling" {
  browser_only()
  play(() => {
    team = Team().on(long_line())
    tab = team.pat.open_tab("/sheets/{team.hand_in(long_trip(warning))}")
    tab.resize(390, 800)
    (note, accept) = (tab.bounding_box(css("aside .remark")), tab.bounding_box("Accept"))
    expect 0.0 <= note.y and note.y + note.height <= accept.y
    expect accept.y + accept.height <= tab.bounding_box(css("nav")).y
  })
}

test "whatever the crew, each note that Accept covers is above it, and marks just its own row" {
  play(() => {
    team = Team().on(blue_line())
    notes = List.filled_by(each(1, 2), i => each(Text(""), " \n ", "Door {i} unseen"))
    ids = List.filled_by(notes.size, i => team.hand_in(Figures {
      ..part(i + 1, notes.size, adds_up),
      note: notes[i],
    }))

    written = notes.filter(note => note.starts_with("Door"))
    list = team.pat.open_tab("/?pile=everything")
    for i, id in ids {
      expect notes_and_accept(team.pat.open_tab("/sheets/{id}")) == written + ["Accept"]
      expect list.texts(css("tr:has([href='/sheets/{id}']) .note"))
        == if written.has(notes[i]) { ["Note"] } else { [] }
    }

    expect noted_rows(team.ann.open_tab("/")).is_empty()
  })
}
