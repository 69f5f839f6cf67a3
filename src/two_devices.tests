// Ann corrects a sheet on her phone, and another of her devices saves a correction first.
import random
import test_tabs { BrowserTab, browser_only, css, wait }
import server/scenarios
import ./browsing { press }
import ./main { play }
import ./sample_trips { adds_up, blue_line, single }
import ./team { Team }

with scenarios, test_tabs

// The sheet starts as 10/0, 0/4, 0/3, 0/3.
data Case { team: Team, id: Text }

fn Case.new() -> Case {
  team = Team().on(blue_line())
  Case { id: team.hand_in(single("08:00")), team }
}

fn Case.open_form(self) -> BrowserTab { @team.ann.open_tab("/sheets/{@id}/correct") }

fn Case.save_elsewhere(self, pairs: [(Int, Int)]) {
  @team.correct(@id, single("08:00", pairs: pairs))
}

fn Case.versions(self) -> List<Text> {
  @team.page(@id).versions
    .map(it => it.figures.counts.map(count => "{count.ons}/{count.offs}").join(" "))
}

const stops: List<Text> = ["A", "B", "C", "D"]

fn in_form(tab: BrowserTab) -> Text {
  stops.map(stop => "{tab.value("On at {stop}")}/{tab.value("Off at {stop}")}").join(" ")
}

fn question_count(tab: BrowserTab) -> Int { tab.count(css("button", text: "Keep mine")) }

test "changes to different figures stop one press, and are then both saved" {
  play(() => {
    case = Case()
    phone = case.open_form()
    phone.type("On at A", "12")
    case.save_elsewhere([(each(10, 12), 0), (0, 4), (0, 3), (0, 5)])
    press(phone, "Hand in again")
    expect case.versions().size == 2
    expect in_form(phone) == "12/0 0/4 0/3 0/5" and question_count(phone) == 0
    press(phone, "Hand in again")
    expect case.versions().last() == "12/0 0/4 0/3 0/5"
  })
}

test "she chooses only for the figure that both changed, and is shown both of its values" {
  play(() => {
    (case, keeps_hers) = (Case(), each(true, false))
    phone = case.open_form()
    phone.type("On at A", "12")
    case.save_elsewhere([(11, 0), (0, 4), (0, 3), (0, 5)])
    press(phone, "Hand in again")
    expect case.versions().size == 2 and question_count(phone) == 1
    expect in_form(phone) == "12/0 0/4 0/3 0/5"
    phone.click(if keeps_hers { "Keep mine" } else { "Use theirs" })
    chosen = if keeps_hers { "12/0 0/4 0/3 0/5" } else { "11/0 0/4 0/3 0/5" }
    expect in_form(phone) == chosen
    press(phone, "Hand in again")
    expect case.versions().last() == chosen
  })
}

test "she's asked only about the note, if the other device changed that and the time" {
  play(() => {
    (case, keeps_hers) = (Case(), each(true, false))
    phone = case.open_form()
    phone.type("On at A", "12")
    phone.type("Note for the planner", "rain")
    case.team.correct(case.id, single("08:05", note: "snow"))
    press(phone, "Hand in again")
    expect case.versions().size == 2 and phone.value("Left the first stop at") == "08:05"
    expect question_count(phone) == 1
    phone.click(if keeps_hers { "Keep mine" } else { "Use theirs" })
    press(phone, "Hand in again")
    note = if keeps_hers { "rain" } else { "snow" }
    expect case.team.page(case.id).versions[2..].map(it => it.figures)
      == [single("08:05", pairs: [(12, 0)] + adds_up[1..], note: note)]
  })
}

// Where her form is when the other device saves.
type Whereabouts = open | sending | closed | left | reloaded

// The figures go On at A, Off at A, On at B and so on.
fn figure_name(at: Int) -> Text {
  "{if at % 2 == 0 { "On" } else { "Off" }} at {stops[at / 2]}"
}

fn as_pairs(figures: [Int]) -> List<(Int, Int)> { figures.chunks(2).map(it => (it[0], it[1])) }
fn written(figures: [Int]) -> Text { as_pairs(figures).map(it => "{it.0}/{it.1}").join(" ") }

// There are few new values, so that both devices often choose the same one.
fn with_changes(edit dice: random.Rng, figures: [Int]) -> List<Int> {
  var changed: List<Int> = figures
  for _ in 0..=dice.below(4) {
    at = dice.below(8)
    changed[at] = figures[at] + 1 + dice.below(2)
  }

  changed
}

// Has the other device save, and returns the tab that her form is then in.
fn Case.cross(self, phone: BrowserTab, whereabouts: Whereabouts, theirs: [Int]) -> BrowserTab {
  wait(5s)
  match whereabouts {
    :open | :reloaded => {}
    :sending => {
      phone.set_network(:late_request(1s))
      press(phone, "Hand in again")
    }
    :closed => phone.close()
    :left => phone.click("Sheets")
  }

  @save_elsewhere(as_pairs(theirs))
  wait(5s)
  match whereabouts {
    :open | :sending => {}
    :reloaded => phone.reload()
    :closed => return @open_form()
    :left => phone.back()
  }

  wait(1s)
  phone
}

test "each figure keeps the change that either device made, and she chooses wherever they clash" {
  set_time_limit(5m)
  play(() => {
    (case, whereabouts) = (Case(), Whereabouts.all[each(0..5)])
    var dice = random.new(5 * each(0..8) + Int(whereabouts)), phone = case.open_form()
    original: List<Int> = [10, 0, 0, 4, 0, 3, 0, 3]
    (mine, theirs) = (with_changes(edit dice, original), with_changes(edit dice, original))
    for at, figure in mine {
      if figure != original[at] { phone.type(figure_name(at), "{figure}") }
    }

    phone = case.cross(phone, whereabouts, theirs)
    if whereabouts != :sending { press(phone, "Hand in again") }
    expect case.versions() == [written(original), written(theirs)]

    var merged =
      List.filled_by(8, at => if mine[at] == original[at] { theirs[at] } else { mine[at] })
    clashes = List
      .filled_by(8, at => Int(at))
      .filter(at => theirs[at] != original[at] and theirs[at] != merged[at])
    expect in_form(phone) == written(merged) and question_count(phone) == clashes.size
    expect phone.texts(css(".clashes p")) == clashes.map(
      at => "{figure_name(at)}: you typed {mine[at]}, and another device saved {theirs[at]}."
    )

    // Nothing is saved until she has chosen for each.
    for at in clashes {
      press(phone, "Hand in again")
      expect case.versions().size == 2
      keeps_hers = dice.below(2) == 0
      if not keeps_hers { merged[at] = theirs[at] }
      phone.click(
        css(
          ".clashes > :first-child button",
          text: if keeps_hers { "Keep mine" } else { "Use theirs" },
        )
      )
    }

    press(phone, "Hand in again")
    expect phone.address() == "/sheets/{case.id}" and case.versions().last() == written(merged)
  })
}

test "a reopened correction that nothing has crossed takes one press" {
  play(() => {
    case = Case()
    case.save_elsewhere([(11, 0), (0, 4), (0, 3), (0, 5)])
    phone = case.open_form()
    phone.type("On at A", "12")
    wait(5s)
    phone.reload()
    press(phone, "Hand in again")
    expect case.versions()[2..] == ["12/0 0/4 0/3 0/5"]
  })
}

test "a choice doesn't cover a later change to the same figure" {
  play(() => {
    case = Case()
    phone = case.open_form()
    phone.type("On at A", "12")
    case.save_elsewhere([(11, 0), (0, 4), (0, 3), (0, 3)])
    press(phone, "Hand in again")
    is_chosen_first = each(true, false)
    if is_chosen_first { phone.click("Keep mine") }
    case.save_elsewhere([(13, 0), (0, 4), (0, 3), (0, 3)])
    wait(15s)
    if not is_chosen_first and phone.is_visible("Keep mine") { phone.click("Keep mine") }
    press(phone, "Hand in again")
    expect case.versions().last() == "13/0 0/4 0/3 0/3"
  })
}

test "typing the old figure again doesn't undo a change that she hasn't been shown" {
  play(() => {
    case = Case()
    phone = case.open_form()
    phone.type("On at A", "12")
    case.save_elsewhere([(11, 0), (0, 4), (0, 3), (0, 3)])
    wait(15s)
    phone.type("On at A", "10")
    for _ in 0..2 {
      if phone.is_visible("Hand in again") { press(phone, "Hand in again") }
    }

    expect case.versions().last() == "11/0 0/4 0/3 0/3"
  })
}

test "a phone shows the question without scrolling" {
  browser_only()
  play(() => {
    case = Case()
    phone = case.open_form()
    phone.resize(360, 640)
    phone.type("On at A", "12")
    case.save_elsewhere([(11, 0), (0, 4), (0, 3), (0, 3)])
    wait(each(0s, 15s))
    press(phone, "Hand in again")
    wait(2s)
    (header, question) = (phone.bounding_box(css("header")), phone.bounding_box(css(".clashes")))
    expect header.y + header.height <= question.y
    expect question.y + question.height <= phone.bounding_box(css("nav")).y
  })
}

// The last release without keys stored this, after 12 on at A and a note had been typed.
const correction_before_keys: Str = embed "correction_before_keys.json"

fn Case.open_older_form(self, typed: Str = "12") -> BrowserTab {
  (tab, key) = (@team.ann.open_tab("/"), "stet-draft/e3c45222-ce4e-41f1-be00-3960bac4e181")
  stored = correction_before_keys.replace("SHEET_ID", @id).replace(`"12"`, "\"{typed}\"")
  tab.store(:unsent, key, stored)
  tab.visit("/sheets/{@id}/correct")
  tab
}

test "a correction that an earlier release left unfinished is put back, just once" {
  play(() => {
    case = Case()
    phone = case.open_older_form()
    expect in_form(phone) == "12/0 0/4 0/3 0/3" and phone.value("Note for the planner") == "rain"
    phone.type("On at A", "13")
    wait(5s)
    phone.reload()
    press(phone, "Hand in again")
    expect case.versions()[1..] == ["13/0 0/4 0/3 0/3"] and phone.stored_keys(:unsent).is_empty()
  })
}

test "if it has a figure that can't be read, it's listed to copy" {
  play(() => {
    phone = Case().open_older_form(typed: "12.")
    expect in_form(phone) == "10/0 0/4 0/3 0/3" and phone.screen().contains("On at A\n12.\n")
  })
}

test "if the sheet has been corrected, it's listed to copy, and undoes nothing" {
  play(() => {
    case = Case()
    case.save_elsewhere([(10, 0), (0, 4), (0, 3), (0, 5)])
    phone = case.open_older_form()
    expect in_form(phone) == "10/0 0/4 0/3 0/5" and phone.screen().contains("On at A\n12\n")
  })
}
