// A correction that crosses a return or a withdrawal.
import random
import tasks
import test_tabs { BrowserTab, becomes_true, browser_only, css, wait }
import server/scenarios { TestClient }
import /share/review { Reason, Status }
import /share/trip { Figures, Route }
import ./browsing { press }
import ./main { play }
import ./reviews
import ./sample_trips { blue_line, changing, figures, numbered_stops }
import ./sheets
import ./team { Team }

with scenarios, test_tabs

const original: [(Int, Int)] = [(2, 0), (0, 5), (0, 1)]

// Ann's waiting sheet, which is on the line A, B, C unless a test says otherwise.
data Case { team: Team, id: Text }

fn Case.new(stops: Str = "A\nB\nC", counted: [(Int, Int)] = original) -> Case {
  team = Team().on(blue_line(stops: stops))
  Case { id: team.hand_in(figures(counted)), team }
}

fn Case.open_form(self) -> BrowserTab { @team.ann.open_tab("/sheets/{@id}/correct") }

fn Case.send_back(self, reason: Reason) { @team.send_back(@id, reason: reason) }

fn Case.standing(self) -> (Status, Int) {
  standing = @team.page(@id).standing
  (standing.status, standing.version)
}

fn Case.versions(self) -> List<Figures> { @team.page(@id).versions.map(it => it.figures) }

test "a return stops the next press, and the form keeps what was typed and gives the reason" {
  play(() => {
    case = Case()
    ann = case.open_form()
    ann.type("Note for the planner", "rain")
    case.send_back("Check the offs at B")
    press(ann, "Hand in again")
    expect case.standing() == (:returned, 1)
    expect ann.is_visible("pat returned this sheet: Check the offs at B")
    expect ann.has_text(css("main"), "Nothing was saved") and ann.is_focused(css("#setbacks"))
    expect ann.value("Note for the planner") == "rain"

    ann.type("Off at B", "1")
    press(ann, "Hand in again")
    expect case.standing() == (:waiting, 2)
      and ann.texts(css("aside h2")) == ["What the check found"]
    expect case.versions()
      == [figures(original), Figures { ..figures([(2, 0), (0, 1), (0, 1)]), note: "rain" }]
  })
}

test "a counter who opens the form after the return is shown the reason, and presses once" {
  play(() => {
    case = Case()
    case.send_back("Check the offs at B")
    ann = case.open_form()
    expect ann.is_visible("pat returned this sheet: Check the offs at B")
    press(ann, "Hand in again")
    expect case.standing() == (:waiting, 2)
  })
}

test "a withdrawal on another device stops one press" {
  play(() => {
    case = Case()
    phone = case.open_form()
    phone.type("On at A", "6")
    case.team.withdraw(case.id)
    press(phone, "Hand in again")
    expect case.standing() == (:withdrawn, 1)
    expect phone.has_text(css("main"), "This sheet has been withdrawn")
    press(phone, "Hand in again")
    expect case.standing() == (:waiting, 2)
    expect case.versions()[1] == figures([(6, 0), (0, 5), (0, 1)])
  })
}

test "a second return stops a form that was opened after the first" {
  play(() => {
    case = Case()
    case.send_back("Check B")
    phone = case.open_form()
    case.team.correct(case.id, figures(original))
    case.send_back("B is still wrong")
    press(phone, "Hand in again")
    expect case.standing() == (:returned, 2)
    expect phone.texts(css("form .returned")) == ["pat returned this sheet: B is still wrong"]
  })
}

test "a return that lands while the correction is on its way stops it" {
  play(() => {
    case = Case()
    ann = case.open_form()
    ann.type("Note for the planner", "rain")
    ann.set_network(:late_request(1s))
    press(ann, "Hand in again")
    case.send_back("Check the offs at B")
    wait(5s)
    expect case.standing() == (:returned, 1)
    expect ann.is_visible("pat returned this sheet: Check the offs at B")
    press(ann, "Hand in again")
    expect case.standing() == (:waiting, 2) and case.versions()[1].note == "rain"
  })
}

test "a press that goes to an unreadable figure doesn't count as showing the reason" {
  play(() => {
    case = Case()
    ann = case.open_form()
    ann.type("On at A", "6.")
    case.send_back("Check B")
    press(ann, "Hand in again")
    ann.type("On at A", "6")
    press(ann, "Hand in again")
    expect case.standing() == (:returned, 1) and ann.is_focused(css("#setbacks"))
  })
}

// A reload keeps the scroll position, so the reason at the top may never come into sight.
test "a reload keeps what a stopped press held, with the reason beside the button" {
  play(() => {
    case = Case()
    ann = case.open_form()
    ann.type("Note for the planner", "rain")
    case.send_back("Check B")
    press(ann, "Hand in again")
    wait(5s)
    ann.reload()
    expect ann.value("Note for the planner") == "rain"
    expect ann.texts(css(".buttons .returned")) == ["pat returned this sheet: Check B"]
  })
}

test "a correction and a return that are sent at once never both go through" {
  play(() => {
    team = Team.of_two().on(blue_line(stops: "A\nB\nC"))
    case = Case { id: team.hand_in(figures(original)), team }
    seen = team.seen(case.id)
    change = changing(figures(original), figures(original, departure: "09:00"))
    replies = simulate(only: [], () => tasks.map_index(2, i => if i == 0 {
      team.ann.post_call(Server.sheets.correct(case.id, 0, change))
    } else {
      team.pat.post_call(Server.reviews.send_back(seen, "Check B"))
    }))

    expect replies.count(reply => reply.status() == 200) == 1
    expect case.standing()
      == if replies[0].status() == 200 { (:waiting, 2) } else { (:returned, 1) }
  })
}

// What can happen between two presses. `amend` and `hand_in_same` are done on Ann's laptop.
type Event = send_back | withdraw | accept | hand_in_same | amend

// Makes it happen if the sheet allows, and returns what Ann then has to be told.
fn Case.happen(self, event: Event, step: Int) -> Text? {
  (status, latest) = (@standing().0, @versions().last() else never)
  match (event, status) {
    (:send_back, :waiting | :accepted) => {
      @send_back("Reason {step}.")
      return "pat returned this sheet: Reason {step}."
    }
    (:withdraw, :waiting | :returned) => {
      @team.withdraw(@id)
      return "This sheet has been withdrawn"
    }
    (:accept, :waiting) => @team.accept(@id)
    (:hand_in_same, :returned | :withdrawn) => @team.correct(@id, latest)
    (:amend, :returned | :withdrawn) =>
      @team.correct(@id, Figures { ..latest, date: latest.date.plus_days(-1) else never })
    else => {}
  }

  none
}

test "whatever happens to a sheet, a press is stopped just when there's something to be told" (
  seed: u8,
) {
  set_time_limit(5m)
  play(() => {
    case = Case()
    phone = case.open_form()
    var dice = random.new(seed), untold = List<Text>()
    for round in 0..10 {
      phone.type("Note for the planner", "note {round}")
      date_at_first = case.versions().last()?.date

      // Things happen either before the press, or while it's on its way.
      is_on_its_way = dice.below(2) == 0
      if is_on_its_way {
        phone.set_network(:late_request(1s))
        press(phone, "Hand in again")
      }

      for step in 0..dice.below(5) {
        if case.happen(Event.all[dice.below(5)], 10 * round + step) is some(news) {
          untold.push(news)
        }
      }

      before = case.standing()
      if not is_on_its_way { press(phone, "Hand in again") }
      wait(2s)

      // Figures that another device has changed stop a press too.
      is_amended = case.versions()[before.1 - 1].date != date_at_first
      if untold.is_empty() and not is_amended and before.0 != :accepted {
        expect case.standing() == (:waiting, before.1 + 1)
        expect case.versions().last()?.note == "note {round}"
        phone.click("Correct")
        continue
      }

      expect case.standing() == before and phone.value("Note for the planner") == "note {round}"
      for news in untold { expect phone.has_text(css("main"), news) }
      untold.clear()
    }
  })
}

type Trouble = nothing_else | longest_reason | late | amended | late_and_amended

// Only a real browser has a layout, so this needs `stet test --browser`.
test "a phone shows the whole reason without scrolling, on a long form" {
  browser_only()
  set_time_limit(5m)
  play(() => {
    (stops, counted) = (numbered_stops(30), List.filled(30, (1, 1)))
    (case, trouble) = (Case(stops: stops, counted: counted), Trouble.all[each(0..5)])
    (phone, is_late) = (case.open_form(), trouble is :late | :late_and_amended)
    phone.resize(360, 640)
    phone.type("Note for the planner", "rain")
    if is_late {
      phone.set_network(:late_request(1s))
      press(phone, "Hand in again")
    }

    if trouble is :amended | :late_and_amended {
      case.team.correct(case.id, figures(counted, departure: "09:00"))
    }

    case.send_back("Check the offs at B.".repeat(if trouble is :longest_reason { 50 } else { 1 }))
    if not is_late { press(phone, "Hand in again") }
    wait(3s)
    (header, reason) =
      (phone.bounding_box(css("header")), phone.bounding_box(css("form .returned")))
    expect header.y + header.height <= reason.y
    expect reason.y + reason.height <= phone.bounding_box(css("nav")).y
    press(phone, "Hand in again")
    expect becomes_true(5s, () => case.standing().0 is :waiting)
  })
}
