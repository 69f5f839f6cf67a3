// A correction that crosses a return or a withdrawal.
import random
import test_tabs { BrowserTab, css, wait }
import server/scenarios { TestClient }
import /share/review { Reason, Status }
import /share/trip { Figures, Route }
import ./account { sign_in_by_form }
import ./lines { LineDetails }
import ./main { play }
import ./reviews
import ./team { Team, figures, green_line }

with scenarios, test_tabs

const original: [(Int, Int)] = [(2, 0), (0, 5), (0, 1)]

// Ann's waiting sheet on the line A, B, C.
data Case { crew: Team, id: Text }

fn Case.new() -> Case {
  var crew = Team()
  details = LineDetails { ..green_line(), name: "Blue", stops: "A\nB\nC" }
  crew.route.line_id = crew.pat.send(Server.lines.add(details))
  Case { id: crew.hand_in(figures(original)), crew }
}

fn Case.open_form(self) -> BrowserTab { @crew.ann.open_tab("/sheets/{@id}/correct") }

fn Case.send_back(self, reason: Reason) {
  @crew.pat.send(Server.reviews.send_back(@crew.seen(@id), reason))
}

fn Case.standing(self) -> (Status, Int) {
  standing = @crew.page(@id).standing
  (standing.status, standing.version)
}

fn Case.versions(self) -> List<Figures> { @crew.page(@id).versions.map(it => it.figures) }

// The pause keeps a press from being taken for half of a double click.
fn press(form: BrowserTab) {
  wait(1s)
  form.click("Hand in again")
}

test "a return stops the next press, and the form keeps what was typed and gives the reason" {
  play(() => {
    case = Case()
    ann = case.open_form()
    ann.type("Note for the planner", "rain")
    case.send_back("Check the offs at B")
    press(ann)
    expect case.standing() == (:returned, 1)
    expect ann.is_visible("pat returned this sheet: Check the offs at B")
    expect ann.has_text(css("main"), "Nothing was saved")
    expect ann.value("Note for the planner") == "rain"

    ann.type("Off at B", "1")
    press(ann)
    expect case.standing() == (:waiting, 2)
      and ann.texts(css("aside h2")) == ["What the check found"]
    expect case.versions()
      == [figures(original), Figures { ..figures([(2, 0), (0, 1), (0, 1)]), note: "rain" }]
  })
}

test "a counter who opens the form after the return is shown the reason, and presses once" {
  play(() => {
    case = Case()
    case.send_back("Check the offs at B")
    ann = case.open_form()
    expect ann.is_visible("pat returned this sheet: Check the offs at B")
    press(ann)
    expect case.standing() == (:waiting, 2)
  })
}

test "a withdrawal on another device stops one press" {
  play(() => {
    case = Case()
    phone = case.open_form()
    phone.type("On at A", "6")
    case.crew.withdraw(case.id)
    press(phone)
    expect case.standing() == (:withdrawn, 1)
    expect phone.has_text(css("main"), "This sheet has been withdrawn")
    press(phone)
    expect case.standing() == (:waiting, 2)
    expect case.versions()[1] == figures([(6, 0), (0, 5), (0, 1)])
  })
}

test "a second return stops a form that was opened after the first" {
  play(() => {
    case = Case()
    case.send_back("Check B")
    phone = case.open_form()
    case.crew.correct(case.id, figures(original))
    case.send_back("B is still wrong")
    press(phone)
    expect case.standing() == (:returned, 2)
    expect phone.texts(css(".returned")) == ["pat returned this sheet: B is still wrong"]
  })
}

test "a return that lands while the correction is on its way stops it" {
  play(() => {
    case = Case()
    ann = case.open_form()
    ann.type("Note for the planner", "rain")
    ann.set_network(:late_request(1s))
    press(ann)
    case.send_back("Check the offs at B")
    wait(5s)
    expect case.standing() == (:returned, 1)
    expect ann.is_visible("pat returned this sheet: Check the offs at B")
    press(ann)
    expect case.standing() == (:waiting, 2) and case.versions()[1].note == "rain"
  })
}

// What can happen between two presses. `amend` and `hand_in_same` are done on Ann's laptop.
type Event = send_back | withdraw | accept | hand_in_same | amend

// Makes it happen if the sheet allows, and returns what Ann then has to be told.
fn Case.happen(self, event: Event, step: Int) -> Text? {
  (status, latest) = (@standing().0, @versions().last() else never)
  match (event, status) {
    (:send_back, :waiting | :accepted) => {
      @send_back("Reason {step}.")
      return "pat returned this sheet: Reason {step}."
    }
    (:withdraw, :waiting | :returned) => {
      @crew.withdraw(@id)
      return "This sheet has been withdrawn"
    }
    (:accept, :waiting) => @crew.accept(@id)
    (:hand_in_same, :returned | :withdrawn) => @crew.correct(@id, latest)
    (:amend, :returned | :withdrawn) =>
      @crew.correct(@id, Figures { ..latest, date: latest.date.plus_days(-1) else never })
    else => {}
  }

  none
}

test "whatever happens to a sheet, a press is stopped just when there's something to be told" (
  seed: u8,
) {
  set_time_limit(5m)
  play(() => {
    case = Case()
    phone = case.open_form()
    var dice = random.new(seed), untold = List<Text>()
    for round in 0..10 {
      phone.type("Note for the planner", "note {round}")

      // Things happen either before the press, or while it's on its way.
      is_on_its_way = dice.below(2) == 0
      if is_on_its_way {
        phone.set_network(:late_request(1s))
        press(phone)
      }

      for step in 0..dice.below(5) {
        if case.happen(Event.all[dice.below(5)], 10 * round + step) is some(news) {
          untold.push(news)
        }
      }

      before = case.standing()
      if not is_on_its_way { press(phone) }
      wait(2s)
      if untold.is_empty() and before.0 != :accepted {
        expect case.standing() == (:waiting, before.1 + 1)
        expect case.versions().last()?.note == "note {round}"
        phone.click("Correct")
        continue
      }

      expect case.standing() == before and phone.value("Note for the planner") == "note {round}"
      for news in untold { expect phone.has_text(css("main"), news) }
      untold.clear()
    }
  })
}
