// A correction that crosses a return or a withdrawal.
import test_tabs { BrowserTab, css, wait }
import server/scenarios { TestClient }
import /share/review { Reason, Status }
import /share/trip { Figures, Route }
import ./account { sign_in_by_form }
import ./lines { LineDetails }
import ./main { play }
import ./reviews
import ./team { Team, figures, green_line }

with scenarios, test_tabs

const original: [(Int, Int)] = [(2, 0), (0, 5), (0, 1)]

// Ann's waiting sheet on the line A, B, C.
data Case { crew: Team, id: Text }

fn Case.new() -> Case {
  var crew = Team()
  details = LineDetails { ..green_line(), name: "Blue", stops: "A\nB\nC" }
  crew.route.line_id = crew.pat.send(Server.lines.add(details))
  Case { id: crew.hand_in(figures(original)), crew }
}

fn Case.open_form(self) -> BrowserTab { @crew.ann.open_tab("/sheets/{@id}/correct") }

fn Case.send_back(self, reason: Reason) {
  @crew.pat.send(Server.reviews.send_back(@crew.seen(@id), reason))
}

fn Case.standing(self) -> (Status, Int) {
  standing = @crew.page(@id).standing
  (standing.status, standing.version)
}

fn Case.versions(self) -> List<Figures> { @crew.page(@id).versions.map(it => it.figures) }

// The pause keeps a press from being taken for half of a double click.
fn press(form: BrowserTab) {
  wait(1s)
  form.click("Hand in again")
}

test "a return stops the next press, and the form keeps what was typed and gives the reason" {
  play(() => {
    case = Case()
    ann = case.open_form()
    ann.type("Note for the planner", "rain")
    case.send_back("Check the offs at B")
    press(ann)
    expect case.standing() == (:returned, 1)
    expect ann.is_visible("pat returned this sheet: Check the offs at B")
    expect ann.has_text(css("main"), "Nothing was saved")
    expect ann.value("Note for the planner") == "rain"

    ann.type("Off at B", "1")
    press(ann)
    expect case.standing() == (:waiting, 2)
      and ann.texts(css("aside h2")) == ["What the check found"]
    expect case.versions()
      == [figures(original), Figures { ..figures([(2, 0), (0, 1), (0, 1)]), note: "rain" }]
  })
}

test "a counter who opens the form after the return is shown the reason, and presses once" {
  play(() => {
    case = Case()
    case.send_back("Check the offs at B")
    ann = case.open_form()
    expect ann.is_visible("pat returned this sheet: Check the offs at B")
    press(ann)
    expect case.standing() == (:waiting, 2)
  })
}

test "a withdrawal on another device stops one press" {
  play(() => {
    case = Case()
    phone = case.open_form()
    phone.type("On at A", "6")
    case.crew.withdraw(case.id)
    press(phone)
    expect case.standing() == (:withdrawn, 1)
    expect phone.has_text(css("main"), "This sheet has been withdrawn")
    press(phone)
    expect case.standing() == (:waiting, 2)
    expect case.versions()[1] == figures([(6, 0), (0, 5), (0, 1)])
  })
}

test "a second return stops a form that was opened after the first" {
  play(() => {
    case = Case()
    case.send_back("Check B")
    phone = case.open_form()
    case.crew.correct(case.id, figures(original))
    case.send_back("B is still wrong")
    press(phone)
    expect case.standing() == (:returned, 2)
    expect phone.texts(css(".returned")) == ["pat returned this sheet: B is still wrong"]
  })
}

test "a return that lands while the correction is on its way stops it" {
  play(() => {
    case = Case()
    ann = case.open_form()
    ann.type("Note for the planner", "rain")
    ann.set_network(:late_request(1s))
    press(ann)
    case.send_back("Check the offs at B")
    wait(5s)
    expect case.standing() == (:returned, 1)
    expect ann.is_visible("pat returned this sheet: Check the offs at B")
    press(ann)
    expect case.standing() == (:waiting, 2) and case.versions()[1].note == "rain"
  })
}
