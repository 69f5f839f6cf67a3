// Ann corrects a sheet on her phone, and another of her devices saves a correction first.
import test_tabs { BrowserTab, css, wait }
import server/scenarios
import /share/trip { Figures }
import ./main { play }
import ./routine { adds_up, single }
import ./tram { Tram }

with scenarios, test_tabs

// The sheet starts as 10/0, 0/4, 0/3, 0/3.
data Case { tram: Tram, id: Text }

fn Case.new() -> Case {
  tram = Tram()
  Case { id: tram.hand_in(tram.ann, single("08:00")), tram }
}

fn Case.open_form(self) -> BrowserTab { @tram.ann.open_tab("/sheets/{@id}/correct") }

fn Case.save_elsewhere(self, pairs: [(Int, Int)]) {
  @tram.correct(@tram.ann, @id, single("08:00", pairs: pairs))
}

fn Case.versions(self) -> List<Text> {
  @tram.team.page(@id).versions
    .map(it => it.figures.counts.map(count => "{count.ons}/{count.offs}").join(" "))
}

const stops: List<Text> = ["A", "B", "C", "D"]

fn in_form(tab: BrowserTab) -> Text {
  stops.map(stop => "{tab.value("On at {stop}")}/{tab.value("Off at {stop}")}").join(" ")
}

// The pause keeps a press from being taken for half of a double click.
fn press(form: BrowserTab) {
  wait(1s)
  form.click("Hand in again")
}

fn question_count(tab: BrowserTab) -> Int { tab.count(css("button", text: "Keep mine")) }

test "changes to different figures stop one press, and are then both saved" {
  play(() => {
    case = Case()
    phone = case.open_form()
    phone.type("On at A", "12")
    case.save_elsewhere([(each(10, 12), 0), (0, 4), (0, 3), (0, 5)])
    press(phone)
    expect case.versions().size == 2
    expect in_form(phone) == "12/0 0/4 0/3 0/5" and question_count(phone) == 0
    press(phone)
    expect case.versions().last() == "12/0 0/4 0/3 0/5"
  })
}

test "she chooses only for the figure that both changed, and is shown both of its values" {
  play(() => {
    (case, keeps_hers) = (Case(), each(true, false))
    phone = case.open_form()
    phone.type("On at A", "12")
    case.save_elsewhere([(11, 0), (0, 4), (0, 3), (0, 5)])
    press(phone)
    expect case.versions().size == 2 and question_count(phone) == 1
    expect in_form(phone) == "12/0 0/4 0/3 0/5"
    phone.click(if keeps_hers { "Keep mine" } else { "Use theirs" })
    chosen = if keeps_hers { "12/0 0/4 0/3 0/5" } else { "11/0 0/4 0/3 0/5" }
    expect in_form(phone) == chosen
    press(phone)
    expect case.versions().last() == chosen
  })
}
