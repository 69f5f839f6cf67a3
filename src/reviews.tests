// What happens between a counter and the planners.
import tasks
import test_tabs { css }
import server/scenarios { TestClient, kill, start }
import /share/repair { Repair }
import /share/review { Action, Status }
import ./main { play }
import ./people { invited }
import ./sheets
import ./team { Team, balanced, changing, faulty, figures }
import ./sheet_page

with scenarios

test "an accepted sheet keeps its figures, and has the repair beside them after a restart" {
  play(() => {
    crew = Team()
    id = crew.hand_in(figures(faulty))
    crew.accept(id)
    kill()
    start([])
    [only] = crew.page(id).versions else panic("accepting made a version")
    expect only.figures == figures(faulty)
    expect only.decisions.map(it => (it.verdict, it.by_name))
      == [(:accepted(Repair { stop: 1, missed_ons: 3, missed_offs: 5 }), "pat")]
  })
}

test "a repair can't be accepted once the counter has changed the sheet, even back again" {
  play(() => {
    crew = Team()
    id = crew.hand_in(figures(faulty))
    seen = crew.seen(id)
    for changed in [figures(balanced), figures(faulty)] {
      crew.correct(id, changed)
      for deciding in [Server.reviews.accept(seen), Server.reviews.send_back(seen, "Why?")] {
        expect crew.pat.send(deciding) fails e and e.message.starts_with("The counter has changed")
      }
    }

    crew.accept(id)
    expect crew.page(id).versions.map(it => it.figures)
      == [figures(faulty), figures(balanced), figures(faulty)]
  })
}

test "saving the same figures makes a version only if the sheet has to go back to the planners" {
  play(() => {
    crew = Team()
    id = crew.hand_in(figures(faulty))
    crew.correct(id, figures(faulty))
    expect crew.page(id).standing.version == 1
    if each(true, false) { crew.send_back(id) } else { crew.withdraw(id) }
    crew.correct(id, figures(faulty))
    expect crew.page(id).standing == Standing { id, version: 2, status: :waiting }
  })
}

test "a correction is checked as a new sheet is, and doesn't overwrite another device's" {
  play(() => {
    crew = Team()
    id = crew.hand_in(figures(faulty))
    expect crew.correct(id, figures(faulty[1..])) fails e
      and e.message.starts_with("This line has 5 stops")
    crew.correct(id, figures(balanced))
    late = changing(figures(faulty), figures(faulty, departure: "09:00"))
    expect crew.ann.send(Server.sheets.correct(id, 0, late)) fails e
      and e.code == "changed_elsewhere"
  })
}

test "only one sheet for a trip can be accepted at a time" {
  play(() => {
    crew = Team()
    (first, second) = (crew.hand_in(figures(faulty)), crew.hand_in(figures(balanced)))
    crew.accept(first)
    expect crew.accept(second) fails e and e.message.starts_with("Another sheet for this trip")
    crew.accept(crew.hand_in(figures(faulty, departure: "08:16")))
    crew.accept(crew.hand_in(figures(faulty, date: "2027-02-28")))
    crew.accept(crew.hand_in_way_back(figures(faulty)))
    crew.send_back(first)
    crew.accept(second)
  })
}

test "a planner can't review a sheet that they counted" {
  play(() => {
    crew = Team()
    id = crew.pat.send(Server.sheets.hand_in(crew.route, figures(faulty)))
    refusal = "You counted this trip, so another planner has to review it."
    expect crew.accept(id) fails e and e.message == refusal
    expect crew.send_back(id) fails e and e.message == refusal
  })
}

fn succeeds_at(action: Action, person: TestClient, crew: Team, id: Str) -> Bool {
  change = changing(crew.page(id).versions[0].figures, figures(balanced))
  reply = match action {
    :correct => person.post_call(Server.sheets.correct(id, crew.page(id).setbacks.size, change))
    :withdraw => person.post_call(Server.sheets.withdraw(crew.seen(id)))
    :accept => person.post_call(Server.reviews.accept(crew.seen(id)))
    :send_back => person.post_call(Server.reviews.send_back(crew.seen(id), "Why?"))
  }

  expect reply.status() is 200 | 403
  reply.status() == 200
}

table expected_actions(status: Status, is_counter: Bool) -> List<Action> {
  :waiting or :returned | true  => [:correct, :withdraw]
  :withdrawn            | true  => [:correct]
  :waiting              | false => [:accept, :send_back]
  :accepted             | false => [:send_back]
  _                     | _     => []
}

test "at each status, the page is offered just what the server allows" {
  play(() => {
    (crew, status, is_counter) = (Team(), Status.all[each(0..4)], each(true, false))
    person = if is_counter { crew.ann } else { crew.pat }
    for hour, action in Action.all {
      id = crew.hand_in(figures(faulty, departure: "0{hour}:00"))
      match status {
        :waiting => {}
        :returned => crew.send_back(id)
        :accepted => crew.accept(id)
        :withdrawn => crew.withdraw(id)
      }

      expected = expected_actions(status, is_counter)
      expect person.send(Server.sheet_page.get(id)).allowed == expected
      expect succeeds_at(action, person, crew, id) == expected.has(action)
    }
  })
}

test "when two planners and the counter act at once, just one of them does" {
  play(() => {
    (crew, (quinn, _)) = (Team(), invited("quinn", :planner))
    id = crew.hand_in(figures(faulty))
    seen = crew.seen(id)
    simulate(only: [], () => {
      replies = tasks.map_index(3, i => match i {
        0 => crew.pat.post_call(Server.reviews.accept(seen))
        1 => quinn.post_call(Server.reviews.accept(seen))
        else => crew.ann.post_call(
          Server.sheets.correct(id, 0, changing(figures(faulty), figures(balanced)))
        )
      })

      expect replies.count(reply => reply.status() == 200) == 1
    })

    expect crew.page(id).standing is Standing { version: 1, status: :accepted, .. }
      | Standing { version: 2, status: :waiting, .. }
  })
}

test "when two planners accept different sheets for one trip at once, it's counted once" {
  play(() => {
    (crew, (quinn, _)) = (Team(), invited("quinn", :planner))
    ids = [crew.hand_in(figures(faulty)), crew.hand_in(figures(balanced))]
    (planners, seen) = ([crew.pat, quinn], ids.map(id => crew.seen(id)))
    replies = simulate(
      only: [],
      () => tasks.map_index(2, i => planners[i].post_call(Server.reviews.accept(seen[i]))),
    )
    expect replies.map(reply => reply.status()).sorted() == [200, 400]
    for i, id in ids {
      expect crew.page(id).standing.status
        == if replies[i].status() == 200 { :accepted } else { :waiting }
    }
  })
}

test "an acceptance is saved once, even if the server crashes or its disk fails" {
  play(() => {
    crew = Team()
    id = crew.hand_in(figures(faulty))
    (same_call, accepting) =
      (crew.pat.with_header("idempotency-key", "k1"), Server.reviews.accept(crew.seen(id)))
    _ = simulate(() => same_call.post_call(accepting))
    same_call.send(accepting)
    expect crew.page(id).versions[0].decisions.size == 1
  })
}

// That's room for a counter who saves at every stop of a line with 100 of them.
test "a sheet takes 100 versions and no more, and can then still be reviewed or replaced"
    with test_tabs {
  set_time_limit(2m)
  play(() => {
    crew = Team()
    at_version = List.filled_by(102, number => figures([(number, 0)] + faulty[1..]))
    id = crew.hand_in(at_version[1])
    for number in 2..=100 {
      _ = crew.ann.send(
        Server.sheets.correct(id, 0, changing(at_version[number - 1], at_version[number]))
      )
    }

    expect crew.correct(id, at_version[101]) fails e
      and e.message == "This sheet has had 100 versions. Withdraw it, and hand in a new one."
    expect crew.ann.send(Server.sheet_page.get(id)).allowed == [:withdraw]
    expect crew.ann.open_tab("/sheets/{id}").has_text(css("aside"), "no room for another version")
    crew.accept(id)
    crew.send_back(id)
    crew.withdraw(id)
    crew.accept(crew.hand_in(at_version[101]))
    expect crew.page(id).versions.map(it => it.figures) == at_version[1..101]
  })
}
