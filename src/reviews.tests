// What happens between a counter and the planners.
import tasks
import test_tabs { css }
import server/scenarios { TestClient, kill, start }
import /share/repair { Repair }
import /share/review { Action, Status }
import ./main { play }
import ./people { invited }
import ./sample_trips { balanced, changing, faulty, figures }
import ./sheets
import ./sheet_page
import ./team { Team }

with scenarios

test "an accepted sheet keeps its figures, and has the repair beside them after a restart" {
  play(() => {
    team = Team()
    id = team.hand_in(figures(faulty))
    team.accept(id)
    kill()
    start([])
    [only] = team.page(id).versions else panic("accepting made a version")
    expect only.figures == figures(faulty)
    expect only.decisions.map(it => (it.verdict, it.by_name))
      == [(:accepted(Repair { stop: 1, missed_ons: 3, missed_offs: 5 }), "pat")]
  })
}

test "a repair can't be accepted once the counter has changed the sheet, even back again" {
  play(() => {
    team = Team()
    id = team.hand_in(figures(faulty))
    seen = team.seen(id)
    for changed in [figures(balanced), figures(faulty)] {
      team.correct(id, changed)
      for deciding in [Server.reviews.accept(seen), Server.reviews.send_back(seen, "Why?")] {
        expect team.pat.send(deciding) fails e and e.message.starts_with("The counter has changed")
      }
    }

    team.accept(id)
    expect team.page(id).versions.map(it => it.figures)
      == [figures(faulty), figures(balanced), figures(faulty)]
  })
}

test "saving the same figures makes a version only if the sheet has to go back to the planners" {
  play(() => {
    team = Team()
    id = team.hand_in(figures(faulty))
    team.correct(id, figures(faulty))
    expect team.page(id).standing.version == 1
    if each(true, false) { team.send_back(id) } else { team.withdraw(id) }
    team.correct(id, figures(faulty))
    expect team.page(id).standing == Standing { id, version: 2, status: :waiting }
  })
}

test "a correction is checked as a new sheet is, and doesn't overwrite another device's" {
  play(() => {
    team = Team()
    id = team.hand_in(figures(faulty))
    expect team.correct(id, figures(faulty[1..])) fails e
      and e.message.starts_with("This line has 5 stops")
    team.correct(id, figures(balanced))
    late = changing(figures(faulty), figures(faulty, departure: "09:00"))
    expect team.ann.send(Server.sheets.correct(id, 0, late)) fails e
      and e.code == "changed_elsewhere"
  })
}

test "only one sheet for a trip can be accepted at a time" {
  play(() => {
    team = Team()
    (first, second) = (team.hand_in(figures(faulty)), team.hand_in(figures(balanced)))
    team.accept(first)
    expect team.accept(second) fails e and e.message.starts_with("Another sheet for this trip")
    team.accept(team.hand_in(figures(faulty, departure: "08:16")))
    team.accept(team.hand_in(figures(faulty, date: "2027-02-28")))
    team.accept(team.way_back().hand_in(figures(faulty)))
    team.send_back(first)
    team.accept(second)
  })
}

test "a planner can't review a sheet that they counted" {
  play(() => {
    team = Team()
    id = team.hand_in(figures(faulty), by: team.pat)
    refusal = "You counted this trip, so another planner has to review it."
    expect team.accept(id) fails e and e.message == refusal
    expect team.send_back(id) fails e and e.message == refusal
  })
}

fn succeeds_at(action: Action, person: TestClient, team: Team, id: Str) -> Bool {
  change = changing(team.page(id).versions[0].figures, figures(balanced))
  reply = match action {
    :correct => person.post_call(Server.sheets.correct(id, team.page(id).setbacks.size, change))
    :withdraw => person.post_call(Server.sheets.withdraw(team.seen(id)))
    :accept => person.post_call(Server.reviews.accept(team.seen(id)))
    :send_back => person.post_call(Server.reviews.send_back(team.seen(id), "Why?"))
  }

  expect reply.status() is 200 | 403
  reply.status() == 200
}

table expected_actions(status: Status, is_counter: Bool) -> List<Action> {
  :waiting or :returned | true  => [:correct, :withdraw]
  :withdrawn            | true  => [:correct]
  :waiting              | false => [:accept, :send_back]
  :accepted             | false => [:send_back]
  _                     | _     => []
}

test "at each status, the page is offered just what the server allows" {
  play(() => {
    (team, status, is_counter) = (Team(), Status.all[each(0..4)], each(true, false))
    person = if is_counter { team.ann } else { team.pat }
    for hour, action in Action.all {
      id = team.hand_in(figures(faulty, departure: "0{hour}:00"))
      match status {
        :waiting => {}
        :returned => team.send_back(id)
        :accepted => team.accept(id)
        :withdrawn => team.withdraw(id)
      }

      expected = expected_actions(status, is_counter)
      expect person.send(Server.sheet_page.get(id)).allowed == expected
      expect succeeds_at(action, person, team, id) == expected.has(action)
    }
  })
}

test "when two planners and the counter act at once, just one of them does" {
  play(() => {
    (team, (quinn, _)) = (Team.of_two(), invited("quinn", :planner))
    id = team.hand_in(figures(faulty))
    seen = team.seen(id)
    simulate(only: [], () => {
      replies = tasks.map_index(3, i => match i {
        0 => team.pat.post_call(Server.reviews.accept(seen))
        1 => quinn.post_call(Server.reviews.accept(seen))
        else => team.ann.post_call(
          Server.sheets.correct(id, 0, changing(figures(faulty), figures(balanced)))
        )
      })

      expect replies.count(reply => reply.status() == 200) == 1
    })

    expect team.page(id).standing is Standing { version: 1, status: :accepted, .. }
      | Standing { version: 2, status: :waiting, .. }
  })
}

test "when two planners accept different sheets for one trip at once, it's counted once" {
  play(() => {
    (team, (quinn, _)) = (Team.of_two(), invited("quinn", :planner))
    ids = [team.hand_in(figures(faulty)), team.hand_in(figures(balanced))]
    (planners, seen) = ([team.pat, quinn], ids.map(id => team.seen(id)))
    replies = simulate(
      only: [],
      () => tasks.map_index(2, i => planners[i].post_call(Server.reviews.accept(seen[i]))),
    )
    expect replies.map(reply => reply.status()).sorted() == [200, 400]
    for i, id in ids {
      expect team.status(id) == if replies[i].status() == 200 { :accepted } else { :waiting }
    }
  })
}

test "an acceptance is saved once, even if the server crashes or its disk fails" {
  play(() => {
    team = Team()
    id = team.hand_in(figures(faulty))
    (same_call, accepting) =
      (team.pat.with_header("idempotency-key", "k1"), Server.reviews.accept(team.seen(id)))
    _ = simulate(() => same_call.post_call(accepting))
    same_call.send(accepting)
    expect team.page(id).versions[0].decisions.size == 1
  })
}

// That's room for a counter who saves at every stop of a line with 100 of them.
test "a sheet takes 100 versions and no more, and can then still be reviewed or replaced"
    with test_tabs {
  set_time_limit(2m)
  play(() => {
    team = Team()
    at_version = List.filled_by(102, number => figures([(number, 0)] + faulty[1..]))
    id = team.hand_in(at_version[1])
    for number in 2..=100 {
      _ = team.ann.send(
        Server.sheets.correct(id, 0, changing(at_version[number - 1], at_version[number]))
      )
    }

    expect team.correct(id, at_version[101]) fails e
      and e.message == "This sheet has had 100 versions. Withdraw it, and hand in a new one."
    expect team.ann.send(Server.sheet_page.get(id)).allowed == [:withdraw]
    expect team.ann.open_tab("/sheets/{id}").has_text(css("aside"), "no room for another version")
    team.accept(id)
    team.send_back(id)
    team.withdraw(id)
    team.accept(team.hand_in(at_version[101]))
    expect team.page(id).versions.map(it => it.figures) == at_version[1..101]
  })
}
