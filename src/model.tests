// Runs long mixes of calls on both the server and a plain list, which is written from NOTES.md and
// uses none of the server's code. People often act on what they saw some steps ago.
import calls { Edit, Seen }
import random
import extra/data_table { Query }
import server/scenarios { TestClient, kill, start }
import /share/review { Action, Standing, Status }
import /share/survey { Survey }
import /share/trip { Direction, Figures, Route }
import ./main { play }
import ./people { invited }
import ./report
import ./reviews
import ./sheet_list
import ./sheets
import ./team { Team, balanced, faulty, figures }

with scenarios

// Pat and Quinn are planners, and all three count.
type Who = ann | pat | quinn

data Paper {
  id: Text,
  counter: Who,
  direction: Direction,
  versions: List<Figures>,
  status: Status = :waiting,
  setbacks: Int = 0,  // How many times it has been returned or withdrawn.
}

fn Paper.latest(self) -> Figures { @versions[@versions.size - 1] }

fn Paper.standing(self) -> Standing {
  Standing { id: @id, version: @versions.size, status: @status }
}

fn Paper.adds_up(self) -> Bool { @latest().counts == figures(balanced).counts }

// The repaired load after each stop, worked out by hand.
fn Paper.loads(self) -> List<Int> {
  if @adds_up() { [10, 14, 9, 6, 0] } else { [4, 2, 0, 8, 0] }
}

fn is_taken(paper: Paper, papers: [Paper]) -> Bool {
  papers.any(
    other => other.status is :accepted
      and other.direction == paper.direction
      and other.latest().departure == paper.latest().departure
  )
}

// Returns the sheet as the action leaves it, or none if it's refused.
fn expected(
  action: Action,
  who: Who,
  seen: Paper,
  typed: Figures,
  now: Paper,
  papers: [Paper],
) -> Paper? {
  is_own = who == now.counter
  may_review = who != :ann and not is_own
  is_current = seen.standing() == now.standing()
  may_correct = is_own and seen.latest() == now.latest() and seen.setbacks == now.setbacks
  match (action, now.status) {
    (:correct, :waiting) if may_correct and typed == now.latest() => now
    (:correct, :waiting | :returned | :withdrawn) if may_correct => Paper {
      ..now,
      versions: now.versions + [typed],
      status: :waiting,
    }
    (:withdraw, :waiting | :returned) if is_own and is_current => Paper {
      ..now,
      status: :withdrawn,
      setbacks: now.setbacks + 1,
    }
    (:send_back, :waiting | :accepted) if may_review and is_current => Paper {
      ..now,
      status: :returned,
      setbacks: now.setbacks + 1,
    }
    (:accept, :waiting) if may_review and is_current and not is_taken(now, papers) => Paper {
      ..now,
      status: :accepted,
    }
    else => none
  }
}

fn goes_through(action: Action, person: TestClient, seen: Paper, typed: Figures) -> Bool {
  standing = Seen.of(seen.standing())
  reply = match action {
    :correct =>
      person.post_call(Server.sheets.correct(seen.id, seen.setbacks, Edit.of(seen.latest(), typed)))
    :withdraw => person.post_call(Server.sheets.withdraw(standing))
    :accept => person.post_call(Server.reviews.accept(standing))
    :send_back => person.post_call(Server.reviews.send_back(standing, "Why?"))
  }

  expect reply.status() < 500
  reply.status() == 200
}

fn compare(crew: Team, papers: [Paper]) {
  for paper in papers {
    page = crew.page(paper.id)
    expect page.standing == paper.standing()
      and page.versions.map(it => it.figures) == paper.versions
  }

  for (who, person) in [(Who.ann, crew.ann), (Who.pat, crew.pat)] {
    theirs = papers.filter(it => who is :pat or it.counter == who)
    listed =
      person.send(Server.sheet_list.list(:everything, Query {})).page.rows.sorted_by(row => row.id)
    expect listed.map(row => (row.id, row.status, row.departure, row.repair?.is_needed()))
      == theirs.map(it => (it.id, it.status, it.latest().departure, some(not it.adds_up())))
  }

  reports = crew.pat.send(Server.report.routes(Survey {}))
  accepted = papers.filter(paper => paper.status is :accepted)
  for direction in Direction.all {
    trips = accepted.filter(paper => paper.direction == direction)
    totals = List.filled_by(4, at => trips.sum(paper => paper.loads()[at]))
    shown = reports.filter(it => it.route.direction == direction)
    expect shown.map(
      it => (it.crowding.trip_count, it.crowding.stretches.map(stretch => stretch.total))
    ) == if trips.is_empty() { [] } else { [(Int(trips.size), totals)] }
  }

  // The download's last column is the repaired load.
  rows = crew.pat.get("/accepted-trips.csv").body.lines()
  expect rows[1..].map(row => row.cut_last(',').1?.to_int() else -1)
    == accepted.flat_map(paper => paper.loads())
}

test "the sheets, their list, the report and the download agree with a plain list" (seed: u8) {
  set_time_limit(5m)
  play(() => {
    (crew, (quinn, _)) = (Team(), invited("quinn", :planner))
    people = [crew.ann, crew.pat, quinn]
    var dice = random.new(seed), papers = List<Paper>(), looks = List<Paper>()
    for step in 0..60 {
      who = Who.all[dice.below(3)]

      // There are only two times, so that sheets are often for the same trip.
      typed = figures([balanced, faulty][dice.below(2)], departure: "0{7 + dice.below(2)}:00")
      if step < 4 {
        route = Route { ..crew.route, direction: Direction.all[dice.below(2)] }
        id = people[Int(who)].send(Server.sheets.hand_in(route, typed))
        papers.push(Paper { id, counter: who, direction: route.direction, versions: [typed] })
        looks.push(papers[step])
        continue
      }

      (at, action) = (dice.below(papers.size), Action.all[dice.below(4)])
      if dice.below(2) == 0 { looks[at] = papers[at] }
      outcome = expected(action, who, looks[at], typed, papers[at], papers)
      expect goes_through(action, people[Int(who)], looks[at], typed) == (outcome is not none)
      if outcome is some(changed) {
        papers[at] = changed
        compare(crew, papers)
      }
    }

    kill()
    start([])
    compare(crew, papers)
  })
}
