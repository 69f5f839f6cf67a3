// Runs long mixes of calls on both the server and a plain list, which is written from NOTES.md and
// uses none of the server's code. People often act on what they saw some steps ago.
import calls { Seen }
import random
import extra/data_table { Query }
import server/scenarios { TestClient, kill, start }
import /share/review { Action, Standing, Status }
import /share/survey { Survey }
import /share/trip { Direction, Figures, Part, Route }
import ./main { play }
import ./people { invited }
import ./report
import ./reviews
import ./sample_trips { balanced, changing, faulty, figures }
import ./sheet_list
import ./sheets
import ./team { Team }

with scenarios

// Pat and Quinn are planners, and all three count.
type Who = ann | pat | quinn

data Paper {
  id: Text,
  counter: Who,
  direction: Direction,
  versions: List<Figures>,
  status: Status = :waiting,
  setbacks: Int = 0,  // How many times it has been returned or withdrawn.
  reopenings: Int = 0,
  was_ever_returned: Bool = false,
}

fn Paper.latest(self) -> Figures { @versions[@versions.size - 1] }

fn Paper.standing(self) -> Standing {
  Standing { id: @id, version: @versions.size, status: @status, reopenings: @reopenings }
}

fn Paper.adds_up(self) -> Bool { @latest().counts == figures(balanced).counts }

fn Paper.is_part(self) -> Bool { @latest().part.crew_size > 1 }

// The sheets of its trip, in the order of their parts. A single sheet is a trip by itself.
fn Paper.trip(self, papers: [Paper]) -> List<Paper> {
  if not @is_part() { return [self] }
  papers
    .filter(
      other => @status is :waiting | :accepted
        and other.status == @status
        and other.direction == @direction
        and other.latest().departure == @latest().departure
        and other.latest().part.crew_size == @latest().part.crew_size
    )
    .sorted_by(it => it.latest().part.number)
}

// No crew here is larger than two.
fn is_complete(trip: [Paper]) -> Bool {
  match trip {
    [only] => not only.is_part()
    [front, back] => front.latest().part.number == 1 and back.latest().part.number == 2
    else => false
  }
}

// The repaired load after each stop, worked out by hand.
table repaired_loads(balanced_count: Int, faulty_count: Int) -> List<Int> {
  1 | 0 => [10, 14, 9, 6, 0]
  0 | 1 => [4, 2, 0, 8, 0]
  2 | 0 => [20, 28, 18, 12, 0]
  1 | 1 => [14, 13, 6, 11, 0]
  _ | _ => [8, 4, 0, 16, 0]
}

fn loads_of(trip: [Paper]) -> List<Int> {
  repaired_loads(trip.count(it => it.adds_up()), trip.count(it => not it.adds_up()))
}

fn is_taken(paper: Paper, papers: [Paper]) -> Bool {
  papers.any(
    other => other.status is :accepted
      and other.direction == paper.direction
      and other.latest().departure == paper.latest().departure
  )
}

// Worked out by hand, a repair is only large if none of the trip's sheets adds up. No load here is
// over the tram's 40, and no sheet is empty.
fn is_routine(trip: [Paper], papers: [Paper]) -> Bool {
  is_complete(trip)
    and trip.all(
      it => it.status is :waiting and it.latest().note == "" and not it.was_ever_returned
    )
    and trip.any(it => it.adds_up())
    and rivals(trip[0], papers).is_empty()
}

// The sheets that are waiting for its trip, apart from itself and its crew.
fn rivals(paper: Paper, papers: [Paper]) -> List<Text> {
  papers
    .filter(
      other => other.status is :waiting
        and other.direction == paper.direction
        and other.latest().departure == paper.latest().departure
        and not paper.trip(papers).has(other)
    )
    .map(it => it.id)
}

// Returns the sheets that the action changes, as it leaves them, or none if it's refused. `look` is
// all the sheets as they were when the person last opened this one.
fn expected(
  action: Action,
  who: Who,
  at: Int,
  look: [Paper],
  typed: Figures,
  papers: [Paper],
) -> List<Paper>? {
  (seen, now) = (look[at], papers[at])
  trip = now.trip(papers)
  is_own = who == now.counter
  may_review = who != :ann and not is_own and not trip.any(it => it.counter == who)
  is_trip_current = seen.trip(look).map(it => it.standing()) == trip.map(it => it.standing())
  is_current = seen.standing() == now.standing()
  may_correct = is_own and seen.latest() == now.latest() and seen.setbacks == now.setbacks
  match (action, now.status) {
    (:correct, :waiting) if may_correct and typed == now.latest() => [now]
    (:correct, :waiting | :returned | :withdrawn) if may_correct => [
      Paper { ..now, versions: now.versions + [typed], status: :waiting },
    ]
    (:withdraw, :waiting | :returned) if is_own and is_current => [
      Paper { ..now, status: :withdrawn, setbacks: now.setbacks + 1 },
    ]
    (:send_back, :waiting | :accepted) if may_review and is_current => {
      others = trip.filter(it => it.status is :accepted and it.id != now.id)
      others.map(it => Paper { ..it, status: :waiting, reopenings: it.reopenings + 1 })
        + [Paper { ..now, status: :returned, setbacks: now.setbacks + 1, was_ever_returned: true }]
    }
    (:accept, :waiting)
      if may_review and is_trip_current and is_complete(trip) and not is_taken(now, papers) =>
        trip.map(it => Paper { ..it, status: :accepted })
    else => none
  }
}

fn with_changes(papers: [Paper], changed: [Paper]) -> List<Paper> {
  papers.map(paper => changed.first_where(it => it.id == paper.id) else paper)
}

// Accepts the routine trips of the sheets at these positions singly, in that order. Returns the
// trips that went through, and all the sheets afterward.
fn accept_singly(
  who: Who,
  positions: [Int],
  look: [Paper],
  papers: [Paper],
) -> (List<List<Standing>>, List<Paper>) {
  var accepted = List<List<Standing>>(), after: List<Paper> = papers
  for at in positions {
    trip = after[at].trip(after)
    if not is_routine(trip, after) { continue }
    changed = expected(:accept, who, at, look, after[at].latest(), after) else continue
    accepted.push(trip.map(it => it.standing()))
    after = with_changes(after, changed)
  }

  (accepted, after)
}

// Asks for every trip that the person saw, routine or not, and returns the sheets afterward.
fn accept_together(person: TestClient, who: Who, look: [Paper], papers: [Paper]) -> List<Paper> {
  asked = look.map(paper => paper.trip(look).map(it => it.standing()))
  reply = person.post_call(Server.reviews.accept_routine(asked))
  (accepted, after) = accept_singly(who, [0, 1, 2, 3], look, papers)
  expect if who is :ann { reply.status() == 403 } else { reply.body.to_int() == accepted.size }
  after
}

fn goes_through(
  action: Action,
  person: TestClient,
  at: Int,
  look: [Paper],
  typed: Figures,
) -> Bool {
  seen = look[at]
  standing = Seen.of(seen.standing())
  reply = match action {
    :correct => person.post_call(
      Server.sheets.correct(seen.id, seen.setbacks, changing(seen.latest(), typed))
    )
    :withdraw => person.post_call(Server.sheets.withdraw(standing))
    :accept if seen.is_part() => person.post_call(
      Server.reviews.accept_crew(Seen.of(seen.trip(look).map(it => it.standing())))
    )
    :accept => person.post_call(Server.reviews.accept(standing))
    :send_back => person.post_call(Server.reviews.send_back(standing, "Why?"))
  }

  expect reply.status() < 500
  reply.status() == 200
}

fn compare(team: Team, papers: [Paper]) {
  for paper in papers {
    page = team.page(paper.id)
    expect page.standing == paper.standing()
      and page.versions.map(it => it.figures) == paper.versions
    trip = if paper.is_part() { paper.trip(papers) } else { [] }
    expect (page.crew?.parts.map(it => it.standing) else []) == trip.map(it => it.standing())
    expect page.rival == if paper.status is :waiting { rivals(paper, papers).first() } else { none }
  }

  for (who, person) in [(Who.ann, team.ann), (Who.pat, team.pat)] {
    theirs = papers.filter(it => who is :pat or it.counter == who)
    listed =
      person.send(Server.sheet_list.list(:everything, Query {})).page.rows.sorted_by(row => row.id)
    expect listed.map(row => (row.id, row.status, row.departure))
      == theirs.map(it => (it.id, it.status, it.latest().departure))
    for i, paper in theirs {
      trip = paper.trip(papers)
      has_repair = is_complete(trip) and (who is :pat or not paper.is_part())
      expect listed[i].repair?.is_needed()
        == if has_repair { some(not trip.all(it => it.adds_up())) } else { none }
      expect listed[i].is_incomplete
        == (who is :pat and paper.status is :waiting and not has_repair)
      expect listed[i].is_routine == (who is :pat and is_routine(trip, papers))
    }

    latest_first =
      List.filled_by(4, at => Int(at)).sorted_by(at => papers[at].latest().departure).reversed()
    expect person.send(Server.sheet_list.list(:waiting, Query {})).offered.map(it => it.sheets)
      == accept_singly(who, latest_first, papers, papers).0
  }

  reports = team.pat.send(Server.report.routes(Survey {}))
  accepted = papers.filter(paper => paper.status is :accepted and paper.latest().part.number == 1)
  for direction in Direction.all {
    trips = accepted.filter(paper => paper.direction == direction)
    totals = List.filled_by(4, at => trips.sum(paper => loads_of(paper.trip(papers))[at]))
    shown = reports.filter(it => it.route.direction == direction)
    expect shown.map(
      it => (it.crowding.trip_count, it.crowding.stretches.map(stretch => stretch.total))
    ) == if trips.is_empty() { [] } else { [(Int(trips.size), totals)] }
  }

  // The download's last column is the repaired load.
  rows = team.pat.get("/accepted-trips.csv").body.lines()
  expect rows[1..].map(row => row.cut_last(',').1?.to_int() else -1)
    == accepted.flat_map(paper => loads_of(paper.trip(papers)))
}

data Step { who: Who, at: Int, action: Action, direction: Direction, typed: Figures }

// The first four steps hand in a sheet each, and the rest act on one of them.
fn play_mix(seed: u8, draw: fn(edit random.Rng, [Paper]) -> Step) {
  play(() => {
    (team, (quinn, _)) = (Team(), invited("quinn", :planner))
    people = [team.ann, team.pat, quinn]
    var dice = random.new(seed), papers = List<Paper>()
    for _ in 0..4 {
      Step { who, direction, typed, .. } = draw(edit dice, papers)
      id = people[Int(who)].send(Server.sheets.hand_in(Route { ..team.route, direction }, typed))
      papers.push(Paper { id, counter: who, direction, versions: [typed] })
    }

    var looks = List.filled(4, papers)
    for _ in 4..60 {
      Step { who, at, action, typed, .. } = draw(edit dice, papers)
      if dice.below(2) == 0 { looks[at] = papers }
      outcome = expected(action, who, at, looks[at], typed, papers)
      expect goes_through(action, people[Int(who)], at, looks[at], typed) == (outcome is not none)
      if outcome is some(changed) {
        papers = with_changes(papers, changed)
        compare(team, papers)
      }

      if dice.below(6) == 0 {
        papers = accept_together(people[Int(who)], who, looks[at], papers)
        compare(team, papers)
      }
    }

    kill()
    start([])
    compare(team, papers)
  })
}

// There are only two times, so that sheets are often for the same trip.
fn any_step(edit dice: random.Rng) -> Step {
  Step {
    who: Who.all[dice.below(3)],
    at: dice.below(4),
    action: Action.all[dice.below(4)],
    direction: Direction.all[dice.below(2)],
    typed: Figures {
      ..figures([balanced, faulty][dice.below(2)], departure: "0{7 + dice.below(2)}:00"),
      note: if dice.below(6) == 0 { "Crowded" } else { "" },
    },
  }
}

test "the sheets, their list, the report and the download agree with a plain list" (seed: u8) {
  set_time_limit(5m)
  play_mix(seed, (edit dice, _) => any_step(edit dice))
}

// Most sheets are one of the two parts of the 07:00 or the 08:00, and most steps are taken by
// someone who may take them. Otherwise a trip would seldom be accepted and then reopened.
fn crew_step(edit dice: random.Rng, papers: [Paper]) -> Step {
  var step = any_step(edit dice)
  if papers.size < 4 { (step.at, step.action) = (papers.size, :correct) }
  step.direction = :outbound
  if step.action is :withdraw and dice.below(3) > 0 { step.action = :accept }
  if dice.below(5) > 0 {
    is_review = step.action is :accept | :send_back
    step.who = if is_review { :quinn } else { papers.get(step.at)?.counter else :ann }
  }

  if dice.below(8) > 0 {
    step.typed.part = Part { number: 1 + step.at % 2, crew_size: 2 }
  }

  if dice.below(5) > 0 {
    step.typed.departure = figures(balanced, departure: "0{7 + step.at / 2}:00").departure
  }

  step
}

test "so do crews, with single sheets among them" (seed: u8) {
  set_time_limit(5m)
  play_mix(seed, (edit dice, papers) => crew_step(edit dice, papers))
}
