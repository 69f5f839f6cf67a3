// These tests break each rule on purpose. The mutations never do, so nothing else would notice if
// one were weakened.
import ./sample_trips { figures }
import ./sheet { Decision, SheetVersion, Version }
import /share/line { Stops }
import /share/loads { summed }
import /share/repair { Repair }
import /share/review { Verdict }
import /share/trip { Figures, Part, Route }

fn short_line() -> Line {
  Line { name: "Green", color: :green, capacity: 40, stops: ["A", "B"] }
}

// Three people get on, and `offs` get off.
fn version(offs: Int) -> Version {
  Version { figures: figures([(3, 0), (0, offs)]), handed_in_at: Moment.epoch() }
}

fn sheet_with(versions: List<Version>) -> Sheet {
  Sheet { route: Route { line_id: "green", direction: :outbound }, versions }
}

// Ann has handed in one sheet, and corrected it once.
fn anns_sheet() -> Sheet { sheet_with([version(1), version(2)]) }

fn decided(verdict: Verdict, by_id: Str, about: Int = 2) -> Sheet {
  Sheet {
    ..anns_sheet(),
    decisions: [Decision { version: about, verdict, by_id, at: Moment.epoch() }],
  }
}

// This is for the way back, so it's another trip.
fn accepted_sheet() -> Sheet {
  Sheet { ..decided(acceptance, "pat"), route: Route { line_id: "green", direction: :inbound } }
}

const acceptance: Verdict = :accepted(Repair { missed_offs: 1 })

fn sample_state() -> State {
  var sample = State {}
  sample.lines.insert("green", short_line())
  sample.sheets.insert("1", Private("ann", anns_sheet()))
  sample.sheets.insert("pats", Private("pat", anns_sheet()))
  sample.sheets.insert("accepted", Private("ann", accepted_sheet()))
  sample
}

// Returns the name of the rule that stops this edit, if any does. Pat and Quinn are planners.
fn broken_rule(user_id: Str, make_edit: fn(edit State), before: State = sample_state()) -> Text? {
  role: Role = if user_id is "pat" | "quinn" { :planner } else { :counter }
  var after = copy before, tx = saved_state.fake_tx(user_id, Moment.epoch(), role.rank())
  make_edit(edit after)
  saved_state.run_rules(before, after, edit tx)
  tx.broken_rule.map(broken => "{broken.text()}")
}

test "only a planner can set someone else's name" {
  expect broken_rule(each("ann", "pat"), db => db.names.put("ann", "Ann")) is none
  expect broken_rule("bo", db => db.names.put("ann", "Ann"))
    == "only a planner can set someone else's name"
}

test "only a planner changes a line, and none is removed" {
  rule = "only a planner changes a line, and none is removed"
  (id, renamed) = (each("green", "new"), Line { ..short_line(), name: "Lime" })
  expect broken_rule("pat", db => db.lines.put(id, renamed)) is none
  expect broken_rule("ann", db => db.lines.put(id, renamed)) == rule
  expect broken_rule("pat", db => db.lines.remove("green")) == rule
}

test "no line takes the title that another is shown under" {
  retired = Line { ..short_line(), retired_at: Moment.epoch() }
  var before = sample_state()
  before.lines.insert("old", retired)
  expect broken_rule("pat", db => db.lines.put("new", retired)) is none
  twin = each(Line { ..short_line(), name: "GREEN" }, retired, Line {
    ..short_line(),
    name: retired.title(),
  })

  expect broken_rule("pat", db => db.lines.put("new", twin), before: before)
    == "no line takes the title that another is shown under"
}

fn rule_against_saving(user_id: Str, changed: Sheet, id: Str = "1") -> Text? {
  broken_rule(user_id, db => db.sheets.put(id, Private("ann", changed)))
}

test "the counter's figures are always kept" {
  rule = "the counter's figures are always kept"
  expect rule_against_saving("ann", sheet_with([version(1), version(2), version(3)])) is none
  expect rule_against_saving("ann", sheet_with([version(3), version(2), version(3)])) == rule
  expect rule_against_saving("ann", sheet_with([version(1), version(3)])) == rule
  expect rule_against_saving("ann", sheet_with([version(1)])) == rule
  turned = Sheet { ..anns_sheet(), route: Route { line_id: "green", direction: :inbound } }
  expect rule_against_saving("ann", turned) == rule
  expect rule_against_saving("pat", Sheet { ..accepted_sheet(), decisions: [] }, id: "accepted")
    == rule
  rewritten = Sheet { ..accepted_sheet(), decisions: decided(acceptance, "quinn").decisions }
  expect rule_against_saving("quinn", rewritten, id: "accepted") == rule
  expect broken_rule(each("ann", "pat"), db => db.sheets.remove("1")) == rule
  expect broken_rule("bo", db => db.sheets.put("1", Private("bo", anns_sheet()))) == rule
}

test "only its counter puts figures on a sheet" {
  longer = sheet_with([version(1), version(2), version(3)])
  expect rule_against_saving(each("bo", "pat"), longer, id: each("1", "new"))
    == "only its counter puts figures on a sheet"
}

test "no sheet grows past 100 versions, but one that already has can be decided on" {
  full = sheet_with([version(1)] + List.filled(99, version(2)))
  longer = sheet_with(full.versions + [version(2)])
  expect rule_against_saving("ann", full) is none
  expect rule_against_saving("ann", longer, id: each("1", "new"))
    == "no sheet grows past 100 versions"

  var before = sample_state(), accepted = copy longer
  before.sheets.put("1", Private("ann", longer))
  accepted.decide(acceptance, "pat", Moment.epoch())
  expect broken_rule("pat", db => db.sheets.put("1", Private("ann", accepted)), before: before)
    is none
}

test "a sheet has figures for each stop of its line" {
  rule = "a sheet has figures for each stop of its line"
  three_stops = Version { ..version(1), figures: figures([(3, 0), (0, 1), (0, 2)]) }
  expect rule_against_saving("ann", sheet_with([three_stops]), id: "new") == rule
  lost = Sheet { ..anns_sheet(), route: Route { line_id: "nowhere", direction: :inbound } }
  expect rule_against_saving("ann", lost, id: "new") == rule
}

test "an accepted sheet can't be changed until it's returned" {
  var corrected = accepted_sheet(), withdrawn = accepted_sheet(), returned = accepted_sheet()
  corrected.versions.push(version(3))
  withdrawn.decide(:withdrawn, "ann", Moment.epoch())
  returned.decide(:returned("Why?"), "pat", Moment.epoch())
  expect rule_against_saving("ann", each(corrected, withdrawn), id: "accepted")
    == "an accepted sheet can't be changed until it's returned"
  expect rule_against_saving("pat", returned, id: "accepted") is none
}

test "a decision is about the counter's latest figures" {
  rule = "a decision is about the counter's latest figures"
  expect rule_against_saving("pat", decided(acceptance, "pat")) is none
  expect rule_against_saving("pat", decided(acceptance, "pat", about: each(1, 3))) == rule
  expect rule_against_saving("ann", decided(acceptance, "pat"), id: "new") == rule

  // The rules only judge one decision, so a change can't slip in a second, or new figures after it.
  var twice = decided(:withdrawn, "ann"), overtaken = decided(:withdrawn, "ann")
  twice.decide(acceptance, "pat", Moment.epoch())
  overtaken.versions.push(version(3))
  expect rule_against_saving("ann", each(twice, overtaken)) == rule
}

test "only a waiting sheet is accepted, and only a reopened part returns to an earlier status" {
  // A sheet starts out waiting, and may skip any of these.
  steps: List<(Verdict, Text)> = [
    (acceptance, "pat"),
    (:returned("Why?"), "pat"),
    (:withdrawn, "ann"),
  ]
  (first, second) = (each(0..3), each(0..3))
  var before = sample_state(), changed = decided(steps[first].0, steps[first].1)
  before.sheets.put("1", Private("ann", changed))
  (verdict, user_id) = steps[second]
  changed.decide(verdict, user_id, Moment.epoch())
  broken = broken_rule(user_id, db => db.sheets.put("1", Private("ann", changed)), before: before)
  expect broken == match (first, second) {
    (0, 1) | (1, 2) => none
    (0, 2) => "an accepted sheet can't be changed until it's returned"
    else =>
      "only a waiting sheet is accepted, and only a reopened part returns to an earlier status"
  }
}

test "another planner reviews a sheet, and its counter withdraws it" {
  rule = "another planner reviews a sheet, and its counter withdraws it"
  verdict: Verdict = each(acceptance, :returned("Why?"))
  expect rule_against_saving("bo", decided(verdict, "bo")) == rule
  expect rule_against_saving("quinn", decided(verdict, "pat")) == rule
  expect rule_against_saving("pat", decided(:withdrawn, "pat")) == rule
  expect rule_against_saving("ann", decided(:withdrawn, "ann")) is none
  expect broken_rule("pat", db => db.sheets.put("pats", Private("pat", decided(verdict, "pat"))))
    == rule
}

test "the repair that's accepted is the one that was proposed" {
  other = each(Repair {}, Repair { missed_ons: 1, missed_offs: 2 })
  expect rule_against_saving("pat", decided(:accepted(other), "pat"))
    == "the repair that's accepted is the one that was proposed"
}

// Three people get on at the doors that this part watches, and one gets off.
fn part(number: Int, crew_size: Int = 2, departure: Str = "08:15") -> Sheet {
  counted = figures([(3, 0), (0, 1)], departure: departure)
  sheet_with([
    Version { ..version(1), figures: Figures { ..counted, part: Part { number, crew_size } } },
  ])
}

// Ann has parts 1 and 2 of a trip waiting, and several that don't go with that part 1.
fn waiting_crew() -> State {
  var sample = sample_state()
  for (id, sheet) in [
    ("front", part(1)),
    ("back", part(2)),
    ("second front", part(1)),
    ("of three", part(2, crew_size: 3)),
    ("later", part(2, departure: "08:16")),
  ] {
    sample.sheets.insert(id, Private("ann", sheet))
  }

  sample
}

fn crew_of(ids: [Str]) -> CrewAcceptance {
  CrewAcceptance {
    parts: ids.map(id => SheetVersion { id, version: 1 }),
    sums: summed([(6, 0), (0, 2)]),
    repair: Repair { missed_offs: 4 },
  }
}

fn decide(edit db: State, id: Str, verdict: Verdict) {
  var changed = copy sheet_rules.inside(db.sheets.get(id) else never)
  changed.decide(verdict, "pat", Moment.epoch())
  db.sheets.put(id, Private("ann", changed))
}

fn accept_crew(edit db: State, crew: CrewAcceptance, ids: [Str] = ["front", "back"]) {
  db.crew_acceptances.put("crew", Private("pat", crew))
  for id in ids { decide(edit db, id, :accepted_in_crew("crew")) }
}

fn rule_against_accepting(crew: CrewAcceptance, ids: [Str] = ["front", "back"]) -> Text? {
  broken_rule("pat", db => accept_crew(edit db, crew, ids: ids), before: waiting_crew())
}

test "an accepted crew is the sum of one sheet for each part, with the proposed repair" {
  rule = "an accepted crew is the sum of one sheet for each part, with the proposed repair"
  right = crew_of(["front", "back"])
  expect rule_against_accepting(right) is none
  expect rule_against_accepting(right, ids: ["front"]) == rule
  for wrong in [
    crew_of(["back", "front"]),
    CrewAcceptance { ..right, sums: summed([(7, 0), (0, 3)]) },
    CrewAcceptance { ..right, repair: Repair { missed_ons: 1, missed_offs: 5 } },
    CrewAcceptance { ..right, parts: [right.parts[0], SheetVersion { id: "back", version: 2 }] },
  ] {
    expect rule_against_accepting(wrong) == rule
  }

  for other in ["of three", "later"] {
    expect rule_against_accepting(crew_of(["front", other]), ids: ["front", other]) == rule
  }

  expect rule_against_accepting(crew_of(["front", "front"]), ids: ["front"]) == rule
}

test "a crew's parts are accepted all together or not at all" {
  rule = "a crew's parts are accepted all together or not at all"
  expect rule_against_accepting(crew_of(["front", "back"]), ids: ["front", "back", "later"]) == rule

  var accepted = waiting_crew()
  accept_crew(edit accepted, crew_of(["front", "back"]))
  alone: Verdict = each(:returned("Why?"), :reopened)
  expect broken_rule("pat", db => decide(edit db, "back", alone), before: accepted) == rule

  var reopened = copy accepted
  decide(edit reopened, "back", :returned("Why?"))
  decide(edit reopened, "front", :reopened)
  expect broken_rule("pat", db => db.sheets = copy reopened.sheets, before: accepted) is none
  expect broken_rule(
    "pat",
    db => decide(edit db, "front", :accepted_in_crew("crew")),
    before: reopened,
  ) == rule
}

test "a part has no repair of its own, and a single sheet is never reopened" {
  own: Verdict = :accepted(Repair { missed_offs: 2 })
  expect broken_rule("pat", db => decide(edit db, "front", own), before: waiting_crew())
    == "the repair that's accepted is the one that was proposed"
  expect broken_rule("pat", db => decide(edit db, each("1", "accepted"), :reopened))
    == "only a waiting sheet is accepted, and only a reopened part returns to an earlier status"
}

test "a crew's acceptance is never changed or removed" {
  rule = "a crew's acceptance is never changed or removed"
  var before = waiting_crew()
  accept_crew(edit before, crew_of(["front", "back"]))
  other = Private("pat", crew_of(["second front", "back"]))
  expect broken_rule("pat", db => db.crew_acceptances.put("crew", other), before: before) == rule
  expect broken_rule("pat", db => db.crew_acceptances.remove("crew"), before: before) == rule
}

test "a release only starts if each accepted crew's trip fits its line and is possible" {
  right = crew_of(["front", "back"])
  for (crew, starts) in [
    (copy right, true),
    (CrewAcceptance { ..right, repair: Repair {} }, false),
    (CrewAcceptance { ..right, sums: summed([(6, 0), (0, 2), (0, 0)]) }, false),
  ] {
    var found = waiting_crew()
    accept_crew(edit found, crew)
    expect sound_sheets.accepted_crews_are_sound(State {}, found) == starts
  }
}

fn rename(edit db: State, stops: Stops) {
  was = db.lines.get("green")?.stops else never
  db.earlier_stops.insert(("green", "{db.earlier_stops.size()}"), was)
  db.lines.put("green", Line { ..short_line(), stops })
}

test "an edit keeps a line's number of stops, and moves no name" {
  expect broken_rule("pat", db => rename(edit db, ["A", "C"])) is none
  stops: Stops = each(["B", "A"], ["A", "B", "C"])
  expect broken_rule("pat", db => rename(edit db, stops))
    == "an edit keeps a line's number of stops, and moves no name"
}

test "a stop's earlier names are kept, and none of them moves" {
  var before = sample_state()
  rename(edit before, ["X", "Y"])
  rule = "a stop's earlier names are kept"
  renamed = Line { ..short_line(), stops: ["X", "Z"] }
  expect broken_rule("pat", db => db.lines.put("green", renamed), before: before) == rule
  expect broken_rule("pat", db => db.earlier_stops.remove(("green", "0")), before: before) == rule

  expect broken_rule("pat", db => rename(edit db, ["A", "B"]), before: before) is none
  stops: Stops = each(["B", "A"], ["X", "A"], ["y", "x"])
  expect broken_rule("pat", db => rename(edit db, stops), before: before)
    == "no name moves from a position that it has ever had"
}

// A release starts by testing every row against an empty State.
fn would_start_on(sheet: Sheet) -> Bool {
  var found = sample_state()
  found.sheets.put("1", Private("ann", sheet))
  sound_sheets.changed_sheets_are_sound(State {}, found)
}

test "a release only starts if every version fits its line and every accepted trip is possible" {
  three_stops = Version { ..version(1), figures: figures([(3, 0), (0, 1), (0, 2)]) }
  expect would_start_on(decided(acceptance, "pat"))
  expect would_start_on(decided(:accepted(Repair { missed_ons: 1, missed_offs: 2 }), "pat"))
  expect not would_start_on(
    each(
      sheet_with([three_stops, version(1)]),
      Sheet { ..anns_sheet(), route: Route { line_id: "nowhere", direction: :inbound } },
      decided(:withdrawn, "ann", about: 0),
      decided(:withdrawn, "ann", about: 3),
      decided(:accepted(Repair {}), "pat"),
      decided(acceptance, "pat", about: 1),
    )
  )
}

test "a change that passes the rules is still refused if an earlier version doesn't fit the line" {
  three_stops = Version { ..version(1), figures: figures([(3, 0), (0, 1), (0, 2)]) }
  expect rule_against_saving("ann", sheet_with([three_stops, version(1)]), id: "new")
    == "a sheet fits its line, and its accepted repairs make the trip possible"
}
