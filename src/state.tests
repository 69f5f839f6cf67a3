// These tests break each rule on purpose. The mutations never do, so nothing else would notice if
// one were weakened.

fn short_line() -> Line {
  Line { name: "Green", color: :green, capacity: 40, stops: ["A", "B"] }
}

fn sample_state() -> State {
  var sample = State {}
  sample.lines.insert("green", short_line())
  sample
}

// Returns the name of the rule that stops this edit, if any does. Pat and Quinn are planners.
fn broken_rule(user_id: Str, make_edit: fn(edit State)) -> Text? {
  role: Role = if user_id is "pat" | "quinn" { :planner } else { :counter }
  before = sample_state()
  var after = copy before, tx = saved_state.fake_tx(user_id, Moment.epoch(), role.rank())
  make_edit(edit after)
  saved_state.run_rules(before, after, edit tx)
  tx.broken_rule.map(broken => "{broken.text()}")
}

test "only a planner can set someone else's name" {
  expect broken_rule(each("ann", "pat"), db => db.names.put("ann", "Ann")) is none
  expect broken_rule("bo", db => db.names.put("ann", "Ann"))
    == "only a planner can set someone else's name"
}

test "only a planner changes a line, and none is removed" {
  rule = "only a planner changes a line, and none is removed"
  (id, renamed) = (each("green", "new"), Line { ..short_line(), name: "Lime" })
  expect broken_rule("pat", db => db.lines.put(id, renamed)) is none
  expect broken_rule("ann", db => db.lines.put(id, renamed)) == rule
  expect broken_rule("pat", db => db.lines.remove("green")) == rule
}
