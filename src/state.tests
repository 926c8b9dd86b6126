// These tests break each rule on purpose. The mutations never do, so nothing else would notice if a
// rule were weakened or removed.
import ./contents { Contents }

// Mei is a chemist, and anyone else is an operator.
fn broken_rule(before: State, user_id: Str, make_edit: fn(edit State)) -> Text? {
  role: Role = if user_id == "mei" { :chemist } else { :operator }
  var after = copy before, tx = saved_state.fake_tx(user_id, Moment.epoch(), role.rank())
  make_edit(edit after)
  saved_state.run_rules(before, after, edit tx)
  tx.broken_rule.map(error => "{error.text()}")
}

const toc = Method { name: "TOC", volume: 100, max_age_hours: 48, unit: "mg/L" }

const collected_at = Moment.from_seconds(1_800_000_000)

const bottle = Bottle {
  label: "A",
  point_id: "ro",
  collected_at,
  shelf: "",
  contents: Contents { kept: 250 },
}

fn sample_state() -> State {
  var sample = State {}
  sample.points.insert("ro", Point { name: "RO permeate", description: "" })
  sample.methods.insert("toc", toc)
  sample.bottles.insert("a", bottle)
  sample.history.insert(("a", "1"), Entry { author_id: "mei", at: collected_at, text: "logged it" })
  sample
}

fn is_allowed(user_id: Str, make_edit: fn(edit State)) -> Bool {
  broken_rule(sample_state(), user_id, make_edit) is none
}

test "only the laboratory can set someone else's name" {
  expect is_allowed(each("raj", "mei"), db => db.names.put("raj", "Raj"))
  expect not is_allowed("siti", db => db.names.put("raj", "Raj"))
}

test "only the laboratory changes its lists, and nothing is removed" {
  point = Point { name: "UV outlet", description: "" }
  expect is_allowed("mei", db => db.points.put(each("ro", "uv"), point))
  expect not is_allowed("raj", db => db.points.put(each("ro", "uv"), point))
  expect not is_allowed("mei", db => db.points.remove("ro"))
  expect is_allowed("mei", db => db.methods.put("doc", toc))
  expect not is_allowed("raj", db => db.methods.put("doc", toc))
  expect not is_allowed("mei", db => db.methods.remove("toc"))
}

test "only the laboratory changes a bottle, and none is removed" {
  moved = Bottle { ..bottle, shelf: "Fridge 2" }
  expect is_allowed("mei", db => db.bottles.put("a", moved))
  expect not is_allowed("raj", db => db.bottles.put("a", moved))
  expect not is_allowed("mei", db => db.bottles.remove("a"))
}

test "history is only added to" {
  entry = Entry { author_id: "mei", at: collected_at, text: "discarded it" }
  expect is_allowed("mei", db => db.history.put(("a", "2"), entry))
  expect not is_allowed("mei", db => db.history.put(("a", "1"), entry))
  expect not is_allowed("mei", db => db.history.remove(("a", "1")))
}
