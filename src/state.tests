// These tests break each rule on purpose. The mutations never do, so nothing else would notice if a
// rule were weakened or removed.
import ./contents { Contents }
import ./records { Ask, Finding, Portion, Run, Stage }

const collected_at = Moment.from_seconds(1_800_000_000)
const toc = Method { name: "TOC", volume: 100, max_age_hours: 48, unit: "mg/L" }

const bottle = Bottle {
  label: "A",
  point_id: "ro",
  collected_at,
  shelf: "",
  contents: Contents { kept: 250 },
}

const portion = Portion { bottle_id: "a", volume: 100 }
const run = Run { portion, started_at: collected_at, start_by: collected_at + 48h }
const finding = Finding { value: "0.04", unit: "mg/L", comment: "" }
const entry = Entry { author_id: "mei", at: collected_at, text: "logged it" }

const ask = Ask {
  asker_id: "raj",
  at: collected_at,
  method_id: "toc",
  point_id: "ro",
  day: bottle.day(),
  question: "",
  is_urgent: false,
}

// Raj has one request, and there's one bottle.
fn lab_with(stage: Stage) -> State {
  var db = State {}
  db.points.insert("ro", Point { name: "RO permeate", description: "" })
  db.methods.insert("toc", toc)
  db.history.insert(("a", "1"), entry)
  db.notes.insert(("a", "1"), Private("laboratory", entry))
  force(edit db, stage)
  db
}

// Sets the request's stage with no checks, and makes the bottle's figures agree.
fn force(edit db: State, stage: Stage) {
  (promised, used) = (stage.promise()?.volume else 0, stage.run()?.portion.volume else 0)
  db.bottles.put("a", Bottle { ..bottle, contents: Contents { kept: 250, promised, used } })
  db.requests.put("1", Request { ask, stage })
}

// Mei is a chemist, and anyone else is an operator.
fn is_allowed(
  user_id: Str,
  stage: Stage = :waiting,
  age: Duration = 0s,
  make_edit: fn(edit State),
) -> Bool {
  role: Role = if user_id == "mei" { :chemist } else { :operator }
  before = lab_with(stage)
  var after = copy before, tx = saved_state.fake_tx(user_id, collected_at + age, role.rank())
  make_edit(edit after)
  saved_state.run_rules(before, after, edit tx)
  tx.broken_rule is none
}

fn may_move(user_id: Str, from: Stage, to: Stage, age: Duration = 0s) -> Bool {
  is_allowed(user_id, stage: from, age: age, db => force(edit db, to))
}

test "only the laboratory can set someone else's name" {
  expect is_allowed(each("raj", "mei"), db => db.names.put("raj", "Raj"))
  expect not is_allowed("siti", db => db.names.put("raj", "Raj"))
}

test "only the laboratory changes its lists, and nothing is removed" {
  point = Point { name: "UV outlet", description: "" }
  expect is_allowed("mei", db => db.points.put(each("ro", "uv"), point))
  expect not is_allowed("raj", db => db.points.put(each("ro", "uv"), point))
  expect not is_allowed("mei", db => db.points.remove("ro"))
  expect is_allowed("mei", db => db.methods.put("doc", toc))
  expect not is_allowed("raj", db => db.methods.put("doc", toc))
  expect not is_allowed("mei", db => db.methods.remove("toc"))
}

test "only the laboratory changes a bottle, and none is removed" {
  moved = Bottle { ..bottle, shelf: "Fridge 2" }
  expect is_allowed("mei", db => db.bottles.put("a", moved))
  expect not is_allowed("raj", db => db.bottles.put("a", moved))
  expect not is_allowed("mei", db => db.bottles.remove("a"))
}

test "a bottle that's promised or used keeps its point and time" {
  is_moved = each(true, false)
  for stage in [Stage.waiting, :accepted(portion), :started(run)] {
    is_changed = is_allowed("mei", stage: stage, db => {
      _ = db.bottles.update("a", it => {
        if is_moved { it.point_id = "uv" } else { it.collected_at += 1m }
      })
    })

    expect is_changed == (stage is :waiting)
  }
}

test "an operator only asks and cancels, and what was asked stays" {
  expect is_allowed("raj", db => db.requests.put("2", Request { ask }))
  expect not is_allowed(each("siti", "mei"), db => db.requests.put("2", Request { ask }))
  expect not is_allowed("raj", db => db.requests.put("2", Request { ask, stage: :declined("") }))
  expect not is_allowed("mei", db => db.requests.put("1", Request {
    ask: Ask { ..ask, point_id: "uv" },
  }))

  expect not is_allowed("mei", db => db.requests.remove("1"))
  expect may_move("raj", :accepted(portion), :canceled(none, ""))
  expect not may_move("siti", :accepted(portion), :canceled(none, ""))
  expect not may_move("raj", :waiting, :declined(""))
}

test "a request moves in order, and keeps the water that it has used" {
  expect may_move("mei", :started(run), each(Stage.canceled(run, ""), :reported(run, finding)))
  expect not may_move("mei", :started(run), each(Stage.canceled(none, ""), :waiting, :declined("")))
  expect not may_move(
    "mei",
    :accepted(portion),
    each(Stage.canceled(run, ""), :reported(run, finding)),
  )
  expect not may_move("mei", :waiting, :started(run))
  expect not may_move("mei", each(Stage.declined(""), :canceled(none, "")), :waiting)
}

test "a request is promised fresh water from its point and day" {
  expect may_move("mei", :waiting, :accepted(portion), age: 48h)
  expect not may_move("mei", :waiting, :accepted(portion), age: 48h + 1ms)
  expect not may_move("mei", :waiting, :accepted(Portion { ..portion, volume: 99 }))

  wrong =
    each(Bottle { ..bottle, point_id: "uv" }, Bottle { ..bottle, collected_at: collected_at - 24h })
  expect not is_allowed("mei", db => {
    db.bottles.put("b", Bottle {
      ..wrong,
      label: "B",
      contents: Contents { kept: 250, promised: 100 },
    })

    db.requests.put("1", Request { ask, stage: :accepted(Portion { ..portion, bottle_id: "b" }) })
  })
}

test "no test is started past its age limit, or said to have started earlier" {
  for age in [48h, 48h + 1ms] {
    started = Stage.started(Run { ..run, started_at: collected_at + age })
    expect may_move("mei", :accepted(portion), started, age: age) == (age == 48h)
  }

  expect not may_move("mei", :accepted(portion), :started(run), age: 1h)
}

test "a bottle's figures are what its requests add up to" {
  expect not is_allowed("mei", db => db.requests.put("1", Request {
    ask,
    stage: :accepted(portion),
  }))

  stage = each(Stage.accepted(portion), :started(run))
  expect not is_allowed("mei", stage: stage, db => db.bottles.put("a", bottle))
}

test "history is only added to" {
  changed = Entry { ..entry, text: "discarded it" }
  expect is_allowed("mei", db => db.history.put(("a", "2"), changed))
  expect not is_allowed("mei", db => db.history.put(("a", "1"), changed))
  expect not is_allowed("mei", db => db.history.remove(("a", "1")))
}

test "only the laboratory writes bench notes, and only adds to them" {
  note = Private("laboratory", Entry { ..entry, text: "The cap was loose." })
  expect is_allowed("mei", db => db.notes.put(("a", "2"), note))
  expect not is_allowed("raj", db => db.notes.put(("a", "2"), note))
  expect not is_allowed("mei", db => db.notes.put(("a", "1"), note))
  expect not is_allowed("mei", db => db.notes.remove(("a", "1")))
}
