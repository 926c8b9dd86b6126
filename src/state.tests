// These tests break each rule on purpose. The mutations never do, so nothing else would notice if a
// rule were weakened or removed. Each names its rule, so that another can't refuse in its place.
import ./contents { Contents }
import ./records { Ask, Finding, Hours, Limits, Portion, Run, Stage }

const collected_at = Moment.from_seconds(1_800_000_000)
const toc = Method { name: "TOC", volume: 100, limits: only("general", 48), unit: "mg/L" }

fn only(kind_id: Str, hours: Hours) -> Limits { Map.of_pairs([(Text(kind_id), hours)]) }

const bottle = Bottle {
  label: "A",
  point_id: "ro",
  collected_at,
  shelf: "",
  contents: Contents { kept: 250 },
}

const released = Bottle { ..bottle, contents: Contents { kept: 250, was_released: true } }
const portion = Portion { bottle_id: "a", volume: 100 }
const run = Run { portion, started_at: collected_at, start_by: collected_at + 48h }
const finding = Finding { value: "0.04", unit: "mg/L", comment: "" }
const entry = Entry { author_id: "mei", at: collected_at, text: "logged it" }

const ask = Ask {
  asker_id: "raj",
  at: collected_at,
  method_id: "toc",
  point_id: "ro",
  day: bottle.day(),
  question: "",
  is_urgent: false,
}

// Raj has one request, and there's one bottle.
fn lab_with(stage: Stage) -> State {
  var db = State {}
  db.points.insert("ro", Point { name: "RO permeate", description: "" })
  db.kinds.insert("acid", Kind { name: "Acid" })
  db.kinds.insert("amber", Kind { name: "Amber", is_retired: true })
  db.methods.insert("toc", toc)
  db.history.insert(("a", "1"), entry)
  db.notes.insert(("a", "1"), Private("laboratory", entry))
  force(edit db, stage)
  db
}

// Sets the request's stage with no checks, and makes the bottle's figures agree.
fn force(edit db: State, stage: Stage) {
  (promised, used) = (stage.promise()?.volume else 0, stage.run()?.portion.volume else 0)
  was_released = promised + used == 0 and db.requests.get("1")?.stage.portion() is not none
  db.bottles.put("a", Bottle {
    ..bottle,
    contents: Contents { kept: 250, promised, used, was_released },
  })

  db.requests.put("1", Request { ask, stage })
}

// Gives the name of the first rule that a change breaks. Mei is a chemist, Lim is the manager, and
// anyone else is an operator. The change also adds a line of history for each id in `recorded`.
fn broken_by(
  user_id: Str,
  stage: Stage = :waiting,
  sample: Bottle? = none,
  age: Duration = 0s,
  recorded: [Str] = ["a", "b", "1", "2", "ro", "uv", "toc", "doc", "general", "acid"],
  make_edit: fn(edit State),
) -> Text? {
  role: Role = match user_id {
    "mei" => :chemist
    "lim" => :manager
    else => :operator
  }

  var before = lab_with(stage)
  if sample is some(it) { before.bottles.put("a", it) }
  var after = copy before, tx = saved_state.fake_tx(user_id, collected_at + age, role.rank())
  make_edit(edit after)
  for id in recorded {
    after.history.insert((id, "new"), Entry { author_id: user_id, at: tx.now, text: "changed it" })
  }

  saved_state.run_rules(before, after, edit tx)
  tx.broken_rule.map(error => Text(error.text()))
}

fn broken_by_move(user_id: Str, from: Stage, to: Stage, age: Duration = 0s) -> Text? {
  broken_by(user_id, stage: from, age: age, db => force(edit db, to))
}

test "who may set a name" {
  rule = "only the laboratory can set someone else's name"
  expect broken_by(each("raj", "mei"), db => db.names.put("raj", "Raj")) is none
  expect broken_by("siti", db => db.names.put("raj", "Raj")) == rule
}

test "who may change the points, the kinds and the tests" {
  rule = "only the laboratory changes its lists, and nothing is removed"
  point = Point { name: "UV outlet", description: "" }
  expect broken_by("mei", db => db.points.put(each("ro", "uv"), point)) is none
  expect broken_by("raj", db => db.points.put(each("ro", "uv"), point)) == rule
  expect broken_by("mei", db => db.points.remove("ro")) == rule
  kind = Kind { name: "Plain" }
  expect broken_by("mei", db => db.kinds.put(each("general", "acid"), kind)) is none
  expect broken_by("raj", db => db.kinds.put(each("general", "acid"), kind)) == rule
  expect broken_by("mei", db => db.kinds.remove("acid")) == rule
  expect broken_by("mei", db => db.methods.put("doc", Method { ..toc, name: "DOC" })) is none
  expect broken_by("raj", db => db.methods.put("doc", Method { ..toc, name: "DOC" })) == rule
  expect broken_by("mei", db => db.methods.remove("toc")) == rule
}

test "who may lengthen a test's limit" {
  (longer, shorter) =
    (Method { ..toc, limits: only("general", 49) }, Method { ..toc, limits: only("general", 47) })
  stage = each(Stage.waiting, :accepted(portion), :reported(run, finding), :declined(""))
  expect broken_by("mei", stage: stage, db => db.methods.put("toc", longer))
    == "only the manager adds a kind or lengthens a limit once a test has been asked for"
  expect broken_by("lim", stage: stage, db => db.methods.put("toc", longer)) is none
  expect broken_by("mei", stage: stage, db => db.methods.put("toc", shorter)) is none
}

fn with_kind(kind_id: Str, general_hours: Hours = 48) -> Method {
  var method = Method { ..toc, limits: only("general", general_hours) }
  method.limits[kind_id] = 1
  method
}

test "who may add a kind to a test, and which" {
  added = with_kind("acid", general_hours: each(47, 48))
  expect broken_by("mei", db => db.methods.put("toc", added))
    == "only the manager adds a kind or lengthens a limit once a test has been asked for"
  expect broken_by("lim", db => db.methods.put("toc", added)) is none
  expect broken_by("mei", db => db.methods.put("doc", Method { ..added, name: "DOC" })) is none
  expect broken_by(
    "lim",
    db => db.methods.put(each("toc", "doc"), with_kind(each("amber", "nothing"))),
  ) == "only a kind that's in use is given out"
}

test "when a kind may be removed from a test" {
  acid_only = Method { ..toc, limits: only("acid", 48) }
  expect broken_by(
    "lim",
    stage: :accepted(portion),
    age: each(0s, 49h),
    db => db.methods.put("toc", acid_only),
  ) == "a test keeps a kind while such a bottle is promised for it"
  for stage in [Stage.waiting, :started(run)] {
    expect broken_by("lim", stage: stage, db => db.methods.put("toc", acid_only)) is none
  }
}

test "a change to a test, a point or a kind needs a line of history" {
  rule = "each change to a test, a point or a kind adds to its history"
  (point, method) =
    (Point { name: "RO permeate", description: "Train 2" }, Method { ..toc, unit: "" })
  expect broken_by("mei", recorded: ["toc"], db => db.points.put(each("ro", "uv"), point)) == rule
  expect broken_by("mei", recorded: ["ro"], db => db.methods.put(each("toc", "doc"), method))
    == rule
  kind = Kind { name: "Plain" }
  expect broken_by("mei", recorded: ["ro"], db => db.kinds.put(each("general", "acid"), kind))
    == rule
}

test "who may change a bottle" {
  rule = "only the laboratory changes a bottle, and none is removed"
  moved = Bottle { ..bottle, shelf: "Fridge 2" }
  expect broken_by("mei", db => db.bottles.put("a", moved)) is none
  expect broken_by("raj", db => db.bottles.put("a", moved)) == rule
  expect broken_by("raj", db => db.bottles.put("b", Bottle { ..bottle, label: "B" })) == rule
  expect broken_by("mei", db => db.bottles.remove("a")) == rule
}

test "when a bottle's point and day may change" {
  rule = "a bottle that's promised or used keeps its point and day"
  is_moved = each(true, false)
  for stage in [Stage.waiting, :accepted(portion), :started(run)] {
    broken = broken_by("mei", stage: stage, age: 1h, db => {
      _ = db.bottles.update("a", it => {
        if is_moved { it.point_id = "uv" } else { it.collected_at -= 24h }
      })
    })

    if stage is :waiting { expect broken is none } else { expect broken == rule }
  }
}

test "a bottle that's promised or used gets no fresher on its own day" {
  broken = broken_by("mei", stage: each(Stage.accepted(portion), :started(run)), age: 1h, db => {
    _ = db.bottles.update("a", it => it.collected_at += 1m)
  })

  expect broken == "a bottle that has ever been promised is never made fresher"
}

fn make_older(edit db: State, by: Duration) {
  _ = db.bottles.update("a", it => it.collected_at -= by)
}

// The stages of a test that has begun.
fn stages_with(begun: Run) -> List<Stage> {
  [:started(begun), :reported(begun, finding), :canceled(begun, "")]
}

test "a run's deadline moves with its bottle's time, and only with that" {
  (which, older_by, sooner_by) = (each(0..3), each(0s, 1h), each(0s, 1h, -1h))
  moved = Run { ..run, start_by: run.start_by - sooner_by }
  broken = broken_by("mei", stage: stages_with(run)[which], db => {
    make_older(edit db, older_by)
    if moved != run {
      db.requests.put("1", Request { ask, stage: stages_with(moved)[which] })
    }
  })

  if older_by == sooner_by {
    expect broken is none
  } else {
    expect broken == "a test keeps the limit that it began with"
  }
}

test "a run keeps its start time and its kind's name" {
  which = each(0..3)
  altered = each(Run { ..run, started_at: run.started_at - 1ms }, Run { ..run, kind_name: "Acid" })
  expect broken_by_move("mei", stages_with(run)[which], stages_with(altered)[which])
    == "a request moves in order, and keeps the water that it has used"
}

test "a request is told when its bottle's time changes" {
  expect broken_by("mei", stage: :accepted(portion), db => make_older(edit db, 1h)) is none
  expect broken_by("mei", stage: :accepted(portion), recorded: ["a"], db => make_older(edit db, 1h))
    == "a bottle's new time adds to the history of each of its requests"
}

test "a bottle gets no fresher once a promise has been taken back, and doesn't forget that" {
  rule = "a bottle that has ever been promised is never made fresher"
  for (later_by, is_allowed) in [(-24h, true), (-1ms, true), (1ms, false), (24h, false)] {
    retimed = Bottle { ..released, collected_at: collected_at + later_by }
    broken = broken_by("mei", sample: released, age: 24h, db => db.bottles.put("a", retimed))
    if is_allowed { expect broken is none } else { expect broken == rule }
  }

  expect broken_by("mei", sample: released, db => db.bottles.put("a", bottle)) == rule
  expect broken_by("mei", stage: :accepted(portion), db => {
    db.requests.put("1", Request { ask })
    db.bottles.put("a", bottle)
  }) == rule
}

test "when a bottle's kind may change" {
  rule = "a bottle that has ever been promised keeps its kind"
  expect broken_by("mei", db => make_acid(edit db)) is none
  expect broken_by(each("mei", "lim"), sample: released, db => make_acid(edit db)) == rule
  for stage in [Stage.accepted(portion), :started(run)] {
    expect broken_by("lim", stage: stage, db => make_acid(edit db)) == rule
  }
}

fn make_acid(edit db: State) { _ = db.bottles.update("a", it => it.kind_id = "acid") }

test "which kinds a bottle may be given" {
  (id, amber) = (each("a", "b"), Bottle { ..bottle, kind_id: "amber" })
  unusable = Bottle { ..bottle, label: id, kind_id: each("amber", "nothing") }
  expect broken_by("mei", db => db.bottles.put(id, unusable))
    == "only a kind that's in use is given out"
  expect broken_by("mei", sample: amber, db => db.bottles.put("a", Bottle { ..amber, shelf: "2" }))
    is none
}

test "how late a bottle may be said to have been collected" {
  (id, is_early) = (each("a", "b"), each(true, false))
  later = Bottle { ..bottle, label: id, collected_at: collected_at + 1h }
  broken =
    broken_by("mei", age: if is_early { 1h - 1ms } else { 1h }, db => db.bottles.put(id, later))
  if is_early {
    expect broken == "no bottle is collected in the future"
  } else {
    expect broken is none
  }
}

test "who may add or change a request" {
  rule = "an operator only asks and cancels, and what was asked stays"
  (asked, declined) = (Request { ask }, Request { ask, stage: :declined("") })
  reworded = Request { ask: Ask { ..ask, point_id: "uv" } }
  expect broken_by("raj", db => db.requests.put("2", asked)) is none
  expect broken_by(each("siti", "mei"), db => db.requests.put("2", asked)) == rule
  expect broken_by("raj", db => db.requests.put("2", declined)) == rule
  expect broken_by("mei", db => db.requests.put("1", reworded)) == rule
  expect broken_by("mei", db => db.requests.remove("1")) == rule
  expect broken_by_move("raj", :accepted(portion), :canceled(none, "")) is none
  expect broken_by_move("siti", :accepted(portion), :canceled(none, "")) == rule
  expect broken_by_move("raj", :waiting, :declined("")) == rule
}

test "which stage may follow which" {
  rule = "a request moves in order, and keeps the water that it has used"
  for after_run in [Stage.canceled(run, ""), :reported(run, finding)] {
    expect broken_by_move("mei", :started(run), after_run) is none
    expect broken_by_move("mei", :accepted(portion), after_run) == rule
  }

  for unused in [Stage.canceled(none, ""), :waiting, :declined("")] {
    expect broken_by_move("mei", :started(run), unused) == rule
  }

  expect broken_by_move("mei", :waiting, :started(run)) == rule
  expect broken_by_move("mei", each(Stage.declined(""), :canceled(none, "")), :waiting) == rule
}

test "which water may be promised" {
  rule = "a request is promised fresh water of the right kind, from its point and day"
  expect broken_by_move("mei", :waiting, :accepted(portion), age: 48h) is none
  expect broken_by_move("mei", :waiting, :accepted(portion), age: 48h + 1ms) == rule
  expect broken_by_move("mei", :waiting, :accepted(Portion { ..portion, volume: 99 })) == rule

  wrong =
    each(Bottle { ..bottle, point_id: "uv" }, Bottle { ..bottle, collected_at: collected_at - 24h })
  broken = broken_by("mei", db => {
    db.bottles.put("b", Bottle {
      ..wrong,
      label: "B",
      contents: Contents { kept: 250, promised: 100 },
    })

    db.requests.put("1", Request { ask, stage: :accepted(Portion { ..portion, bottle_id: "b" }) })
  })

  expect broken == rule
}

test "a request is promised water by the limit for that bottle's kind, if its test has one" {
  (takes_acid, age) = (each(true, false), each(1h, 1h + 1ms))
  broken = broken_by("lim", age: age, db => {
    if takes_acid { db.methods.put("toc", with_kind("acid")) }
    db.bottles.put("b", Bottle {
      ..bottle,
      label: "B",
      kind_id: "acid",
      contents: Contents { kept: 250, promised: 100 },
    })

    db.requests.put("1", Request { ask, stage: :accepted(Portion { ..portion, bottle_id: "b" }) })
  })

  if takes_acid and age == 1h {
    expect broken is none
  } else {
    expect broken == "a request is promised fresh water of the right kind, from its point and day"
  }
}

fn started_at(age: Duration) -> Stage { :started(Run { ..run, started_at: collected_at + age }) }

test "when a test may start, and be said to have started" {
  rule = "no test is started from the wrong kind of bottle, or past its limit"
  expect broken_by_move("mei", :accepted(portion), started_at(48h), age: 48h) is none
  expect broken_by_move("mei", :accepted(portion), started_at(48h + 1ms), age: 48h + 1ms) == rule
  expect broken_by_move("mei", :accepted(portion), started_at(0s), age: 1h) == rule
  for start_by in [run.start_by - 1ms, run.start_by + 1ms] {
    expect broken_by_move("mei", :accepted(portion), :started(Run { ..run, start_by })) == rule
  }
}

test "a test doesn't start from a kind that it has just stopped taking" {
  broken = broken_by("lim", stage: :accepted(portion), db => {
    db.methods.put("toc", Method { ..toc, limits: only("acid", 48) })
    force(edit db, :started(run))
  })

  expect broken == "no test is started from the wrong kind of bottle, or past its limit"
}

test "which kind a test may be said to have started from" {
  expect broken_by_move("mei", :accepted(portion), :started(Run { ..run, kind_name: "Acid" }))
    == "a test starts under the name of its bottle's kind"
}

test "how much water a test may start with" {
  volume = each(99, 101)
  broken = broken_by("mei", stage: :accepted(portion), db => {
    db.methods.put("toc", Method { ..toc, volume })
    force(edit db, :started(run))
  })

  expect broken == "a test starts with the volume that it needs"
}

test "when a test's volume may change" {
  rule = "a test's volume stays while water is promised for it"
  (resized, stricter) =
    (Method { ..toc, volume: each(99, 101) }, Method { ..toc, limits: only("general", 1) })
  expect broken_by("mei", stage: :accepted(portion), db => db.methods.put("toc", resized)) == rule
  expect broken_by("mei", stage: :accepted(portion), db => db.methods.put("toc", stricter)) is none
  for stage in [Stage.waiting, :started(run)] {
    expect broken_by("mei", stage: stage, db => db.methods.put("toc", resized)) is none
  }
}

test "a bottle's figures are what its requests add up to" {
  promises = "a bottle has promised what its accepted requests need"
  accepted = Request { ask, stage: :accepted(portion) }
  expect broken_by("mei", db => db.requests.put("1", accepted)) == promises
  expect broken_by("mei", stage: :accepted(portion), db => db.bottles.put("a", released))
    == promises
  expect broken_by("mei", stage: :started(run), db => db.bottles.put("a", released))
    == "a bottle has used what its started tests took"
}

test "what a discarded bottle may hold" {
  rule = "a discarded bottle is empty"
  emptied = Bottle { ..bottle, contents: Contents { kept: 250, lost: 250 }, is_discarded: true }
  with_a_drop = Bottle { ..emptied, contents: Contents { kept: 250, lost: 249 } }
  all_promised = Bottle { ..emptied, contents: Contents { kept: 250, promised: 100, lost: 150 } }
  expect broken_by("mei", db => db.bottles.put("a", emptied)) is none
  expect broken_by("mei", db => db.bottles.put("a", with_a_drop)) == rule
  expect broken_by("mei", db => db.bottles.put("b", Bottle { ..with_a_drop, label: "B" })) == rule
  expect broken_by("mei", stage: :accepted(portion), db => db.bottles.put("a", all_promised))
    == rule
}

test "how history may change" {
  rule = "history is only added to"
  changed = Entry { ..entry, text: "discarded it" }
  expect broken_by("mei", db => db.history.put(("a", "2"), changed)) is none
  expect broken_by("mei", db => db.history.put(("a", "1"), changed)) == rule
  expect broken_by("mei", db => db.history.remove(("a", "1"))) == rule
}

test "which changes need a line of history" {
  rule = "each change to a request adds to its history"
  reported = Stage.reported(run, finding)
  commented = Stage.reported(run, Finding { ..finding, comment: "Run twice." })
  expect broken_by("mei", stage: reported, recorded: ["1"], db => force(edit db, commented)) is none
  expect broken_by("mei", stage: reported, recorded: ["a"], db => force(edit db, commented)) == rule
  expect broken_by("raj", recorded: ["1"], db => db.requests.put("2", Request { ask })) == rule

  expect broken_by("mei", recorded: ["1", "a"], db => force(edit db, :accepted(portion))) is none
  expect broken_by("mei", recorded: ["1"], db => force(edit db, :accepted(portion)))
    == "each change to a bottle adds to its history"
}

test "whose name and what time a line of history may have" {
  forged = each(Entry { ..entry, author_id: "arun" }, Entry { ..entry, at: entry.at - 1ms })
  expect broken_by("mei", db => db.history.put(("a", "2"), forged))
    == "a line of history says who made the change, and when"
}

test "how bench notes may change" {
  rule = "only the laboratory writes bench notes, and only adds to them"
  note = Private("laboratory", Entry { ..entry, text: "The cap was loose." })
  expect broken_by("mei", db => db.notes.put(("a", "2"), note)) is none
  expect broken_by("raj", db => db.notes.put(("a", "2"), note)) == rule
  expect broken_by("mei", db => db.notes.put(("a", "1"), note)) == rule
  expect broken_by("mei", db => db.notes.remove(("a", "1"))) == rule
}

test "which labels and names may be given" {
  rule = "nothing is given a label or a name that another of its sort has"
  expect broken_by("mei", db => db.bottles.put("b", Bottle { ..bottle, label: "a\u{200b}" }))
    == rule
  expect broken_by("mei", db => db.bottles.put("b", Bottle { ..bottle, label: "TOC" })) is none
  expect broken_by("mei", db => db.bottles.put("a", Bottle { ..bottle, label: "a" })) is none

  point = Point { name: "RO\u{a0}permeate", description: "" }
  expect broken_by("mei", db => db.points.put("uv", point)) == rule
  expect broken_by("mei", db => db.points.put("ro", point)) is none

  method = Method { ..toc, name: "to\u{ad}c" }
  expect broken_by("mei", db => db.methods.put("doc", method)) == rule
  expect broken_by("mei", db => db.methods.put("toc", method)) is none

  expect broken_by("mei", db => db.kinds.put("acid", Kind { name: each("general", "Amber\t") }))
    == rule
  expect broken_by("mei", db => db.kinds.put("general", Kind { name: "ACID" })) == rule
  expect broken_by("mei", db => db.kinds.put("acid", Kind { name: "ACID" })) is none
}
