// The steps that a request takes, and what each does to the water in its bottle.
import calls
import ../share/singapore
import ../share/wording { milliliters }
import ./matching
import ./records { Ask, Bottle, Finding, Method, Portion, Remark, Request, Run, Stage }
import ./samples
import ./state { State }

// The rules would all hold if every request were refused, so this claims just when one isn't.
pub fn check_acceptable(request: Request, method: Method, bottle: Bottle, now: Moment) {
  claim succeeds
    == (request.stage is :waiting
      and bottle.point_id == request.ask.point_id
      and bottle.day() == request.ask.day
      and not bottle.is_discarded
      and samples.is_in_time(method, bottle, now)
      and bottle.contents.promised + method.volume <= bottle.contents.left())

  if request.stage is not :waiting { fail wrong_stage(request.stage) }
  if bottle.point_id != request.ask.point_id or bottle.day() != request.ask.day {
    fail calls.invalid("Bottle {bottle.label} isn't from that sampling point and day.")
  }

  if bottle.is_discarded {
    fail calls.invalid("Bottle {bottle.label} has been discarded.")
  }

  _ = check_in_time(method, bottle, now)
  if method.volume > bottle.contents.free() {
    (free, needed) = (milliliters(bottle.contents.free()), milliliters(method.volume))
    fail calls.invalid(
      "Bottle {bottle.label} has only {free} free now, and this test needs {needed}."
    )
  }
}

// Gives the latest start time.
fn check_in_time(method: Method, bottle: Bottle, now: Moment) -> Moment {
  start_by = matching.start_by(method.limits, bottle.kind_id, bottle.collected_at)
    else fail calls.invalid("Bottle {bottle.label} is the wrong kind of bottle for this test.")
  if now > start_by {
    deadline = singapore.moment_text(start_by)
    fail calls.invalid(
      "Bottle {bottle.label} is too old for this test, which had to start by {deadline}."
    )
  }

  start_by
}

// The request has been promised its test's volume from the bottle, and nothing else has moved.
pub spec fn has_accepted(before: State, after: State, id: Str, ask: Ask, bottle_id: Str) -> Bool {
  after.stage_of(id) is some(:accepted(portion))
    and portion.bottle_id == bottle_id
    and before.methods.row(ask.method_id)?.volume == portion.volume
    and before.bottles.row(bottle_id) is some(was)
    and after.bottles.row(bottle_id) is some(bottle)
    and bottle == Bottle { ..was, contents: bottle.contents }
    and bottle.contents.free() == was.contents.free() - portion.volume
    and after.bottles.differs_only_at(before.bottles, bottle_id)
    and after.requests.differs_only_at(before.requests, id)
    and identical(after.methods, before.methods)
}

pub fn accept(edit db: State, id: Str, bottle_id: Str, now: Moment) {
  claim if succeeds {
    (old db).requests.row(id) is some(was) and has_accepted(old db, db, id, was.ask, bottle_id)
  }

  request = db.request(id)
  method = db.method(request.ask.method_id)
  var bottle = db.bottle(bottle_id)
  check_acceptable(request, method, bottle, now)
  bottle.contents = bottle.contents.promising(method.volume)
  db.bottles.put(bottle_id, bottle)
  db.requests.put(id, Request {
    ..request,
    stage: :accepted(Portion { bottle_id, volume: method.volume }),
  })
}

// Takes back an acceptance, so that another bottle can be chosen or another request can go first.
pub fn put_back(edit db: State, id: Str) {
  request = db.request(id)
  if request.stage is not :accepted(_) { fail wrong_stage(request.stage) }
  release_and_move(edit db, id, :waiting)
}

pub fn decline(edit db: State, id: Str, reason: Remark) {
  request = db.request(id)
  if request.stage is not (:waiting | :accepted(_)) { fail wrong_stage(request.stage) }
  release_and_move(edit db, id, :declined(reason))
}

pub spec fn is_ready_to_start(db: State, id: Str, now: Moment) -> Bool {
  db.requests.row(id) is some(request)
    and request.stage is :accepted(promised)
    and db.bottles.row(promised.bottle_id) is some(sample)
    and db.methods.row(request.ask.method_id) is some(method)
    and samples.is_in_time(method, sample, now)
}

pub fn start(edit db: State, id: Str, now: Moment) {
  claim succeeds == is_ready_to_start(old db, id, now)
  claim if succeeds { db.requests.row(id)?.stage is some(:started(_)) }

  request = db.request(id)
  :accepted(portion) = request.stage else fail wrong_stage(request.stage)
  method = db.method(request.ask.method_id)
  var bottle = db.bottle(portion.bottle_id)
  start_by = check_in_time(method, bottle, now)

  kind_name = copy db.kind(bottle.kind_id).name
  bottle.contents = bottle.contents.using(portion.volume)
  db.bottles.put(portion.bottle_id, bottle)
  db.requests.put(id, Request {
    ..request,
    stage: :started(Run { portion, started_at: now, start_by, kind_name }),
  })
}

pub fn report(edit db: State, id: Str, finding: Finding) {
  request = db.request(id)
  match request.stage {
    :started(run) | :reported(run, _) =>
      db.requests.put(id, Request { ..request, stage: :reported(run, finding) })
    else => fail wrong_stage(request.stage)
  }
}

pub fn cancel(edit db: State, id: Str, reason: Remark) {
  spec was = (old db).requests.row(id)?.stage
  claim succeeds == (was is some(:waiting | :accepted(_) | :started(_)))
  claim if succeeds { db.requests.row(id)?.stage is some(:canceled(_, _)) }
  claim frees_only_its_promise(old db, db, id)

  request = db.request(id)
  if not request.stage.is_open() { fail wrong_stage(request.stage) }
  release_and_move(edit db, id, :canceled(request.stage.run(), reason))
}

// For when the request's bottle turns out to be older. A test that has begun keeps its limit, so
// its deadline comes that much sooner. Any other request's deadline is worked out from the bottle.
pub fn bring_deadline_forward(edit db: State, id: Str, by: Duration) {
  request = db.request(id)
  run = request.stage.run() else return
  start_by = Moment.checked_from_micros(run.start_by.micros() - by.micros())
    else panic("a deadline comes after its bottle's time")
  db.requests.put(id, with_deadline(request, start_by))
}

pub spec fn is_brought_forward(before: State, after: State, id: Str, by: Duration) -> Bool {
  (some(was), some(request)) = (before.requests.row(id), after.requests.row(id)) else return false
  run = was.stage.run() else return request == was
  request.stage.run() is some(moved)
    and moved.start_by.micros() == run.start_by.micros() - by.micros()
    and request == with_deadline(was, moved.start_by)
}

fn with_deadline(request: Request, start_by: Moment) -> Request {
  claim result.stage.promise() == request.stage.promise()
  claim result.stage.run()?.portion == request.stage.run()?.portion

  stage: Stage = match request.stage {
    :started(run) => :started(Run { ..run, start_by })
    :reported(run, finding) => :reported(Run { ..run, start_by }, finding)
    :canceled(some(run), reason) => :canceled(Run { ..run, start_by }, reason)
    else => request.stage
  }

  Request { ..request, stage }
}

// A test that hadn't begun gives back just what it was promised. Otherwise no bottle changes.
pub spec fn frees_only_its_promise(before: State, after: State, id: Str) -> Bool {
  if before.stage_of(id) is some(:accepted(portion)) {
    free_in(after, portion.bottle_id) == free_in(before, portion.bottle_id) + portion.volume
      and after.bottles.differs_only_at(before.bottles, portion.bottle_id)
  } else {
    identical(after.bottles, before.bottles)
  }
}

spec fn free_in(db: State, bottle_id: Str) -> Int {
  db.bottles.row(bottle_id)?.contents.free() else 0
}

// Gives back any water that's promised to the request. A test that has begun has none.
fn release_and_move(edit db: State, id: Str, take stage: Stage) {
  request = db.request(id)
  if request.stage is :accepted(portion) {
    var bottle = db.bottle(portion.bottle_id)
    bottle.contents = bottle.contents.releasing(portion.volume)
    db.bottles.put(portion.bottle_id, bottle)
  }

  db.requests.put(id, Request { ..request, stage })
}

fn wrong_stage(stage: Stage) -> calls.CallError {
  calls.invalid(match stage {
    :waiting => "This request hasn't been accepted."
    :accepted(_) => "This request has already been accepted, and its test hasn't been started."
    :started(_) => "This test has already been started."
    :reported(_, _) => "This test already has its result."
    :declined(_) => "This request has been declined."
    :canceled(_, _) => "This request has been canceled."
  })
}
