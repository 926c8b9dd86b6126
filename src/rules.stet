// The rules that state.stet applies to every change. Each is given a row as it was and as it is,
// where none means that it didn't or doesn't exist. They're written apart from the mutations, so
// that one slip can't change both.
import ./contents { Contents }
import ./names
import ./records { Bottle, Method, Point, Request, Run, Stage }
import ./roles { Role }
import ./state { State }

pub fn may_set_limits(db: State, id: Str, before: Method?, after: Method?, rank: Int) -> Bool {
  (some(was), some(changed)) = (before, after) else return true
  changed.limits.all(
    (kind_id, hours) => was.limits.get(kind_id) is some(earlier) and hours <= earlier
  )
    or rank >= Role.manager.rank()
    or db.requests.count_by(it => it.method, id) == 0
}

pub fn adds_kinds_in_use(db: State, before: Method?, after: Method?) -> Bool {
  changed = after else return true
  changed.limits.all((kind_id, _) => before?.limits.has(kind_id) == true or is_in_use(db, kind_id))
}

// These four let a row keep what it's called, since older data may have twins. Their claims say
// what each walk finds, which the proof of the rule needs.
pub fn takes_free_label(db: State, id: Str, before: Bottle?, after: Bottle?) -> Bool {
  claim result
    == (after is none or before?.label == after?.label or every other_id: Text {
      if other_id != id and db.bottles.row(other_id) is some(other) and after is some(bottle) {
        names.key_of(other.label) != names.key_of(bottle.label)
      }
    })

  changed = after else return true
  before?.label == changed.label
    or db.bottles
      .all_with_key(it => it.label, names.key_of(changed.label))
      .keys()
      .all(other_id => other_id == id)
}

pub fn takes_free_point_name(db: State, id: Str, before: Point?, after: Point?) -> Bool {
  claim result
    == (after is none or before?.name == after?.name or every other_id: Text {
      if other_id != id and db.points.row(other_id) is some(other) and after is some(point) {
        names.key_of(other.name) != names.key_of(point.name)
      }
    })

  changed = after else return true
  before?.name == changed.name or db.points.all().to_list().all(((other_id, other)) => {
    other_id == id or names.key_of(other.name) != names.key_of(changed.name)
  })
}

pub fn takes_free_test_name(db: State, id: Str, before: Method?, after: Method?) -> Bool {
  claim result
    == (after is none or before?.name == after?.name or every other_id: Text {
      if other_id != id and db.methods.row(other_id) is some(other) and after is some(method) {
        names.key_of(other.name) != names.key_of(method.name)
      }
    })

  changed = after else return true
  before?.name == changed.name or db.methods.all().to_list().all(((other_id, other)) => {
    other_id == id or names.key_of(other.name) != names.key_of(changed.name)
  })
}

// General has a name before it has a row, so this is given the whole state as it was.
pub fn takes_free_kind_name(before: State, after: State, id: Str) -> Bool {
  claim result
    == (before.find_kind(id)?.name == after.find_kind(id)?.name or every other_id: Text {
      if other_id != id
          and after.find_kind(other_id) is some(other)
          and after.find_kind(id) is some(kind) {
        names.key_of(other.name) != names.key_of(kind.name)
      }
    })

  changed = after.find_kind(id) else return true
  before.find_kind(id)?.name == changed.name or after.kind_ids().all(other_id => {
    other_id == id or names.key_of(after.kind(other_id).name) != names.key_of(changed.name)
  })
}

// If the request is accepted, its test takes the kind of the bottle that it's promised.
pub fn is_promised_right_kind(db: State, id: Str) -> Bool {
  request = db.requests.get(id) else return true
  :accepted(portion) = request.stage else return true
  bottle = db.bottles.get(portion.bottle_id) else return false
  method = db.methods.get(request.ask.method_id) else return false
  method.limits.has(bottle.kind_id)
}

// An operator who cancels gives back what was promised, and changes nothing else in a bottle.
pub fn may_change_bottle(before: Bottle?, after: Bottle?, is_lab: Bool) -> Bool {
  changed = after else return false
  if is_lab { return true }
  was = before else return false
  promised = changed.contents.promised
  was_released = was.contents.was_released or promised < was.contents.promised
  promised <= was.contents.promised
    and changed == Bottle { ..was, contents: Contents { ..was.contents, promised, was_released } }
}

// It also has to go on counting as promised, or the next change could make it fresher.
pub fn gets_no_fresher(before: Bottle?, after: Bottle?) -> Bool {
  (some(was), some(changed)) = (before, after) else return true
  not counts_as_promised(was.contents)
    or (counts_as_promised(changed.contents) and changed.collected_at <= was.collected_at)
}

pub fn keeps_kind(before: Bottle?, after: Bottle?) -> Bool {
  was = before else return true
  not counts_as_promised(was.contents) or after?.kind_id == was.kind_id
}

pub fn is_in_use(db: State, kind_id: Str) -> Bool { db.find_kind(kind_id)?.is_retired == false }

fn counts_as_promised(contents: Contents) -> Bool {
  contents.was_released or contents.promised + contents.used > 0
}

pub fn keeps_origin(before: Bottle?, after: Bottle?) -> Bool {
  was = before else return true
  is_untouched = was.contents.promised == 0 and was.contents.used == 0
  is_untouched or (after?.point_id == was.point_id and after?.day() == was.day())
}

pub fn may_change_request(before: Request?, after: Request?, user_id: Str, is_lab: Bool) -> Bool {
  changed = after else return false
  is_own = changed.ask.asker_id == user_id
  was = before else return is_own and changed.stage is :waiting
  changed.ask == was.ask and (is_lab or (is_own and changed.stage is :canceled(_, _)))
}

pub fn moves_in_order(before: Request?, after: Request?) -> Bool {
  (some(was), some(changed)) = (before, after) else return true
  may_follow(was.stage, changed.stage)
}

fn may_follow(before: Stage, after: Stage) -> Bool {
  match (before, after) {
    (:waiting, :accepted(_)) | (:accepted(_), :waiting) => true
    (:waiting | :accepted(_), :declined(_) | :canceled(none, _)) => true
    (:accepted(portion), :started(run)) => run.portion == portion
    (:started(run) | :reported(run, _), :reported(same, _)) => is_same_run(run, same)
    (:started(run), :started(same) | :canceled(some(same), _)) => is_same_run(run, same)
    (:canceled(some(run), reason), :canceled(some(same), same_reason)) =>
      is_same_run(run, same) and same_reason == reason
    else => before == after
  }
}

// Its deadline is left to `keeps_its_limit`.
fn is_same_run(before: Run, after: Run) -> Bool {
  after == Run { ..before, start_by: after.start_by }
}

pub fn keeps_its_limit(before: State, after: State, id: Str) -> Bool {
  was = before.requests.get(id)?.stage.run() else return true
  run = after.requests.get(id)?.stage.run() else return false
  limit_in_micros(after, run) == limit_in_micros(before, was)
}

pub fn limit_in_micros(db: State, run: Run) -> Int? {
  run.start_by.micros() - (try db.bottles.get(run.portion.bottle_id)).collected_at.micros()
}

// If the bottle's time has changed, gives the requests that hold or have used its water.
pub fn retimed_requests(db: State, id: Str, before: Bottle?, after: Bottle?) -> List<Text> {
  claim every request_id in result { db.stage_of(request_id)?.portion()?.bottle_id == id }

  if before is none or before?.collected_at == after?.collected_at { return [] }
  db.requests.all_with_key(it => it.bottle, id).keys()
}

pub fn promises_right_water(db: State, before: Request?, after: Request?, now: Moment) -> Bool {
  request = after else return true
  :accepted(portion) = request.stage else return true
  if before?.stage == request.stage { return true }
  bottle = db.bottles.get(portion.bottle_id) else return false
  method = db.methods.get(request.ask.method_id) else return false
  hours = method.limits.get(bottle.kind_id) else return false
  bottle.point_id == request.ask.point_id
    and bottle.day() == request.ask.day
    and portion.volume == method.volume
    and now <= bottle.collected_at + 1h * hours
}

pub fn starts_in_time(db: State, before: Request?, after: Request?, now: Moment) -> Bool {
  request = after else return true
  :started(run) = request.stage else return true
  if before?.stage is some(:started(_)) { return true }
  bottle = db.bottles.get(run.portion.bottle_id) else return false
  method = db.methods.get(request.ask.method_id) else return false
  hours = method.limits.get(bottle.kind_id) else return false
  start_by = bottle.collected_at + 1h * hours
  run.started_at == now and run.start_by == start_by and now <= start_by
}

pub fn starts_with_right_kind(db: State, before: Request?, after: Request?) -> Bool {
  request = after else return true
  :started(run) = request.stage else return true
  if before?.stage is some(:started(_)) { return true }
  bottle = db.bottles.get(run.portion.bottle_id) else return false
  db.find_kind(bottle.kind_id)?.name == run.kind_name
}

pub fn starts_with_right_volume(db: State, before: Request?, after: Request?) -> Bool {
  request = after else return true
  :started(run) = request.stage else return true
  before?.stage is some(:started(_))
    or db.methods.get(request.ask.method_id)?.volume == run.portion.volume
}
