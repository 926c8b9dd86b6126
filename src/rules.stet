// The rules that state.stet applies to every change. Each is given a row as it was and as it is,
// where none means that it didn't or doesn't exist. They're written apart from the mutations, so
// that one slip can't change both.
import ./contents { Contents }
import ./records { Bottle, Request, Stage }
import ./state { State }

// An operator who cancels gives back what was promised, and changes nothing else in a bottle.
pub fn may_change_bottle(before: Bottle?, after: Bottle?, is_lab: Bool) -> Bool {
  changed = after else return false
  if is_lab { return true }
  was = before else return false
  promised = changed.contents.promised
  was_released = was.contents.was_released or promised < was.contents.promised
  promised <= was.contents.promised
    and changed == Bottle { ..was, contents: Contents { ..was.contents, promised, was_released } }
}

// It also has to go on counting as promised, or the next change could make it fresher.
pub fn gets_no_fresher(before: Bottle?, after: Bottle?) -> Bool {
  (some(was), some(changed)) = (before, after) else return true
  not counts_as_promised(was.contents)
    or (counts_as_promised(changed.contents) and changed.collected_at <= was.collected_at)
}

fn counts_as_promised(contents: Contents) -> Bool {
  contents.was_released or contents.promised + contents.used > 0
}

pub fn keeps_origin(before: Bottle?, after: Bottle?) -> Bool {
  was = before else return true
  is_untouched = was.contents.promised == 0 and was.contents.used == 0
  is_untouched or (after?.point_id == was.point_id and after?.collected_at == was.collected_at)
}

pub fn may_change_request(before: Request?, after: Request?, user_id: Str, is_lab: Bool) -> Bool {
  changed = after else return false
  is_own = changed.ask.asker_id == user_id
  was = before else return is_own and changed.stage is :waiting
  changed.ask == was.ask and (is_lab or (is_own and changed.stage is :canceled(_, _)))
}

pub fn moves_in_order(before: Request?, after: Request?) -> Bool {
  (some(was), some(changed)) = (before, after) else return true
  may_follow(was.stage, changed.stage)
}

fn may_follow(before: Stage, after: Stage) -> Bool {
  match (before, after) {
    (:waiting, :accepted(_)) | (:accepted(_), :waiting) => true
    (:waiting | :accepted(_), :declined(_) | :canceled(none, _)) => true
    (:accepted(portion), :started(run)) => run.portion == portion
    (:started(run) | :reported(run, _), :reported(same, _)) => same == run
    (:started(run), :canceled(some(same), _)) => same == run
    else => before == after
  }
}

pub fn promises_right_water(db: State, before: Request?, after: Request?, now: Moment) -> Bool {
  request = after else return true
  :accepted(portion) = request.stage else return true
  if before?.stage == request.stage { return true }
  bottle = db.bottles.get(portion.bottle_id) else return false
  method = db.methods.get(request.ask.method_id) else return false
  bottle.point_id == request.ask.point_id
    and bottle.day() == request.ask.day
    and portion.volume == method.volume
    and now <= bottle.collected_at + 1h * method.max_age_hours
}

pub fn starts_in_time(db: State, before: Request?, after: Request?, now: Moment) -> Bool {
  request = after else return true
  :started(run) = request.stage else return true
  if before?.stage == request.stage { return true }
  bottle = db.bottles.get(run.portion.bottle_id) else return false
  method = db.methods.get(request.ask.method_id) else return false
  start_by = bottle.collected_at + 1h * method.max_age_hours
  run.started_at == now and run.start_by == start_by and now <= start_by
}

pub fn starts_with_right_volume(db: State, before: Request?, after: Request?) -> Bool {
  request = after else return true
  :started(run) = request.stage else return true
  before?.stage == request.stage
    or db.methods.get(request.ask.method_id)?.volume == run.portion.volume
}
