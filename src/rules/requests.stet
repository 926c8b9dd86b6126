// All that holds for a request.
part of rules

pub fn check_request_changes(before: State, after: State, edit tx: Tx) {
  State { requests, .. } = after
  (user_id, now, is_lab) = (copy tx.user_id, tx.now, roles.is_in_lab(tx.role))

  right_people = requests.all_changes(
    before.requests,
    (_, was, request) => may_change_request(was, request, user_id, is_lab),
  )
  kept_right_people =
    tx.keeps_rule("an operator only asks and cancels, and what was asked stays", right_people)
  proved require kept_right_people

  // This is proved and never run, since it's about the requests that a change leaves alone too.
  if not tx.skips_proof {
    proved require every id: Text {
      if before.requests.row(id) is some(was) and before.names_of(was.ask) is some(asked_under) {
        requests.row(id) is some(request) and after.names_of(request.ask) == asked_under
      }
    }
  }

  in_order =
    requests.all_changes(before.requests, (_, was, request) => moves_in_order(was, request))
  kept_in_order =
    tx.keeps_rule("a request moves in order, and keeps the water that it has used", in_order)
  proved require kept_in_order

  right_water = requests.all_changes(
    before.requests,
    (_, was, request) => promises_right_water(after, was, request, now),
  )
  kept_right_water = tx.keeps_rule(
    "a request is promised fresh water of the right kind, from its point and day",
    right_water,
  )
  proved require kept_right_water

  in_time = requests.all_changes(
    before.requests,
    (_, was, request) => starts_in_time(after, was, request, now),
  )
  kept_in_time =
    tx.keeps_rule("no test is started from the wrong kind of bottle, or past its limit", in_time)
  proved require kept_in_time

  right_kind = requests.all_changes(
    before.requests,
    (_, was, request) => starts_with_right_kind(after, was, request),
  )
  kept_right_kind = tx.keeps_rule("a test starts under the name of its bottle's kind", right_kind)
  proved require kept_right_kind

  limits_stay =
    requests.all_changes(before.requests, (id, _, _) => keeps_its_limit(before, after, id))
  kept_limits_stay = tx.keeps_rule("a test keeps the limit that it began with", limits_stay)
  proved require kept_limits_stay

  // Starting doesn't look at the volume again, so this rests on the invariants.
  right_volume = requests.all_changes(
    before.requests,
    (_, was, request) => starts_with_right_volume(after, was, request),
  )
  tx.guard_rule("a test starts with the volume that it needs", right_volume)
  if not tx.skips_proof {
    proved require if before.is_valid() { right_volume }
  }

  // The check for a screen that's out of date counts a request's lines, so it rests on this.
  recorded = requests.all_changes(before.requests, (id, _, _) => is_recorded(before, after, id))
  kept_recorded = tx.keeps_rule("each change to a request adds to its history", recorded)
  proved require kept_recorded
}

pub fn check_request_invariants(before: State, after: State, edit checks: Checks) {
  State { methods, requests, .. } = after

  promises_fit = requests.all_new_values(
    before.requests,
    request => (copy request.ask.method_id, request.stage.promise()?.volume),
    ((method_id, volume)) => volume is none or methods.get(method_id)?.volume == volume,
  )
  kept_promises_fit = checks.keeps_rule("an accepted request has its test's volume", promises_fit)
  proved require kept_promises_fit
}

fn may_change_request(before: Request?, after: Request?, user_id: Str, is_lab: Bool) -> Bool {
  changed = after else return false
  is_own = changed.ask.asker_id == user_id
  was = before else return is_own and changed.stage is :waiting
  changed.ask == was.ask and (is_lab or (is_own and changed.stage is :canceled(_, _)))
}

fn moves_in_order(before: Request?, after: Request?) -> Bool {
  (some(was), some(changed)) = (before, after) else return true
  may_follow(was.stage, changed.stage)
}

fn may_follow(before: Stage, after: Stage) -> Bool {
  match (before, after) {
    (:waiting, :accepted(_)) | (:accepted(_), :waiting) => true
    (:waiting | :accepted(_), :declined(_) | :canceled(none, _)) => true
    (:accepted(portion), :started(run)) => run.portion == portion
    (:started(run) | :reported(run, _), :reported(same, _)) => is_same_run(run, same)
    (:started(run), :started(same) | :canceled(some(same), _)) => is_same_run(run, same)
    (:canceled(some(run), reason), :canceled(some(same), same_reason)) =>
      is_same_run(run, same) and same_reason == reason
    else => before == after
  }
}

// Its deadline is left to `keeps_its_limit`.
fn is_same_run(before: Run, after: Run) -> Bool {
  after == Run { ..before, start_by: after.start_by }
}

fn promises_right_water(db: State, before: Request?, after: Request?, now: Moment) -> Bool {
  request = after else return true
  :accepted(portion) = request.stage else return true
  if before?.stage == request.stage { return true }
  bottle = db.bottles.get(portion.bottle_id) else return false
  method = db.methods.get(request.ask.method_id) else return false
  hours = method.limits.get(bottle.kind_id) else return false
  bottle.point_id == request.ask.point_id
    and bottle.day() == request.ask.day
    and portion.volume == method.volume
    and now <= bottle.collected_at + 1h * hours
}

fn starts_in_time(db: State, before: Request?, after: Request?, now: Moment) -> Bool {
  request = after else return true
  :started(run) = request.stage else return true
  if before?.stage is some(:started(_)) { return true }
  bottle = db.bottles.get(run.portion.bottle_id) else return false
  method = db.methods.get(request.ask.method_id) else return false
  hours = method.limits.get(bottle.kind_id) else return false
  start_by = bottle.collected_at + 1h * hours
  run.started_at == now and run.start_by == start_by and now <= start_by
}

fn starts_with_right_kind(db: State, before: Request?, after: Request?) -> Bool {
  request = after else return true
  :started(run) = request.stage else return true
  if before?.stage is some(:started(_)) { return true }
  bottle = db.bottles.get(run.portion.bottle_id) else return false
  db.find_kind(bottle.kind_id)?.name == run.kind_name
}

fn starts_with_right_volume(db: State, before: Request?, after: Request?) -> Bool {
  request = after else return true
  :started(run) = request.stage else return true
  before?.stage is some(:started(_))
    or db.methods.get(request.ask.method_id)?.volume == run.portion.volume
}
