// All that holds for the laboratory's lists of sampling points, kinds of bottle and tests.
part of rules

pub fn check_list_changes(before: State, after: State, edit tx: Tx) {
  State { points, kinds, methods, requests, .. } = after
  (role, is_lab) = (tx.role, roles.is_in_lab(tx.role))

  by_lab = points.all_changes(before.points, (_, _, row) => is_lab and row is not none)
    and kinds.all_changes(before.kinds, (_, _, row) => is_lab and row is not none)
    and methods.all_changes(before.methods, (_, _, row) => is_lab and row is not none)
  kept_by_lab =
    tx.keeps_rule("only the laboratory changes its lists, and nothing is removed", by_lab)
  proved require kept_by_lab

  manager_lifts_limits = methods.all_changes(
    before.methods,
    (id, was, method) => may_set_limits(after, id, was, method, role),
  )
  kept_manager_lifts_limits = tx.keeps_rule(
    "only the manager adds a kind or lengthens a limit once a test has been asked for",
    manager_lifts_limits,
  )
  proved require kept_manager_lifts_limits

  kinds_in_use =
    methods.all_changes(before.methods, (_, was, method) => adds_kinds_in_use(after, was, method))
  kept_kinds_in_use = tx.keeps_rule("only a kind that's in use is given out", kinds_in_use)
  proved require kept_kinds_in_use

  promised_kinds_stay = methods.all_changes(before.methods, (id, was, _) => {
    was is none
      or requests
        .all_with_key(it => it.accepted, id)
        .keys()
        .all(request_id => is_promised_right_kind(after, request_id))
  })

  kept_promised_kinds_stay =
    tx.keeps_rule("a test keeps a kind while such a bottle is promised for it", promised_kinds_stay)
  proved require kept_promised_kinds_stay

  recorded = points.all_changes(before.points, (id, _, _) => is_recorded(before, after, id))
    and kinds.all_changes(before.kinds, (id, _, _) => is_recorded(before, after, id))
    and methods.all_changes(before.methods, (id, _, _) => is_recorded(before, after, id))
  kept_recorded =
    tx.keeps_rule("each change to a test, a point or a kind adds to its history", recorded)
  proved require kept_recorded

  // General has a name before it has a row, so a kind's is looked up.
  no_twins = points.all_changes(
    before.points,
    (id, was, point) => takes_free_name(after, :point, id, was?.name, point?.name),
  )
    and kinds.all_changes(
      before.kinds,
      (id, _, _) => takes_free_name(
        after,
        :kind,
        id,
        before.find_kind(id)?.name,
        after.find_kind(id)?.name,
      ),
    )
    and methods.all_changes(
      before.methods,
      (id, was, method) => takes_free_name(after, :method, id, was?.name, method?.name),
    )
  kept_no_twins =
    tx.keeps_rule("nothing is given a label or a name that another of its sort has", no_twins)
  proved require kept_no_twins
}

pub fn check_list_invariants(before: State, after: State, edit checks: Checks) {
  State { methods, requests, .. } = after

  // This is the other side of "an accepted request has its test's volume".
  volumes_stay = methods.all_changes(before.methods, (id, was, method) => {
    was is none or was?.volume == method?.volume or requests.count_by(it => it.accepted, id) == 0
  })

  kept_volumes_stay =
    checks.keeps_rule("a test's volume stays while water is promised for it", volumes_stay)
  proved require kept_volumes_stay
}

fn may_set_limits(db: State, id: Str, before: Method?, after: Method?, rank: Int) -> Bool {
  (some(was), some(changed)) = (before, after) else return true
  changed.limits.all(
    (kind_id, hours) => was.limits.get(kind_id) is some(earlier) and hours <= earlier
  )
    or rank >= Role.manager.rank()
    or db.requests.count_by(it => it.method, id) == 0
}

fn adds_kinds_in_use(db: State, before: Method?, after: Method?) -> Bool {
  changed = after else return true
  changed.limits.all((kind_id, _) => before?.limits.has(kind_id) == true or is_in_use(db, kind_id))
}

// If the request is accepted, its test takes the kind of the bottle that it's promised.
fn is_promised_right_kind(db: State, id: Str) -> Bool {
  request = db.requests.get(id) else return true
  :accepted(portion) = request.stage else return true
  bottle = db.bottles.get(portion.bottle_id) else return false
  method = db.methods.get(request.ask.method_id) else return false
  method.limits.has(bottle.kind_id)
}
