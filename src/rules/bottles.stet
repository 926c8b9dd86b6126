// All that holds for a bottle.
part of rules

pub fn check_bottle_changes(before: State, after: State, edit tx: Tx) {
  State { bottles, .. } = after
  (now, is_lab) = (tx.now, roles.is_in_lab(tx.role))

  by_lab =
    bottles.all_changes(before.bottles, (_, was, bottle) => may_change_bottle(was, bottle, is_lab))
  kept_by_lab = tx.keeps_rule("only the laboratory changes a bottle, and none is removed", by_lab)
  proved require kept_by_lab

  origins_stay = bottles.all_changes(before.bottles, (_, was, bottle) => keeps_origin(was, bottle))
  kept_origins_stay =
    tx.keeps_rule("a bottle that's promised or used keeps its point and day", origins_stay)
  proved require kept_origins_stay

  none_fresher =
    bottles.all_changes(before.bottles, (_, was, bottle) => gets_no_fresher(was, bottle))
  kept_none_fresher =
    tx.keeps_rule("a bottle that has ever been promised is never made fresher", none_fresher)
  proved require kept_none_fresher

  kinds_stay = bottles.all_changes(before.bottles, (_, was, bottle) => keeps_kind(was, bottle))
  kept_kinds_stay = tx.keeps_rule("a bottle that has ever been promised keeps its kind", kinds_stay)
  proved require kept_kinds_stay

  kinds_in_use = bottles.all_new_values(
    before.bottles,
    bottle => copy bottle.kind_id,
    id => is_in_use(after, id),
  )
  kept_kinds_in_use = tx.keeps_rule("only a kind that's in use is given out", kinds_in_use)
  proved require kept_kinds_in_use

  // The age limits rest on this, since a later time makes a sample look fresher than it is.
  none_from_future =
    bottles.all_new_values(before.bottles, bottle => bottle.collected_at, at => at <= now)
  kept_none_from_future = tx.keeps_rule("no bottle is collected in the future", none_from_future)
  proved require kept_none_from_future

  limits_stay = bottles.all_changes(before.bottles, (bottle_id, was, bottle) => {
    retimed_requests(after, bottle_id, was, bottle).all(id => keeps_its_limit(before, after, id))
  })

  kept_limits_stay = tx.keeps_rule("a test keeps the limit that it began with", limits_stay)
  proved require kept_limits_stay

  recorded = bottles.all_changes(before.bottles, (id, _, _) => is_recorded(before, after, id))
  kept_recorded = tx.keeps_rule("each change to a bottle adds to its history", recorded)
  proved require kept_recorded

  retimings_recorded = bottles.all_changes(before.bottles, (bottle_id, was, bottle) => {
    retimed_requests(after, bottle_id, was, bottle).all(id => is_recorded(before, after, id))
  })

  kept_retimings_recorded = tx.keeps_rule(
    "a bottle's new time adds to the history of each of its requests",
    retimings_recorded,
  )
  proved require kept_retimings_recorded

  no_twins = bottles.all_changes(
    before.bottles,
    (id, was, bottle) => takes_free_name(after, :bottle, id, was?.label, bottle?.label),
  )
  kept_no_twins =
    tx.keeps_rule("nothing is given a label or a name that another of its sort has", no_twins)
  proved require kept_no_twins
}

pub fn check_bottle_invariants(before: State, after: State, edit checks: Checks) {
  State { bottles, requests, .. } = after

  // A bottle's type says that what it has promised fits in what's left. The next two tie its
  // figures to the requests.
  promises_add_up = requests.totals_match(
    before.requests,
    key: request => request.stage.promise()?.bottle_id else "",
    amount: request => request.stage.promise()?.volume else 0,
    totals: bottles,
    totals_before: before.bottles,
    total: bottle => bottle.contents.promised,
  )
  kept_promises_add_up =
    checks.keeps_rule("a bottle has promised what its accepted requests need", promises_add_up)
  proved require kept_promises_add_up

  uses_add_up = requests.totals_match(
    before.requests,
    key: request => request.stage.run()?.portion.bottle_id else "",
    amount: request => request.stage.run()?.portion.volume else 0,
    totals: bottles,
    totals_before: before.bottles,
    total: bottle => bottle.contents.used,
  )
  kept_uses_add_up = checks.keeps_rule("a bottle has used what its started tests took", uses_add_up)
  proved require kept_uses_add_up

  // So nothing is promised from one either.
  discarded_are_empty = bottles.all_new_values(
    before.bottles,
    bottle => not bottle.is_discarded or bottle.contents.left() == 0,
    holds => holds,
  )
  kept_discarded_are_empty = checks.keeps_rule("a discarded bottle is empty", discarded_are_empty)
  proved require kept_discarded_are_empty
}

// An operator who cancels gives back what was promised, and changes nothing else in a bottle.
fn may_change_bottle(before: Bottle?, after: Bottle?, is_lab: Bool) -> Bool {
  changed = after else return false
  if is_lab { return true }
  was = before else return false
  promised = changed.contents.promised
  was_released = was.contents.was_released or promised < was.contents.promised
  promised <= was.contents.promised
    and changed == Bottle { ..was, contents: Contents { ..was.contents, promised, was_released } }
}

fn keeps_origin(before: Bottle?, after: Bottle?) -> Bool {
  was = before else return true
  is_untouched = was.contents.promised == 0 and was.contents.used == 0
  is_untouched or (after?.point_id == was.point_id and after?.day() == was.day())
}

// It also has to go on counting as promised, or the next change could make it fresher.
fn gets_no_fresher(before: Bottle?, after: Bottle?) -> Bool {
  (some(was), some(changed)) = (before, after) else return true
  not counts_as_promised(was.contents)
    or (counts_as_promised(changed.contents) and changed.collected_at <= was.collected_at)
}

fn keeps_kind(before: Bottle?, after: Bottle?) -> Bool {
  was = before else return true
  not counts_as_promised(was.contents) or after?.kind_id == was.kind_id
}

fn counts_as_promised(contents: Contents) -> Bool {
  contents.was_released or contents.promised + contents.used > 0
}

// If the bottle's time has changed, gives the requests that hold or have used its water.
fn retimed_requests(db: State, id: Str, before: Bottle?, after: Bottle?) -> List<Text> {
  claim every request_id in result { db.stage_of(request_id)?.portion()?.bottle_id == id }

  if before is none or before?.collected_at == after?.collected_at { return [] }
  db.requests.all_with_key(it => it.bottle, id).keys()
}
