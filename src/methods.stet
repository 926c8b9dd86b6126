// The tests that the laboratory offers. In the code they're called methods, since `test` is taken.
import calls { Edit }
import fields
import server/backend { Staff, Tx }
import ../share/wording { age_limit, milliliters }
import ./access
import ./history { Parts, ShownEntry }
import ./kinds { ShownLimit }
import ./records { Hours, Limits, Method, Name, Unit }
import ./volumes { Volume }
import ./roles
import ./state { State }
import ./twins

pub data Limit { key kind_id: Text, max_age_hours: Hours }

pub data MethodDetails {
  name: Name,
  volume: Volume,
  limits: List<Limit>,
  unit: Unit,
  is_retired: Bool = false,
}

// The list sorts by `longest_limit`.
pub data ListedMethod {
  key id: Text,
  details: MethodDetails,
  limits: List<ShownLimit>,
  longest_limit: Int,
}

pub ListedMethod is fields.Fields

fn details_of(method: Method) -> MethodDetails {
  Method { name, volume, unit, is_retired, .. } = method
  limits = method.limits.map((kind_id, max_age_hours) => Limit { kind_id, max_age_hours })
  MethodDetails { name, volume, limits, unit, is_retired }
}

fn limits_in(details: MethodDetails) -> Limits {
  limits: Limits = Map.of(details.limits, it => (copy it.kind_id, it.max_age_hours))
  if limits.is_empty() {
    fail calls.invalid("A test has to take at least one kind of bottle.")
  }

  if limits.size < details.limits.size { fail calls.invalid("A test can't list a kind twice.") }
  limits
}

// Of its limits, this has just those that are given.
fn parts_of(db: State, method: Method, limits: Limits) -> Parts {
  var parts: Parts = [("name", "“{method.name}”"), ("volume", milliliters(method.volume))]
  for limit in kinds.shown_limits(db, limits) {
    parts.push(("age limit for {limit.kind}", age_limit(limit.max_age_hours)))
  }

  parts.push(("unit", "“{method.unit}”"))
  parts.push(("status", if method.is_retired { "retired" } else { "offered" }))
  parts
}

fn describe_changes(db: State, was: Method, method: Method) -> Text {
  before = parts_of(db, was, was.limits.filter((id, _) => method.limits.has(id)))
  after = parts_of(db, method, method.limits.filter((id, _) => was.limits.has(id)))
  var deeds = List<Text>()
  if before != after { deeds.push(history.describe_changes(before, after)) }
  deeds.append(describe_kinds(db, "removed", was.limits, method.limits))
  deeds.append(describe_kinds(db, "added", method.limits, was.limits))
  deeds.join(", and ")
}

fn describe_kinds(db: State, deed: Str, limits: Limits, apart_from: Limits) -> List<Text> {
  kinds.shown_limits(db, limits.filter((id, _) => not apart_from.has(id)))
    .map(it => "{deed} the kind {it.kind} ({age_limit(it.max_age_hours)})")
}

export query list(_: Staff, db: State) -> List<ListedMethod> {
  db.methods.all().to_list().map(((id, method)) => ListedMethod {
    id,
    details: details_of(method),
    limits: kinds.shown_limits(db, method.limits),
    longest_limit: method.limits.values().max() else never,
  })
}

export query changes(_: Staff, db: State, id: Text) -> List<ShownEntry> {
  _ = access.method(db, id)
  history.of(db, id)
}

export mutation add(_: Staff, edit db: State, edit tx: Tx, details: MethodDetails) -> Text {
  claim if succeeds { has_limits(db, result, details.limits) }

  id = tx.new_id()
  if db.methods.has(id) { panic("a new id is in use") }  // `save` would replace that test.
  limits = limits_in(details)
  save(edit db, id, details, limits)
  history.add(edit db, edit tx, id, history.describe_new(parts_of(db, db.method(id), limits)))
  id
}

export mutation update(
  _: Staff,
  edit db: State,
  edit tx: Tx,
  id: Text,
  change: Edit<MethodDetails>,
) -> MethodDetails {
  claim if succeeds { has_limits(db, id, result.limits) }

  was = access.method(db, id)
  details = change.over(details_of(was))
  limits = limits_in(details)

  // The same limits in another order are no change.
  if limits == was.limits
      and MethodDetails { ..details_of(was), limits: details.limits } == details {
    return details_of(was)
  }

  if limits.any((kind_id, _) => not was.limits.has(kind_id)) {
    check_may_loosen(db, id, tx.role, "add a kind of bottle to it")
  }

  if limits.any((kind_id, hours) => was.limits.get(kind_id) is some(earlier) and hours > earlier) {
    check_may_loosen(db, id, tx.role, "lengthen its limit")
  }

  check_keeps_promised_kinds(db, id, limits)
  if details.volume != was.volume { check_none_promised(db, id) }
  save(edit db, id, details, limits)
  history.add(edit db, edit tx, id, describe_changes(db, was, db.method(id)))
  prove if (old db).is_valid() { db.is_valid() }
  details
}

// The test takes just these kinds, each with the limit that it's listed with.
spec fn has_limits(db: State, id: Str, listed: [Limit]) -> Bool {
  db.methods.row(id) is some(method)
    and (every limit in listed { method.limits.get(limit.kind_id) == limit.max_age_hours })
    and every kind_id, _ in method.limits { listed.any(limit => limit.kind_id == kind_id) }
}

// A longer limit lets a missed test be started, and a new kind lets it use water that it couldn't.
fn check_may_loosen(db: State, id: Str, rank: Int, deed: Str) {
  claim succeeds
    == (roles.has_manager_rank(rank)
      or every request_id: Text { db.requests.row(request_id)?.ask.method_id != id })

  if not roles.is_manager(rank) and db.requests.count_by(it => it.method, id) > 0 {
    fail calls.forbidden("This test has been asked for, so only the lab manager can {deed}.")
  }
}

// Otherwise an accepted request would have no limit.
fn check_keeps_promised_kinds(db: State, id: Str, limits: Limits) {
  claim succeeds == every request_id: Text {
    if db.requests.row(request_id) is some(request)
        and request.ask.method_id == id
        and request.stage is :accepted(portion) {
      db.bottles.row(portion.bottle_id) is some(bottle) and limits.has(bottle.kind_id)
    }
  }

  for request_id in db.requests.all_with_key(it => it.accepted, id).keys() {
    bottle = db.bottle((db.request(request_id).stage.promise() else never).bottle_id)
    if not limits.has(bottle.kind_id) {
      kind = copy db.kind(bottle.kind_id).name
      fail calls.invalid(
        "{kind} can't be removed while bottle {bottle.label} is promised for this test. Start its request, or return it to waiting, first."
      )
    }
  }
}

// Otherwise a test could start with less water than it needs.
fn check_none_promised(db: State, id: Str) {
  claim succeeds == every request_id: Text {
    not (db.requests.row(request_id) is some(request)
      and request.ask.method_id == id
      and request.stage is :accepted(_))
  }

  count = db.requests.count_by(it => it.accepted, id)
  if count > 0 {
    promised = "This volume is promised to {count.with_noun("request", "requests")}."
    fail calls.invalid(
      "{promised} Start each one, or return it to waiting, first.",
      field: "volume",
    )
  }
}

fn save(edit db: State, id: Str, details: MethodDetails, limits: Limits) {
  MethodDetails { name, volume, unit, is_retired, .. } = details
  twins.check_is_free(db, :method, id, name)
  earlier = db.methods.get(id)
  for kind_id, _ in limits {
    if earlier?.limits.has(kind_id) != true { _ = access.active_kind(db, kind_id) }
  }

  original_name = earlier.map(was => was.original_name else was.name)
  db.methods.put(id, Method { name, volume, limits, unit, is_retired, original_name })
}
