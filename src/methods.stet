// The tests that the laboratory offers. In the code they're called methods, since `test` is taken.
import calls { Edit }
import fields
import server/backend { Staff, Tx }
import ../share/wording { age_limit, milliliters }
import ./access
import ./history { Parts, ShownEntry }
import ./names
import ./records { Hours, Method, Name, Unit }
import ./contents { Volume }
import ./roles
import ./state { State }

pub data MethodDetails {
  name: Name,
  volume: Volume,
  max_age_hours: Hours,
  unit: Unit,
  is_retired: Bool = false,
}

pub data ListedMethod { key id: Text, details: MethodDetails }

pub ListedMethod is fields.Fields

fn details_of(method: Method) -> MethodDetails {
  Method { name, volume, max_age_hours, unit, is_retired, .. } = method
  MethodDetails { name, volume, max_age_hours, unit, is_retired }
}

fn parts_of(details: MethodDetails) -> Parts {
  MethodDetails { name, volume, max_age_hours, unit, is_retired } = details
  [
    ("name", "“{name}”"),
    ("volume", milliliters(volume)),
    ("age limit", age_limit(max_age_hours)),
    ("unit", "“{unit}”"),
    ("status", if is_retired { "retired" } else { "offered" }),
  ]
}

export query list(_: Staff, db: State) -> List<ListedMethod> {
  db.methods.all().map(row => ListedMethod { id: row.key(), details: details_of(row.value()) })
}

export query changes(_: Staff, db: State, id: Text) -> List<ShownEntry> {
  _ = access.method(db, id)
  history.of(db, id)
}

export mutation add(_: Staff, edit db: State, edit tx: Tx, details: MethodDetails) -> Text {
  id = tx.new_id()
  if db.methods.has(id) { panic("a new id is in use") }  // `save` would replace that test.
  save(edit db, id, details)
  history.add(edit db, edit tx, id, history.describe_new(parts_of(details)))
  id
}

export mutation update(
  _: Staff,
  edit db: State,
  edit tx: Tx,
  id: Text,
  change: Edit<MethodDetails>,
) -> MethodDetails {
  was = details_of(access.method(db, id))
  details = change.over(was)
  if details == was { return details }
  if details.max_age_hours > was.max_age_hours { check_may_lengthen(db, id, tx.role) }
  if details.volume != was.volume { check_none_promised(db, id) }
  save(edit db, id, details)
  history.add(edit db, edit tx, id, history.describe_changes(parts_of(was), parts_of(details)))
  details
}

// A longer limit lets a missed test be started.
fn check_may_lengthen(db: State, id: Str, rank: Int) {
  claim succeeds
    == (rank >= 5 or every request_id: Text { db.requests.row(request_id)?.ask.method_id != id })

  if not roles.is_manager(rank) and db.requests.count_by(it => it.method, id) > 0 {
    fail calls.forbidden(
      "This test has been asked for, so only the lab manager can lengthen its limit."
    )
  }
}

// Otherwise a test could start with less water than it needs.
fn check_none_promised(db: State, id: Str) {
  count = db.requests.count_by(it => it.accepted, id)
  if count > 0 {
    promised = "This volume is promised to {count.with_noun("request", "requests")}."
    fail calls.invalid(
      "{promised} Start each one, or return it to waiting, first.",
      field: "volume",
    )
  }
}

fn save(edit db: State, id: Str, details: MethodDetails) {
  MethodDetails { name, volume, max_age_hours, unit, is_retired } = details
  for row in db.methods.all() {
    if row.key() != id and names.key_of(row.value().name) == names.key_of(name) {
      fail calls.invalid("There's already a test with that name.", field: "name")
    }
  }

  original_name = db.methods.get(id).map(was => was.original_name else was.name)
  db.methods.put(id, Method { name, volume, max_age_hours, unit, is_retired, original_name })
}
