// The tests that the laboratory offers. In the code they're called methods, since `test` is taken.
import calls { Edit }
import fields
import server/backend { Staff, Tx }
import ./access
import ./names
import ./records { Hours, Method, Name, Unit }
import ./contents { Volume }
import ./state { State }

pub data MethodDetails {
  name: Name,
  volume: Volume,
  max_age_hours: Hours,
  unit: Unit,
  is_retired: Bool = false,
}

pub data ListedMethod { key id: Text, details: MethodDetails }

pub ListedMethod is fields.Fields

fn details_of(method: Method) -> MethodDetails {
  Method { name, volume, max_age_hours, unit, is_retired } = method
  MethodDetails { name, volume, max_age_hours, unit, is_retired }
}

export query list(_: Staff, db: State) -> List<ListedMethod> {
  db.methods.all().map(row => ListedMethod { id: row.key(), details: details_of(row.value()) })
}

export mutation add(_: Staff, edit db: State, edit tx: Tx, details: MethodDetails) -> Text {
  id = tx.new_id()
  if db.methods.has(id) { panic("a new id is in use") }  // `save` would replace that test.
  save(edit db, id, details)
  id
}

export mutation update(
  _: Staff,
  edit db: State,
  id: Text,
  change: Edit<MethodDetails>,
) -> MethodDetails {
  saved = access.method(db, id)
  details = change.over(details_of(saved))
  if details.volume != saved.volume { check_none_promised(db, id) }
  save(edit db, id, details)
  details
}

// Otherwise a test could start with less water than it needs.
fn check_none_promised(db: State, id: Str) {
  count = db.requests.count_by(it => it.accepted, id)
  if count > 0 {
    promised = "This volume is promised to {count.with_noun("request", "requests")}."
    fail calls.invalid(
      "{promised} Start each one, or return it to waiting, first.",
      field: "volume",
    )
  }
}

fn save(edit db: State, id: Str, details: MethodDetails) {
  MethodDetails { name, volume, max_age_hours, unit, is_retired } = details
  for row in db.methods.all() {
    if row.key() != id and names.key_of(row.value().name) == names.key_of(name) {
      fail calls.invalid("There's already a test with that name.", field: "name")
    }
  }

  db.methods.put(id, Method { name, volume, max_age_hours, unit, is_retired })
}
