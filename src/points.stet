// The plant's sampling points, which the laboratory keeps a list of.
import calls { Edit }
import fields
import server/backend { Staff, Tx }
import ./access
import ./history { Parts, ShownEntry }
import ./names
import ./records { Caption, Name, Point }
import ./state { State }

pub data PointDetails { name: Name, description: Caption, is_retired: Bool = false }
pub data ListedPoint { key id: Text, details: PointDetails }

pub ListedPoint is fields.Fields

fn details_of(point: Point) -> PointDetails {
  PointDetails { name: point.name, description: point.description, is_retired: point.is_retired }
}

fn parts_of(details: PointDetails) -> Parts {
  PointDetails { name, description, is_retired } = details
  [
    ("name", "“{name}”"),
    ("description", "“{description}”"),
    ("status", if is_retired { "retired" } else { "sampled" }),
  ]
}

export query list(_: Staff, db: State) -> List<ListedPoint> {
  db.points.all().map(row => ListedPoint { id: row.key(), details: details_of(row.value()) })
}

export query changes(_: Staff, db: State, id: Text) -> List<ShownEntry> {
  _ = access.point(db, id)
  history.of(db, id)
}

export mutation add(_: Staff, edit db: State, edit tx: Tx, details: PointDetails) -> Text {
  id = tx.new_id()
  save(edit db, id, details)
  history.add(edit db, edit tx, id, history.describe_new(parts_of(details)))
  id
}

export mutation update(
  _: Staff,
  edit db: State,
  edit tx: Tx,
  id: Text,
  change: Edit<PointDetails>,
) -> PointDetails {
  was = details_of(access.point(db, id))
  details = change.over(was)
  if details == was { return details }
  save(edit db, id, details)
  history.add(edit db, edit tx, id, history.describe_changes(parts_of(was), parts_of(details)))
  details
}

fn save(edit db: State, id: Str, details: PointDetails) {
  PointDetails { name, description, is_retired } = details
  check_name_is_free(db, id, name)
  original_name = db.points.get(id).map(was => was.original_name else was.name)
  db.points.put(id, Point { name, description, is_retired, original_name })
}

// A point may keep its name, even if it has a twin.
fn check_name_is_free(db: State, id: Str, name: Str) {
  claim succeeds
    == (db.points.row(id)?.name == name or every other_id: Text {
      if other_id != id and db.points.row(other_id) is some(other) {
        names.key_of(other.name) != names.key_of(name)
      }
    })

  if db.points.get(id)?.name == name { return }
  for row in db.points.all() {
    if row.key() != id and names.key_of(row.value().name) == names.key_of(name) {
      fail calls.invalid("There's already a sampling point with that name.", field: "name")
    }
  }
}
