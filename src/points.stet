// The plant's sampling points, which the laboratory keeps a list of.
import calls { Edit }
import fields
import server/backend { Staff, Tx }
import ./access
import ./names
import ./records { Caption, Name, Point }
import ./state { State }

pub data PointDetails { name: Name, description: Caption, is_retired: Bool = false }
pub data ListedPoint { key id: Text, details: PointDetails }

pub ListedPoint is fields.Fields

fn details_of(point: Point) -> PointDetails {
  PointDetails { name: point.name, description: point.description, is_retired: point.is_retired }
}

export query list(_: Staff, db: State) -> List<ListedPoint> {
  db.points.all().map(row => ListedPoint { id: row.key(), details: details_of(row.value()) })
}

export mutation add(_: Staff, edit db: State, edit tx: Tx, details: PointDetails) -> Text {
  id = tx.new_id()
  save(edit db, id, details)
  id
}

export mutation update(
  _: Staff,
  edit db: State,
  id: Text,
  change: Edit<PointDetails>,
) -> PointDetails {
  details = change.over(details_of(access.point(db, id)))
  save(edit db, id, details)
  details
}

fn save(edit db: State, id: Str, details: PointDetails) {
  PointDetails { name, description, is_retired } = details
  for row in db.points.all() {
    if row.key() != id and names.key_of(row.value().name) == names.key_of(name) {
      fail calls.invalid("There's already a sampling point with that name.", field: "name")
    }
  }

  db.points.put(id, Point { name, description, is_retired })
}
