// The plant's sampling points, which the laboratory keeps a list of.
import calls { Edit }
import fields
import server/backend { Staff, Tx }
import ./access
import ./catalog
import ./history { Parts, ShownEntry }
import ./records { Caption, Name, Point }
import ./state { State }
import ./twins

pub data PointDetails { name: Name, description: Caption, is_retired: Bool = false }
pub data ListedPoint { key id: Text, details: PointDetails }

pub ListedPoint is fields.Fields

fn details_of(point: Point) -> PointDetails {
  PointDetails { name: point.name, description: point.description, is_retired: point.is_retired }
}

PointDetails is catalog.Details {
  fn parts(self) -> Parts {
    PointDetails { name, description, is_retired } = self
    [
      ("name", "“{name}”"),
      ("description", "“{description}”"),
      ("status", if is_retired { "retired" } else { "sampled" }),
    ]
  }

  fn save(self, edit db: State, id: Str) {
    PointDetails { name, description, is_retired } = self
    twins.check_is_free(db, :point, id, name)
    original_name = db.points.get(id).map(was => was.original_name else was.name)
    db.points.put(id, Point { name, description, is_retired, original_name })
  }
}

export query list(_: Staff, db: State) -> List<ListedPoint> {
  db.points.all().map(row => ListedPoint { id: row.key(), details: details_of(row.value()) })
}

export query changes(_: Staff, db: State, id: Text) -> List<ShownEntry> {
  _ = access.point(db, id)
  history.of(db, id)
}

export mutation add(_: Staff, edit db: State, edit tx: Tx, details: PointDetails) -> Text {
  catalog.add(edit db, edit tx, details)
}

export mutation update(
  _: Staff,
  edit db: State,
  edit tx: Tx,
  id: Text,
  change: Edit<PointDetails>,
) -> PointDetails {
  catalog.update(edit db, edit tx, id, details_of(access.point(db, id)), change)
}
