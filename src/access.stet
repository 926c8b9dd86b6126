// Who may do what. An export that takes `Staff` is for the laboratory, which may see every row.
import calls
import ./records { Point }
import ./state { State }

pub fn point(db: State, id: Str) -> Point {
  db.points.get(id) else fail calls.not_found("There's no such sampling point.")
}
