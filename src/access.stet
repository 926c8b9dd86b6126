// Who may do what. An export that takes `Staff` is for the laboratory, which may see every row.
import calls
import ./records { Method, Point }
import ./state { State }

pub fn point(db: State, id: Str) -> Point {
  db.points.get(id) else fail calls.not_found("There's no such sampling point.")
}

pub fn method(db: State, id: Str) -> Method {
  db.methods.get(id) else fail calls.not_found("There's no such test.")
}
