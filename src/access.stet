// Who may do what. An export that takes `Staff` is for the laboratory, which may see every row.
import calls
import ./records { Method, Point }
import ./state { State }

pub fn point(db: State, id: Str) -> Point {
  db.points.get(id) else fail calls.not_found("There's no such sampling point.")
}

// Finds a point for a new bottle or request.
pub fn active_point(db: State, id: Str) -> Point {
  found = point(db, id)
  if found.is_retired { fail calls.invalid("{found.name} is no longer sampled.") }
  found
}

pub fn method(db: State, id: Str) -> Method {
  db.methods.get(id) else fail calls.not_found("There's no such test.")
}
