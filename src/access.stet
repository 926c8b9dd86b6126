// Who may do what. An export that takes `Staff` is for the laboratory, which may see every row.
import calls
import server/backend { Staff, User }
import server/private_rows
import ./records { Bottle, Entry, Kind, Method, Point, Request }
import ./roles
import ./state { State }

pub fn point(db: State, id: Str) -> Point {
  db.points.get(id) else fail calls.not_found("There's no such sampling point.")
}

// Finds a point for a new bottle or request.
pub fn active_point(db: State, id: Str) -> Point {
  found = point(db, id)
  if found.is_retired { fail calls.invalid("{found.name} is no longer sampled.") }
  found
}

pub fn kind(db: State, id: Str) -> Kind {
  db.find_kind(id) else fail calls.not_found("There's no such kind of bottle.")
}

// Finds a kind to give to a bottle, or to add to a test.
pub fn active_kind(db: State, id: Str) -> Kind {
  found = kind(db, id)
  if found.is_retired {
    fail calls.invalid("The kind {found.name} has been retired.")
  }

  found
}

pub fn method(db: State, id: Str) -> Method {
  db.methods.get(id) else fail calls.not_found("There's no such test.")
}

// Finds a test for a new request.
pub fn active_method(db: State, id: Str) -> Method {
  found = method(db, id)
  if found.is_retired {
    fail calls.invalid("The laboratory no longer offers {found.name}.")
  }

  found
}

pub spec fn may_see(db: State, user: User, id: Str) -> Bool {
  db.requests.row(id) is some(saved)
    and (saved.ask.asker_id == user.id or roles.has_lab_rank(user.role))
}

// An operator can't tell someone else's request from one that doesn't exist.
pub fn request(db: State, user: User, id: Str) -> Request {
  claim succeeds == may_see(db, user, id)
  claim if succeeds { db.requests.row(id) == result }

  if db.requests.get(id) is some(found)
      and (found.ask.asker_id == user.id or roles.is_in_lab(user.role)) {
    return found
  }

  fail calls.not_found("There's no such request.")
}

pub fn any_request(db: State, _: Staff, id: Str) -> Request {
  db.requests.get(id) else fail calls.not_found("There's no such request.")
}

pub fn bottle(db: State, id: Str) -> Bottle {
  db.bottles.get(id) else fail calls.not_found("There's no such bottle.")
}

// Gives all the requests that the user may see, oldest first.
pub fn requests(db: State, user: User) -> List<(Text, Request)> {
  claim roles.has_lab_rank(user.role)
    or result.all(((_, request)) => request.ask.asker_id == user.id)
  claim every (id, _) in result { may_see(db, user, id) }
  claim every (id, request) in result { db.requests.row(id) == request }

  if roles.is_in_lab(user.role) { return db.requests.all().to_list() }
  db.requests.all_with_key(it => it.asker, user.id).to_list()
}

pub fn open_requests(db: State, user: User) -> List<(Text, Request)> {
  claim roles.has_lab_rank(user.role)
    or result.all(((_, request)) => request.ask.asker_id == user.id)
  claim every (id, _) in result { may_see(db, user, id) }
  claim every (id, request) in result { db.requests.row(id) == request }

  if roles.is_in_lab(user.role) { return db.requests.all_by(it => it.open).to_list() }
  requests(db, user).filter(((_, request)) => request.stage.is_open())
}

// Gives the requests for one test that the user may see.
pub fn requests_for_test(db: State, user: User, method_id: Str) -> List<(Text, Request)> {
  claim every (id, request) in result { db.requests.row(id) == request }
  claim every id: Text {
    result.any(it => it.0 == id)
      == (may_see(db, user, id) and db.requests.row(id)?.ask.method_id == method_id)
  }

  claim every i, a in result {
    every j, b in result { i == j or a.0 != b.0 }
  }

  if roles.is_in_lab(user.role) {
    return db.requests.all_with_key(it => it.method, method_id).to_list()
  }

  requests(db, user).filter(((_, request)) => request.ask.method_id == method_id)
}

// The owner of every bench note.
pub const laboratory = "laboratory"

// This is the only way to look inside a note, as a claim in main.stet says. It takes a `Staff`,
// which only the server's check of the caller's role can make.
pub fn bench_notes(db: State, staff: Staff, subject_id: Str) -> List<(Text, Entry)> {
  reader = private_rows.read_as(laboratory)
  db.notes_on(staff, subject_id).map(((key, note)) => {
    (copy key.1, copy (note.read(reader) else panic("the laboratory owns every note")))
  })
}
