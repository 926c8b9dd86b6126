// The server's routes.
import server/backend
import server/http
import ./account
import ./account_mail
import ./asking
import ./bottle_care
import ./bottles
import ./deciding
import ./desk
import ./kinds
import ./methods
import ./notes
import ./people
import ./points
import ./requests
import ./reset
import ./state { database }
import ./testing

// To keep one user from filling the server, add `calls_per_tenant` (`stet doc OVERLOAD`).
pub fn config() -> http.Config {
  http.Config {
    logged_params: ["id"],  // The log shows each mutation's id, so it mustn't be a secret.
  }
}

// A file's add_routes serves its queries and mutations.
pub fn add(edit router: backend.Router) {
  account.add_routes(edit router)
  asking.add_routes(edit router)
  bottle_care.add_routes(edit router)
  bottles.add_routes(edit router)
  deciding.add_routes(edit router)
  desk.add_routes(edit router)
  kinds.add_routes(edit router)
  methods.add_routes(edit router)
  notes.add_routes(edit router)
  people.add_routes(edit router)
  points.add_routes(edit router)
  requests.add_routes(edit router)
  reset.add_routes(edit router)
  testing.add_routes(edit router)
  backend.add_sign_out(edit router, database)
  router.background(() => account_mail.send_links(database))
}

// Says who sent each request.
pub fn identify(request: backend.Credentials) -> backend.Identity {
  backend.identify(request, database.members())
}
