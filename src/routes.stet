// The server's routes.
import server/backend
import server/http
import ./account
import ./account_mail
import ./alerts
import ./appeals
import ./applicants
import ./board
import ./busy_times
import ./connections
import ./grid
import ./people
import ./places
import ./reset
import ./round
import ./state { database }
import ./timetable

pub fn config() -> http.Config {
  http.Config {
    logged_params: ["id"],  // The log shows each mutation's id, so it mustn't be a secret.
  }
}

// A file's add_routes serves its queries and mutations.
pub fn add(edit router: backend.Router) {
  account.add_routes(edit router)
  alerts.add_routes(edit router)
  appeals.add_routes(edit router)
  applicants.add_routes(edit router)
  board.add_routes(edit router)
  busy_times.add_routes(edit router)
  connections.add_routes(edit router)
  grid.add_routes(edit router)
  people.add_routes(edit router)
  places.add_routes(edit router)
  reset.add_routes(edit router)
  round.add_routes(edit router)
  timetable.add_routes(edit router)
  backend.add_sign_out(edit router, database)
  router.background(() => account_mail.send_links(database))
}

// Says who sent each request.
pub fn identify(request: backend.Credentials) -> backend.Identity {
  backend.identify(request, database.members())
}
