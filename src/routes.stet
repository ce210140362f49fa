// The server's routes.
import server/backend
import server/http
import server/jobs
import ./account
import ./account_mail
import ./cars
import ./closures
import ./households
import ./lots
import ./neighborhood
import ./notices
import ./outlook
import ./people
import ./rain_delay
import ./remaining
import ./reset
import ./roster
import ./sections
import ./state { database }

// To keep one user from filling the server, add `calls_per_tenant` (`stet doc OVERLOAD`).
pub fn config() -> http.Config {
  http.Config {
    logged_params: ["id"],  // The log shows each mutation's id, so it mustn't be a secret.
  }
}

// A file's add_routes serves its queries and mutations.
pub fn add(edit router: backend.Router) {
  account.add_routes(edit router)
  cars.add_routes(edit router)
  closures.add_routes(edit router)
  households.add_routes(edit router)
  lots.add_routes(edit router)
  neighborhood.add_routes(edit router)
  outlook.add_routes(edit router)
  people.add_routes(edit router)
  rain_delay.add_routes(edit router)
  remaining.add_routes(edit router)
  reset.add_routes(edit router)
  roster.add_routes(edit router)
  sections.add_routes(edit router)
  backend.add_sign_out(edit router, database)
  router.background(() => account_mail.send_codes(database))
  router.background(() => account_mail.send_links(database))
  router.background(() => notices.send_all())
  router.background(() => jobs.every(database, "reminders", 1h, notices.remind))
}

// Says who sent each request.
pub fn identify(request: backend.Credentials) -> backend.Identity {
  backend.identify(request, database.members())
}
