// The server's routes.
import server/backend
import server/http
import ./account
import ./account_mail
import ./rounds
import ./desk
import ./entries
import ./notices
import ./partners
import ./people
import ./reset
import ./state { database }
import ./suggestions
import ./teams
import ./trials

// To keep one user from filling the server, add `calls_per_tenant` (`stet doc OVERLOAD`).
pub fn config() -> http.Config {
  http.Config {
    logged_params: ["id"],  // The log shows each mutation's id, so it mustn't be a secret.
  }
}

// A file's add_routes serves its queries and mutations.
pub fn add(edit router: backend.Router) {
  account.add_routes(edit router)
  rounds.add_routes(edit router)
  desk.add_routes(edit router)
  entries.add_routes(edit router)
  partners.add_routes(edit router)
  people.add_routes(edit router)
  reset.add_routes(edit router)
  suggestions.add_routes(edit router)
  teams.add_routes(edit router)
  trials.add_routes(edit router)
  backend.add_sign_out(edit router, database)
  router.background(() => account_mail.send_links(database))
  router.background(() => notices.send_queued())
  router.background(() => notices.end_quiet_hours())
  router.background(() => notices.remind_of_due_trials())
}

// Says who sent each request.
pub fn identify(request: backend.Credentials) -> backend.Identity {
  backend.identify(request, database.members())
}
