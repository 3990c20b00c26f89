// The server's routes.
import server/backend
import server/http
import ./account
import ./account_mail
import ./announcements
import ./archive
import ./call_list
import ./corrections
import ./delays
import ./duplicates
import ./handling
import ./history
import ./outcomes
import ./patterns
import ./people
import ./reasons
import ./reset
import ./settling
import ./state { database }
import ./trail
import ./travelers

// To keep one user from filling the server, add `calls_per_tenant` (`stet doc OVERLOAD`).
pub fn config() -> http.Config {
  http.Config {
    logged_params: ["id"],  // The log shows each mutation's id, so it mustn't be a secret.
  }
}

// A file's add_routes serves its queries and mutations.
pub fn add(edit router: backend.Router) {
  account.add_routes(edit router)
  announcements.add_routes(edit router)
  archive.add_routes(edit router)
  call_list.add_routes(edit router)
  corrections.add_routes(edit router)
  delays.add_routes(edit router)
  duplicates.add_routes(edit router)
  handling.add_routes(edit router)
  history.add_routes(edit router)
  outcomes.add_routes(edit router)
  patterns.add_routes(edit router)
  people.add_routes(edit router)
  reasons.add_routes(edit router)
  reset.add_routes(edit router)
  settling.add_routes(edit router)
  trail.add_routes(edit router)
  travelers.add_routes(edit router)
  backend.add_sign_out(edit router, database)
  router.background(() => account_mail.send_links(database))
}

// Says who sent each request.
pub fn identify(request: backend.Credentials) -> backend.Identity {
  backend.identify(request, database.members())
}
