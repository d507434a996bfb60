// The server's routes.
import server/backend
import server/http
import ./account
import ./account_mail
import ./people
import ./demo
import ./runs
import ./sending
import ./plan
import ./status
import ./entries
import ./drums
import ./company
import ./workdays
import ./managers
import ./reset
import ./restaurants
import ./state { database }

// To keep one user from filling the server, add `calls_per_tenant` (`stet doc OVERLOAD`).
pub fn config() -> http.Config {
  http.Config {
    logged_params: ["id"],  // The log shows each mutation's id, so it mustn't be a secret.
  }
}

// A file's add_routes serves its queries and mutations.
pub fn add(edit router: backend.Router) {
  account.add_routes(edit router)
  people.add_routes(edit router)
  reset.add_routes(edit router)
  restaurants.add_routes(edit router)
  managers.add_routes(edit router)
  company.add_routes(edit router)
  workdays.add_routes(edit router)
  drums.add_routes(edit router)
  entries.add_routes(edit router)
  status.add_routes(edit router)
  plan.add_routes(edit router)
  sending.add_routes(edit router)
  runs.add_routes(edit router)
  demo.add_routes(edit router)
  backend.add_sign_out(edit router, database)
  router.background(() => account_mail.send_codes(database))
  router.background(() => account_mail.send_links(database))
}

// Says who sent each request.
pub fn identify(request: backend.Credentials) -> backend.Identity {
  backend.identify(request, database.members())
}
