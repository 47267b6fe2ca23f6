// The server's routes.
import server/backend
import server/http
import ../share/details { max_batch_bytes }
import ./account
import ./account_mail
import ./callbacks
import ./days_off
import ./directory
import ./listing
import ./outreach
import ./patterns
import ./people
import ./prospects
import ./reset
import ./state { database }
import ./team
import ./time_zone
import ./today

// To keep one user from filling the server, add `calls_per_tenant` (`stet doc OVERLOAD`).
pub fn config() -> http.Config {
  http.Config {
    logged_params: ["id"],  // The log shows each mutation's id, so it mustn't be a secret.
  }
}

// A file's add_routes serves its queries and mutations.
pub fn add(edit router: backend.Router) {
  account.add_routes(edit router)
  callbacks.add_routes(edit router)
  days_off.add_routes(edit router)
  directory.add_routes(edit router)
  listing.add_routes(edit router)
  outreach.add_routes(edit router)
  patterns.add_routes(edit router)
  people.add_routes(edit router)
  router.with(http.Options { max_body: max_batch_bytes }, group => prospects.add_routes(edit group))
  reset.add_routes(edit router)
  team.add_routes(edit router)
  time_zone.add_routes(edit router)
  today.add_routes(edit router)
  backend.add_sign_out(edit router, database)
  router.background(() => account_mail.send_codes(database))
  router.background(() => account_mail.send_links(database))
}

// Says who sent each request.
pub fn identify(request: backend.Credentials) -> backend.Identity {
  backend.identify(request, database.members())
}
