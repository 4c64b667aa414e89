// The server's routes.
import server/backend
import server/http
import ./account
import ./account_mail
import ./draws
import ./exchanges
import ./exclusions
import ./giving
import ./invitations
import ./invitees
import ./membership
import ./news_mail
import ./notes
import ./overview
import ./reruns
import ./reset
import ./state { database }
import ./wishes

// To keep one user from filling the server, add `calls_per_tenant` (`stet doc OVERLOAD`).
pub fn config() -> http.Config {
  http.Config {
    logged_params: ["id"],  // The log shows each mutation's id, so it mustn't be a secret.
  }
}

// A file's add_routes serves its queries and mutations.
pub fn add(edit router: backend.Router) {
  account.add_routes(edit router)
  draws.add_routes(edit router)
  exchanges.add_routes(edit router)
  exclusions.add_routes(edit router)
  giving.add_routes(edit router)
  invitations.add_routes(edit router)
  invitees.add_routes(edit router)
  membership.add_routes(edit router)
  notes.add_routes(edit router)
  overview.add_routes(edit router)
  reruns.add_routes(edit router)
  reset.add_routes(edit router)
  wishes.add_routes(edit router)
  backend.add_sign_out(edit router, database)
  router.background(() => account_mail.send_codes(database))
  router.background(() => account_mail.send_links(database))
  router.background(() => news_mail.send_queued())
}

// Says who sent each request.
pub fn identify(request: backend.Credentials) -> backend.Identity {
  backend.identify(request, database.members())
}
