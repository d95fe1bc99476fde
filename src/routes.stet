// The server's routes.
import server/backend
import server/http
import ./account
import ./account_mail
import ./closing
import ./market
import ./notices
import ./people
import ./placements
import ./quoting
import ./reset
import ./state { database }

pub fn config() -> http.Config {
  http.Config {
    logged_params: ["id"],  // The log shows each mutation's id, so it mustn't be a secret.
  }
}

// A file's add_routes serves its queries and mutations.
pub fn add(edit router: backend.Router) {
  account.add_routes(edit router)
  closing.add_routes(edit router)
  market.add_routes(edit router)
  people.add_routes(edit router)
  placements.add_routes(edit router)
  quoting.add_routes(edit router)
  reset.add_routes(edit router)
  backend.add_sign_out(edit router, database)
  router.background(() => closing.close_at_deadlines())
  router.background(() => notices.send_all())
  router.background(() => account_mail.send_codes(database))
  router.background(() => account_mail.send_links(database))
}

// Says who sent each request.
pub fn identify(request: backend.Credentials) -> backend.Identity {
  backend.identify(request, database.members())
}
