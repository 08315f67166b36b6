// The server's routes.
import server/backend
import server/http
import ./account
import ./account_mail
import ./allowances
import ./announcements
import ./campaigns
import ./closing
import ./downloads
import ./drafts
import ./orders
import ./people
import ./rankings
import ./recipients
import ./reset
import ./running
import ./state { database }
import ./takedowns

// What one user can save is limited in state.stet.
pub fn config() -> http.Config {
  http.Config {
    logged_params: ["id"],  // The log shows each mutation's id, so it mustn't be a secret.
  }
}

// A file's add_routes serves its queries and mutations.
pub fn add(edit router: backend.Router) {
  account.add_routes(edit router)
  allowances.add_routes(edit router)
  campaigns.add_routes(edit router)
  downloads.add_routes(edit router)
  drafts.add_routes(edit router)
  orders.add_routes(edit router)
  people.add_routes(edit router)
  rankings.add_routes(edit router)
  recipients.add_routes(edit router)
  reset.add_routes(edit router)
  running.add_routes(edit router)
  takedowns.add_routes(edit router)
  backend.add_sign_out(edit router, database)
  router.background(() => announcements.queue_batches())
  router.background(() => announcements.send_first_tries())
  router.background(() => announcements.send_later_tries())
  router.background(() => closing.count_when_due())
  router.background(() => account_mail.send_codes(database))
  router.background(() => account_mail.send_links(database))
}

// Says who sent each request.
pub fn identify(request: backend.Credentials) -> backend.Identity {
  backend.identify(request, database.members())
}
