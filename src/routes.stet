// The server's routes.
import server/backend
import server/http
import server/jobs
import ./account
import ./account_mail
import ./addresses
import ./applying
import ./connections
import ./offer_mail
import ./offers
import ./people
import ./poles
import ./reopening
import ./requests
import ./reset
import ./state { database }
import ./supply

pub fn config() -> http.Config {
  http.Config {
    logged_params: ["id"],  // The log shows each mutation's id, so it mustn't be a secret.
  }
}

// A file's add_routes serves its queries and mutations.
pub fn add(edit router: backend.Router) {
  account.add_routes(edit router)
  addresses.add_routes(edit router)
  applying.add_routes(edit router)
  connections.add_routes(edit router)
  offers.add_routes(edit router)
  people.add_routes(edit router)
  poles.add_routes(edit router)
  reopening.add_routes(edit router)
  requests.add_routes(edit router)
  reset.add_routes(edit router)
  supply.add_routes(edit router)
  backend.add_sign_out(edit router, database)
  router.background(
    () => jobs.when_due(database, db => db.requests.times(it => it.expires), offers.expire)
  )
  router.background(() => offer_mail.send_all())
  router.background(() => account_mail.send_codes(database))
  router.background(() => account_mail.send_links(database))
}

// Says who sent each request.
pub fn identify(request: backend.Credentials) -> backend.Identity {
  backend.identify(request, database.members())
}
