// The server's routes.
import server/backend
import server/http
import ./account
import ./account_mail
import ./canceling
import ./diary
import ./equipment
import ./households
import ./lending
import ./loans
import ./people
import ./periods
import ./requests
import ./reset
import ./state { database }
import ./swapping
import ./waiting

pub fn config() -> http.Config {
  http.Config {
    logged_params: ["id"],  // The log shows each mutation's id, so it mustn't be a secret.
  }
}

// A file's add_routes serves its queries and mutations.
pub fn add(edit router: backend.Router) {
  account.add_routes(edit router)
  canceling.add_routes(edit router)
  diary.add_routes(edit router)
  equipment.add_routes(edit router)
  households.add_routes(edit router)
  lending.add_routes(edit router)
  loans.add_routes(edit router)
  people.add_routes(edit router)
  periods.add_routes(edit router)
  requests.add_routes(edit router)
  reset.add_routes(edit router)
  swapping.add_routes(edit router)
  waiting.add_routes(edit router)
  backend.add_sign_out(edit router, database)
  router.background(() => account_mail.send_links(database))
}

// Says who sent each request.
pub fn identify(request: backend.Credentials) -> backend.Identity {
  backend.identify(request, database.members())
}
