// The server's routes.
import server/backend
import server/http
import ./account
import ./account_mail
import ./board
import ./layout
import ./logbook
import ./people
import ./planner
import ./reports
import ./reset
import ./state { database }
import ./tanks
import ./visits

pub fn config() -> http.Config {
  http.Config {
    logged_params: ["id"],  // The log shows each mutation's id, so it mustn't be a secret.
  }
}

// A file's add_routes serves its queries and mutations.
pub fn add(edit router: backend.Router) {
  account.add_routes(edit router)
  board.add_routes(edit router)
  logbook.add_routes(edit router)
  people.add_routes(edit router)
  planner.add_routes(edit router)
  reset.add_routes(edit router)
  tanks.add_routes(edit router)

  // These send back each tank as it was seen, which can be the whole array with a long note on
  // each.
  router.with(http.Options { max_body: 8_000_000 }, group => {
    layout.add_routes(edit group)
    reports.add_routes(edit group)
    visits.add_routes(edit group)
  })

  backend.add_sign_out(edit router, database)
  router.background(() => account_mail.send_links(database))
}

// Says who sent each request.
pub fn identify(request: backend.Credentials) -> backend.Identity {
  backend.identify(request, database.members())
}
