// The server's routes.
import server/backend
import server/http
import ./account
import ./account_mail
import ./archive
import ./board
import ./logbook
import ./people
import ./request_mail
import ./requests
import ./reset
import ./review
import ./runs
import ./state { database }

pub fn config() -> http.Config {
  http.Config {
    logged_params: ["id"],  // No id of a run or a person is a secret, so the log can show it.
  }
}

// Serves each file's queries and mutations, and starts the two jobs that send mail.
pub fn add(edit router: backend.Router) {
  account.add_routes(edit router)
  archive.add_routes(edit router)
  board.add_routes(edit router)
  logbook.add_routes(edit router)
  people.add_routes(edit router)
  requests.add_routes(edit router)
  reset.add_routes(edit router)
  review.add_routes(edit router)
  runs.add_routes(edit router)
  backend.add_sign_out(edit router, database)
  router.background(() => account_mail.send_links(database))
  router.background(() => request_mail.send_queued())
}

// Says who sent each request.
pub fn identify(request: backend.Credentials) -> backend.Identity {
  backend.identify(request, database.members())
}
