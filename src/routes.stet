// The server's routes.
import server/backend
import server/http
import ./account
import ./account_mail
import ./away
import ./board
import ./closing
import ./marks
import ./pairs
import ./people
import ./requests
import ./reset
import ./schedule
import ./sessions
import ./state { database }
import ./usual

pub fn config() -> http.Config {
  http.Config {
    logged_params: ["id"],  // The log shows each mutation's id, so it mustn't be a secret.
  }
}

// A file's add_routes serves its queries and mutations.
pub fn add(edit router: backend.Router) {
  account.add_routes(edit router)
  away.add_routes(edit router)
  board.add_routes(edit router)
  closing.add_routes(edit router)
  marks.add_routes(edit router)
  pairs.add_routes(edit router)
  people.add_routes(edit router)
  requests.add_routes(edit router)
  reset.add_routes(edit router)
  schedule.add_routes(edit router)
  sessions.add_routes(edit router)
  usual.add_routes(edit router)
  backend.add_sign_out(edit router, database)
  router.background(() => account_mail.send_codes(database))
  router.background(() => account_mail.send_links(database))
}

// Says who sent each request.
pub fn identify(request: backend.Credentials) -> backend.Identity {
  backend.identify(request, database.members())
}
