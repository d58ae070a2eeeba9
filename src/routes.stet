// The server's routes.
import server/backend
import server/http
import ./account
import ./account_mail
import ./announcing
import ./board
import ./conference
import ./decisions
import ./drafting
import ./notices
import ./people
import ./profiles
import ./program
import ./proposals
import ./ratings
import ./reset
import ./review
import ./state { database }
import ./topics

pub fn config() -> http.Config {
  http.Config {
    logged_params: ["id"],  // The log shows each mutation's id, so it mustn't be a secret.
  }
}

// A file's add_routes serves its queries and mutations.
pub fn add(edit router: backend.Router) {
  account.add_routes(edit router)
  announcing.add_routes(edit router)
  board.add_routes(edit router)
  conference.add_routes(edit router)
  decisions.add_routes(edit router)
  drafting.add_routes(edit router)
  people.add_routes(edit router)
  profiles.add_routes(edit router)
  program.add_routes(edit router)
  proposals.add_routes(edit router)
  ratings.add_routes(edit router)
  reset.add_routes(edit router)
  review.add_routes(edit router)
  topics.add_routes(edit router)
  backend.add_sign_out(edit router, database)
  router.background(() => account_mail.send_codes(database))
  router.background(() => account_mail.send_links(database))
  router.background(() => notices.send_queued())
}

// Says who sent each request.
pub fn identify(request: backend.Credentials) -> backend.Identity {
  backend.identify(request, database.members())
}
