// The server's routes.
import server/backend
import server/http
import ./account
import ./account_mail
import ./profiles
import ./cards
import ./cover
import ./guide_lists
import ./guide_runs
import ./introductions
import ./notice_mail
import ./notices
import ./pairings
import ./people
import ./records
import ./requests
import ./reset
import ./rosters
import ./runner_runs
import ./schedule
import ./state { database }
import ./ticks

pub fn config() -> http.Config {
  http.Config {
    logged_params: ["id"],  // The log shows each mutation's id, so it mustn't be a secret.
  }
}

// A file's add_routes serves its queries and mutations.
pub fn add(edit router: backend.Router) {
  account.add_routes(edit router)
  profiles.add_routes(edit router)
  cards.add_routes(edit router)
  cover.add_routes(edit router)
  guide_lists.add_routes(edit router)
  guide_runs.add_routes(edit router)
  introductions.add_routes(edit router)
  notices.add_routes(edit router)
  pairings.add_routes(edit router)
  people.add_routes(edit router)
  records.add_routes(edit router)
  requests.add_routes(edit router)
  reset.add_routes(edit router)
  rosters.add_routes(edit router)
  runner_runs.add_routes(edit router)
  schedule.add_routes(edit router)
  ticks.add_routes(edit router)
  backend.add_sign_out(edit router, database)
  router.background(() => account_mail.send_codes(database))
  router.background(() => account_mail.send_links(database))
  router.background(() => notice_mail.send_all())
}

// Says who sent each request.
pub fn identify(request: backend.Credentials) -> backend.Identity {
  backend.identify(request, database.members())
}
