// The server's routes.
import server/backend
import server/http
import ./account
import ./account_mail
import ./calendar
import ./notices
import ./pantries
import ./people
import ./profile
import ./proposal
import ./rankings
import ./reset
import ./shelf_report
import ./state { database }
import ./timetable
import ./to_do
import ./visits

// To keep one user from filling the server, add `calls_per_tenant` (`stet doc OVERLOAD`).
pub fn config() -> http.Config {
  http.Config {
    logged_params: ["id"],  // The log shows each mutation's id, so it mustn't be a secret.
  }
}

// A file's add_routes serves its queries and mutations.
pub fn add(edit router: backend.Router) {
  account.add_routes(edit router)
  calendar.add_routes(edit router)
  pantries.add_routes(edit router)
  people.add_routes(edit router)
  profile.add_routes(edit router)
  proposal.add_routes(edit router)
  rankings.add_routes(edit router)
  reset.add_routes(edit router)
  shelf_report.add_routes(edit router)
  timetable.add_routes(edit router)
  to_do.add_routes(edit router)
  visits.add_routes(edit router)
  backend.add_sign_out(edit router, database)
  router.background(() => account_mail.send_codes(database))
  router.background(() => account_mail.send_links(database))
  router.background(() => notices.send_all())
}

// Says who sent each request.
pub fn identify(request: backend.Credentials) -> backend.Identity {
  backend.identify(request, database.members())
}
