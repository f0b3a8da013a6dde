// The server's routes.
import system
import server/backend
import server/http
import ./account
import ./account_mail
import ./answers
import ./closing
import ./panel
import ./panel_mail
import ./people
import ./report
import ./reset
import ./results
import ./rounds
import ./state { database }
import ./statements
import ./studies

// To keep one user from filling the server, add `calls_per_tenant` (`stet doc OVERLOAD`).
pub fn config() -> http.Config {
  http.Config {
    logged_params: ["id"],  // The log shows each mutation's id, so it mustn't be a secret.
  }
}

// A file's add_routes serves its queries and mutations.
pub fn add(edit router: backend.Router) {
  account.add_routes(edit router)
  answers.add_routes(edit router)
  panel.add_routes(edit router)
  people.add_routes(edit router)
  report.add_routes(edit router)
  reset.add_routes(edit router)
  results.add_routes(edit router)
  rounds.add_routes(edit router)
  statements.add_routes(edit router)
  studies.add_routes(edit router)

  // Closing needs room for a copy of the round's answers, and a study can't go on without it.
  router.with(http.Options { memory: system.no_limit }, group => closing.add_routes(edit group))

  report.add_downloads(edit router)
  backend.add_sign_out(edit router, database)
  router.background(() => account_mail.send_links(database))
  router.background(() => panel_mail.deliver_queued())
}

// Says who sent each request.
pub fn identify(request: backend.Credentials) -> backend.Identity {
  backend.identify(request, database.members())
}
