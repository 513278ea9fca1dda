// The server's routes.
import server/backend
import server/http
import ./account
import ./account_mail
import ./board
import ./corrections
import ./leader_mail
import ./mail_settings { with_mailer }
import ./news_mail
import ./notices
import ./people
import ./phoning
import ./progress
import ./reset
import ./state { database }
import ./volunteer_mail

// To keep one user from filling the server, add `calls_per_tenant` (`stet doc OVERLOAD`).
pub fn config() -> http.Config {
  http.Config {
    logged_params: ["id"],  // The log shows each mutation's id, so it mustn't be a secret.
  }
}

// A file's add_routes serves its queries and mutations.
pub fn add(edit router: backend.Router) {
  account.add_routes(edit router)
  board.add_routes(edit router)
  corrections.add_routes(edit router)
  notices.add_routes(edit router)
  people.add_routes(edit router)
  phoning.add_routes(edit router)
  progress.add_routes(edit router)
  reset.add_routes(edit router)
  backend.add_sign_out(edit router, database)
  router.background(() => mail_settings.log_any_fault())
  router.background(() => with_mailer(account_mail.send_all))
  router.background(() => with_mailer(news_mail.send_all))
  router.background(() => with_mailer(leader_mail.send_all))
  router.background(() => with_mailer(volunteer_mail.send_all))
}

// Says who sent each request.
pub fn identify(request: backend.Credentials) -> backend.Identity {
  backend.identify(request, database.members())
}
