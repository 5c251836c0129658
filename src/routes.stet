// The server's routes, and the work that it does in the background.
import server/backend
import server/http
import ./account
import ./account_mail
import ./asks
import ./balances
import ./calendar
import ./covers
import ./history
import ./mail_settings { Mailer }
import ./morning_mail
import ./notices
import ./open_days
import ./orders
import ./people
import ./reset
import ./rounds
import ./state { database }
import ./team
import ./time_off

pub fn config() -> http.Config {
  http.Config {
    logged_params: ["id"],  // The log shows each mutation's id, so it mustn't be a secret.
  }
}

// A file's add_routes serves its queries and mutations.
pub fn add(edit router: backend.Router) {
  account.add_routes(edit router)
  asks.add_routes(edit router)
  balances.add_routes(edit router)
  calendar.add_routes(edit router)
  covers.add_routes(edit router)
  history.add_routes(edit router)
  open_days.add_routes(edit router)
  orders.add_routes(edit router)
  people.add_routes(edit router)
  reset.add_routes(edit router)
  team.add_routes(edit router)
  time_off.add_routes(edit router)
  backend.add_sign_out(edit router, database)
  router.background(() => rounds.run_each_morning())
}

// Each kind of mail has its own queue, so that none waits for another.
pub fn add_mail_senders(edit router: backend.Router, mailer: Mailer) {
  from mailer

  router.background(() => account_mail.send_links(mailer))
  router.background(() => notices.send_all(mailer))
  router.background(() => morning_mail.send_all(mailer))
}

// Says who sent each request.
pub fn identify(request: backend.Credentials) -> backend.Identity {
  backend.identify(request, database.members())
}
