// The server's routes.
import server/backend
import server/http
import ./account
import ./account_mail
import ./closing
import ./crew
import ./debriefs
import ./event_list
import ./facilitating
import ./lessons
import ./mail_settings
import ./meeting
import ./people
import ./recalling
import ./reminder_mail
import ./reminding
import ./reset
import ./state { database }

pub fn config() -> http.Config {
  http.Config {
    logged_params: ["id"],  // The log shows each mutation's id, so it mustn't be a secret.
  }
}

// A file's add_routes serves its queries and mutations.
pub fn add(edit router: backend.Router) {
  account.add_routes(edit router)
  closing.add_routes(edit router)
  crew.add_routes(edit router)
  debriefs.add_routes(edit router)
  event_list.add_routes(edit router)
  facilitating.add_routes(edit router)
  lessons.add_routes(edit router)
  meeting.add_routes(edit router)
  people.add_routes(edit router)
  recalling.add_routes(edit router)
  reminding.add_routes(edit router)
  reset.add_routes(edit router)
  backend.add_sign_out(edit router, database)
  router.background(() => mail_settings.log_any_fault())
  router.background(() => account_mail.send_links(database))
  router.background(() => reminder_mail.send_reminders())
  router.background(() => reminder_mail.send_receipts())
}

// Says who sent each request.
pub fn identify(request: backend.Credentials) -> backend.Identity {
  backend.identify(request, database.members())
}
