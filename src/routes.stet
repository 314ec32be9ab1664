// The server's routes.
import server/backend
import server/http
import ./account
import ./account_mail
import ./family
import ./hosting
import ./membership
import ./news
import ./notices
import ./receipts
import ./recording
import ./replies
import ./reset
import ./revising
import ./state { database }

pub fn config() -> http.Config {
  http.Config {
    logged_params: ["id"],  // The log shows each mutation's id, so it mustn't be a secret.
  }
}

// A file's add_routes serves its queries and mutations.
pub fn add(edit router: backend.Router) {
  account.add_routes(edit router)
  family.add_routes(edit router)
  hosting.add_routes(edit router)
  membership.add_routes(edit router)
  news.add_routes(edit router)
  receipts.add_routes(edit router)
  recording.add_routes(edit router)
  replies.add_routes(edit router)
  reset.add_routes(edit router)
  revising.add_routes(edit router)
  backend.add_sign_out(edit router, database)
  router.background(() => account_mail.send_links(database))
  router.background(() => notices.keep_sending())
}

// Says who sent each request.
pub fn identify(request: backend.Credentials) -> backend.Identity {
  backend.identify(request, database.members())
}
