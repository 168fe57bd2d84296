// The server's routes.
import server/backend
import server/http
import ./account
import ./account_mail
import ./bodies
import ./bulk_drafts
import ./bulk_letters
import ./desk
import ./directory
import ./entries
import ./letter_page
import ./notes
import ./parish
import ./people
import ./reset
import ./state { database }
import ./things

// To keep one user from filling the server, add `calls_per_tenant` (`stet doc OVERLOAD`).
pub fn config() -> http.Config {
  http.Config {
    logged_params: ["id"],  // The log shows each mutation's id, so it mustn't be a secret.
  }
}

// A file's add_routes serves its queries and mutations.
pub fn add(edit router: backend.Router) {
  account.add_routes(edit router)
  bodies.add_routes(edit router)
  bulk_drafts.add_routes(edit router)
  bulk_letters.add_routes(edit router)
  desk.add_routes(edit router)
  directory.add_routes(edit router)
  entries.add_routes(edit router)
  letter_page.add_routes(edit router)
  notes.add_routes(edit router)
  parish.add_routes(edit router)
  people.add_routes(edit router)
  reset.add_routes(edit router)
  things.add_routes(edit router)
  backend.add_sign_out(edit router, database)
  router.background(() => account_mail.send_links(database))
}

// Says who sent each request.
pub fn identify(request: backend.Credentials) -> backend.Identity {
  backend.identify(request, database.members())
}
