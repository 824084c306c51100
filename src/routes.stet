// The server's routes.
import server/backend
import server/http
import ./account
import ./account_mail
import ./agenda
import ./arrangements
import ./arranging
import ./contacts
import ./corrections
import ./history
import ./in_person
import ./links
import ./matching
import ./naming
import ./notices
import ./people
import ./posts
import ./reset
import ./roll
import ./state { database }
import ./terms
import ./town

// To keep one user from filling the server, add `calls_per_tenant`.
pub fn config() -> http.Config {
  http.Config {
    logged_params: ["id"],  // The log shows each mutation's id, so it mustn't be a secret.
  }
}

// A file's add_routes serves its queries and mutations.
pub fn add(edit router: backend.Router) {
  account.add_routes(edit router)
  agenda.add_routes(edit router)
  arrangements.add_routes(edit router)
  arranging.add_routes(edit router)
  contacts.add_routes(edit router)
  corrections.add_routes(edit router)
  history.add_routes(edit router)
  in_person.add_routes(edit router)
  links.add_routes(edit router)
  matching.add_routes(edit router)
  naming.add_routes(edit router)
  people.add_routes(edit router)
  posts.add_routes(edit router)
  reset.add_routes(edit router)
  roll.add_routes(edit router)
  terms.add_routes(edit router)
  town.add_routes(edit router)
  backend.add_sign_out(edit router, database)
  router.background(() => account_mail.send_codes(database))
  router.background(() => account_mail.send_links(database))
  router.background(() => notices.send_all())
}

// Says who sent each request.
pub fn identify(request: backend.Credentials) -> backend.Identity {
  backend.identify(request, database.members())
}
