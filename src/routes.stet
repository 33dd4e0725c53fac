// The server's routes.
import server/backend
import server/http
import ./account
import ./account_mail
import ./attendance
import ./cards
import ./coverage
import ./erasing
import ./filling
import ./home
import ./invitations
import ./learning
import ./letters
import ./people
import ./places
import ./reset
import ./seating
import ./sending
import ./sessions
import ./sheet
import ./sign_ins
import ./skills
import ./state { database }
import ./steps

// To keep one user from filling the server, add `calls_per_tenant` (`stet doc OVERLOAD`).
pub fn config() -> http.Config {
  http.Config {
    logged_params: ["id"],  // The log shows each mutation's id, so it mustn't be a secret.
  }
}

// A file's add_routes serves its queries and mutations.
pub fn add(edit router: backend.Router) {
  account.add_routes(edit router)
  attendance.add_routes(edit router)
  cards.add_routes(edit router)
  coverage.add_routes(edit router)
  erasing.add_routes(edit router)
  filling.add_routes(edit router)
  home.add_routes(edit router)
  invitations.add_routes(edit router)
  learning.add_routes(edit router)
  letters.add_routes(edit router)
  people.add_routes(edit router)
  places.add_routes(edit router)
  reset.add_routes(edit router)
  seating.add_routes(edit router)
  sessions.add_routes(edit router)
  sheet.add_routes(edit router)
  sign_ins.add_routes(edit router)
  skills.add_routes(edit router)
  steps.add_routes(edit router)
  backend.add_sign_out(edit router, database)
  router.background(() => account_mail.send_links(database))
  router.background(() => sending.send_queued())
}

// Says who sent each request.
pub fn identify(request: backend.Credentials) -> backend.Identity {
  backend.identify(request, database.members())
}
