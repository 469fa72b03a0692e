// The server's routes.
import server/backend
import server/http
import ./account
import ./account_mail
import ./alike
import ./door
import ./history
import ./home
import ./invitation_mail
import ./people
import ./report
import ./requests
import ./reset
import ./shelves
import ./visiting
import ./visits
import ./state { database }

pub fn config() -> http.Config { http.Config {} }

// A file's add_routes serves its queries and mutations.
pub fn add(edit router: backend.Router) {
  account.add_routes(edit router)
  alike.add_routes(edit router)
  door.add_routes(edit router)
  history.add_routes(edit router)
  home.add_routes(edit router)
  people.add_routes(edit router)
  report.add_routes(edit router)
  requests.add_routes(edit router)
  reset.add_routes(edit router)
  shelves.add_routes(edit router)
  visiting.add_routes(edit router)
  visits.add_routes(edit router)
  backend.add_sign_out(edit router, database)
  router.background(() => account_mail.send_codes(database))
  router.background(() => account_mail.send_links(database))
  router.background(() => invitation_mail.send_queued())
}

// Says who sent each request.
pub fn identify(request: backend.Credentials) -> backend.Identity {
  backend.identify(request, database.members())
}
