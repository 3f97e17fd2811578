// The server's routes.
import server/backend
import server/http
import ./account
import ./account_mail
import ./book
import ./decisions
import ./gate
import ./history
import ./loads
import ./materials
import ./outlook
import ./people
import ./piles
import ./queue
import ./recovery
import ./reset
import ./state { database }

// To keep one user from filling the server, add `calls_per_tenant` (`stet doc OVERLOAD`).
pub fn config() -> http.Config {
  http.Config {
    logged_params: ["id"],  // The log shows each mutation's id, so it mustn't be a secret.
  }
}

// A file's add_routes serves its queries and mutations.
pub fn add(edit router: backend.Router) {
  account.add_routes(edit router)
  book.add_routes(edit router)
  decisions.add_routes(edit router)
  gate.add_routes(edit router)
  history.add_routes(edit router)
  loads.add_routes(edit router)
  materials.add_routes(edit router)
  outlook.add_routes(edit router)
  people.add_routes(edit router)
  piles.add_routes(edit router)
  queue.add_routes(edit router)
  recovery.add_routes(edit router)
  reset.add_routes(edit router)
  backend.add_sign_out(edit router, database)
  router.background(() => account_mail.send_links(database))
}

// Says who sent each request.
pub fn identify(request: backend.Credentials) -> backend.Identity {
  backend.identify(request, database.members())
}
