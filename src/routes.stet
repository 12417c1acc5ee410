// The server's routes.
import server/backend
import server/http
import ./account
import ./board
import ./discoveries
import ./drying
import ./family
import ./my_job
import ./next_year
import ./plan
import ./rooms
import ./sample
import ./state { database }
import ./work

// To keep one user from filling the server, add `calls_per_tenant` (`stet doc OVERLOAD`).
pub fn config() -> http.Config {
  http.Config {
    logged_params: ["id"],  // The log shows each mutation's id, so it mustn't be a secret.
  }
}

// A file's add_routes serves its queries and mutations.
pub fn add(edit router: backend.Router) {
  account.add_routes(edit router)
  board.add_routes(edit router)
  discoveries.add_routes(edit router)
  family.add_routes(edit router)
  my_job.add_routes(edit router)
  next_year.add_routes(edit router)
  plan.add_routes(edit router)
  rooms.add_routes(edit router)
  sample.add_routes(edit router)
  work.add_routes(edit router)
  backend.add_sign_out(edit router, database)
  router.background(() => drying.watch())
}

// Says who sent each request.
pub fn identify(request: backend.Credentials) -> backend.Identity {
  backend.identify(request, database.members())
}
