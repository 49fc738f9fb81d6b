// An f-stop timer for a darkroom enlarger. Nobody signs in, so anyone who can reach it can use it.
// NOTES.md has the rules that must always hold.

import settings
import system
import server/auth
import server/http
import server/saved_state
import ./plan_routes
import ./state { database }

fn add_routes(edit router: http.Router<()>) {
  plan_routes.add_routes(edit router)
  router.health("/healthz", () => true)
}

fn main() {
  system.private_file_modes()  // so that this machine's other users can't read what it saves
  host = settings.host("HOST") else "127.0.0.1"
  port = settings.port("PORT") else 8080
  http_config = http.Config { max_body: 65_536 }

  // Check the settings first, since opening the data may upgrade it, and that can't be undone.
  http_config.validate(host)
  with saved_state.Store = database.open() {
    http.serve(
      host,
      port,
      http_config,
      auth.no_sign_in,
      http.coded_errors,
      add_routes,
      store: database.upkeep(),
    )
  }
}
