// Days in Each Country: a service that turns one traveler's border crossings into day counts under
// her adviser's limits. NOTES.md has the rules that must always hold.

import cores
import settings
import system
import server/auth
import server/config
import server/http
import server/saved_state
import ./routes/crossings
import ./routes/stays
import ./routes/limits
import ./routes/totals
import ./routes/years
import ./routes/trips
import ./state { database }

fn add_routes(edit router: http.Router<Text>) {
  crossings.add_routes(edit router)
  stays.add_routes(edit router)
  limits.add_routes(edit router)
  totals.add_routes(edit router)
  years.add_routes(edit router)
  trips.add_routes(edit router)
  router.health("/healthz", () => true)
}

fn main() {
  system.private_file_modes()  // so that this machine's other users can't read what it saves
  host = settings.host("HOST") else "127.0.0.1"
  port = settings.port("PORT") else 8080
  tokens = config.tokens_from_env("TOKENS")
  http_config = http.Config { max_body: 65_536 }

  // Check the settings first, since opening the data may upgrade it, and that can't be undone.
  http_config.validate(host)
  with saved_state.Store = database.open() {
    cores.each(config.core_count(port), _ => {
      http.serve(
        host,
        port,
        http_config,
        request => auth.by_token(request.bearer(), tokens),
        http.coded_errors,
        add_routes,
        store: database.upkeep(),
      )
    })
  }
}
