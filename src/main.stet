// A service that dismantles departed employees' accounts, and preserves what is under legal hold.
// NOTES.md lists the rules that must always hold.

import cores
import settings
import system
import server/config
import server/http
import server/saved_state
import server/saved_state_disk
import ./access
import ./routes/people
import ./routes/keys
import ./routes/holds
import ./routes/periods
import ./routes/inventory
import ./routes/copies
import ./routes/erasures
import ./routes/grants
import ./routes/reviews
import ./routes/progress
import ./routes/history
import ./state { database }

fn add_routes(edit router: http.Router<Text>) {
  people.add_routes(edit router)
  keys.add_routes(edit router)
  holds.add_routes(edit router)
  periods.add_routes(edit router)
  inventory.add_routes(edit router)
  copies.add_routes(edit router)
  erasures.add_routes(edit router)
  grants.add_routes(edit router)
  reviews.add_routes(edit router)
  progress.add_routes(edit router)
  history.add_routes(edit router)
  router.health("/healthz", () => true)
}

pub fn main() {
  system.private_file_modes()  // so that this machine's other users can't read what it saves
  host = settings.host("HOST") else "127.0.0.1"
  port = settings.port("PORT") else 8080
  admins = config.tokens_from_env("ADMIN_TOKENS")
  http_config = http.Config { max_body: 65_536, staff_role: access.admin_rank }

  // Check the settings first, since opening the data may upgrade it, and that can't be undone.
  http_config.validate(host)
  with saved_state.Store = saved_state_disk.open(database) {
    cores.each(config.core_count(port), _ => {
      http.serve(
        host,
        port,
        http_config,
        request => access.sign_in(admins, request),
        http.coded_errors,
        add_routes,
        store: database.upkeep(),
      )
    })
  }
}
