// A store of expected test outputs, which platforms inherit from one another. NOTES.md lists the
// rules that must always hold, and README.md says what checks each of them.

import cores
import settings
import system
import server/config
import server/http
import server/saved_state
import ./access
import ./expectations
import ./outputs
import ./platforms
import ./state { database, State }

fn add_routes(edit router: http.Router<Text>) {
  platforms.add_routes(edit router)
  outputs.add_routes(edit router)
  expectations.add_routes(edit router)
  router.health("/healthz", () => true)
}

fn main() {
  // Each uploader may store 100 GiB and a million files, however much the others have. That's too
  // much for a test to store, so the numbers are written out again here, from NOTES.md.
  claim before saved_state.Database<State>.open(_, options) {
    options.files.max_bytes_per_owner == 100 * 1_024 * 1_024 * 1_024
      and options.files.max_files_per_owner == 1_000_000
      and options.files.max_bytes_total == system.no_limit
  }

  // The library's default of 64 MiB would refuse a removal among 100,000 tests with long names.
  claim before saved_state.Database<State>.open(_, options) {
    options.max_change_bytes == system.no_limit
  }

  system.private_file_modes()
  host = settings.host("HOST") else "127.0.0.1"
  port = settings.port("PORT") else 8080
  tokens = access.Tokens.from_settings()
  http_config = http.Config { max_body: 128 << 10, staff_role: access.maintainer_role }

  // Removing or moving a node may rewrite every test, and has to be one change.
  store_options = saved_state.Options { files: outputs.quotas, max_change_bytes: system.no_limit }

  // Check the settings first, since opening the data may upgrade it, and that can't be undone.
  http_config.validate(host)
  with saved_state.Store = database.open(store_options) {
    cores.each(config.core_count(port), _ => {
      http.serve(
        host,
        port,
        http_config,
        request => tokens.sign_in(request),
        http.coded_errors,
        add_routes,
        store: database.upkeep(),
      )
    })
  }
}
