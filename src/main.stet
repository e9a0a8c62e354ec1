// An archive of bank statements, which stores each one as its differences from a similar one.
// NOTES.md lists the rules that must always hold, and README.md says what checks each of them.

import cores
import settings
import system
import server/config
import server/http
import server/saved_state
import server/saved_state_disk
import ./access
import ./conversions
import ./customer_keys
import ./deletion
import ./families
import ./holds
import ./privacy
import ./proposals
import ./purges
import ./purging
import ./queries
import ./retention
import ./reviews
import ./state { database }
import ./statements

// No route saves anything with a parameter of its query ignored. Only a deletion reads one.
claim before saved_state.Database.write(_, request, _, _) inside http.run_route {
  queries.has_only(request, [])
    or (http.has_read<statements.DeletionOptions> called
      and queries.has_only(request, ["correction"]))
}

fn add_routes(edit router: http.Router<Text>) {
  customer_keys.add_routes(edit router)
  statements.add_routes(edit router)
  families.add_routes(edit router)
  proposals.add_routes(edit router)
  retention.add_routes(edit router)
  holds.add_routes(edit router)
  purges.add_routes(edit router)
  router.background(() => reviews.run())
  router.background(() => conversions.run())
  router.background(() => deletion.retire_families())
  router.background(() => purging.run())
  router.background(() => purging.take_late_steps())
  router.health("/healthz", () => true)
}

fn main() {
  system.private_file_modes()  // so that this machine's other users can't read what it saves
  host = settings.host("HOST") else "127.0.0.1"
  port = settings.port("PORT") else 8080
  staff = access.StaffTokens.from_settings()
  http_config = http.Config {
    max_body: 65_536,
    staff_role: access.admin_role,
    logged_params: ["customer", "date", "name"],
  }

  // Only staff write, and a mailing or a purge may send millions of idempotency keys in a day.
  store_options = saved_state.Options { max_idempotency_keys_per_caller: system.no_limit }

  // Check the settings first, since opening the data may upgrade it, and that can't be undone.
  http_config.validate(host)
  with saved_state.Store = saved_state_disk.open(database, store_options) {
    cores.each(config.core_count(port), _ => {
      http.serve(
        host,
        port,
        http_config,
        request => access.sign_in(request, staff),
        http.coded_errors,
        add_routes,
        store: database.upkeep(),
      )
    })
  }
}
