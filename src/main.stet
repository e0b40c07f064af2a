// Voyage Earnings by Month. NOTES.md lists the rules, and README.md says what checks each.
import cores
import settings
import system
import server/config
import server/http
import server/saved_state
import ./access
import ./book_routes
import ./expense_routes
import ./fact_routes
import ./fleet_routes
import ./key_routes
import ./old_flags
import ./report_routes
import ./state { database }
import ./voyage_routes

fn add_routes(edit router: http.Router<Text>) {
  key_routes.add_routes(edit router)
  fleet_routes.add_routes(edit router)
  fact_routes.add_routes(edit router)
  book_routes.add_routes(edit router)
  report_routes.add_routes(edit router)
  voyage_routes.add_routes(edit router)
  expense_routes.add_routes(edit router)
  router.health("/healthz", () => true)
}

fn main() {
  system.private_file_modes()  // so that this machine's other users can't read what it saves
  host = settings.host("HOST") else "127.0.0.1"
  port = settings.port("PORT") else 8080
  admins = config.tokens_from_env("ADMIN_TOKENS")
  http_config = http.Config { max_body: 65_536, staff_role: access.admin_level }

  // Check the settings first, since opening the data may upgrade it, and that can't be undone.
  http_config.validate(host)
  with saved_state.Store = database.open() {
    old_flags.bring_up_to_date()
    cores.each(config.core_count(port), _ => {
      http.serve(
        host,
        port,
        http_config,
        request => access.sign_in(admins, request),
        http.coded_errors,
        add_routes,
        store: database.upkeep(),
      )
    })
  }
}
