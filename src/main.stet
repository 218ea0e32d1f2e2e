// A cable consortium's cash calls. NOTES.md has the rules, and README.md says what keeps each one.
// Any number of copies can share the database.
import cores
import keys
import settings
import system
import server/config
import server/db { Db }
import server/http
import ./access { Role }
import ./budget
import ./calls
import ./credit_notes
import ./database
import ./defaults
import ./disputes
import ./invoices
import ./members
import ./segments
import ./statements
import ./transfers
import ./true_ups

fn add_routes(edit router: http.Router<Text>) {
  members.add_routes(edit router)
  segments.add_routes(edit router)
  budget.add_routes(edit router)
  invoices.add_routes(edit router)
  calls.add_routes(edit router)
  transfers.add_routes(edit router)
  defaults.add_routes(edit router)
  statements.add_routes(edit router)
  credit_notes.add_routes(edit router)
  disputes.add_routes(edit router)
  true_ups.add_routes(edit router)
  router.health("/healthz", () => true)
}

// HOSTS lists the names that the server answers to, and DATABASE_URL names the database.
pub fn main() {
  system.private_file_modes()  // so that this machine's other users can't read what it saves
  host = settings.host("HOST") else "127.0.0.1"
  port = settings.port("PORT") else 8080
  admin_token = Keys.get("ADMIN_TOKEN") else fail config.invalid("ADMIN_TOKEN", "it isn't set")
  if not keys.has_min_size(admin_token, 16) {
    fail config.invalid("ADMIN_TOKEN", "it's under 16 bytes, so it could be guessed")
  }

  // A call goes through every owner of every open budget line, which can outlast the usual CPU
  // limit.
  http_config = http.Config { cpu: 5s, staff_role: Int(Role.administrator) }

  // Check the settings first, since a migration can't be undone.
  http_config.validate(host)

  // Transactions behave as if they ran one at a time, across all copies of the server. So what a
  // handler has checked is still true when it commits.
  var opened = db.open_from_settings(db.all_serializable())
  opened.migrate<database.Migrations>()

  // Up to four cores serve requests. They share what's created above, and the database's
  // connections. Each has its own copy of anything that's created inside this call.
  cores.each(config.core_count(port), _ => {
    with Db = opened {
      http.serve(
        host,
        port,
        http_config,
        request => access.sign_in(request, admin_token),
        http.json_errors,
        add_routes,
      )
    }
  })
}
