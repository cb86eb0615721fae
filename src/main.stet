// Everywhere It Could Run: a service that works out which hosts a product could run on, and what
// licensing them costs. Any number of copies can share the database. NOTES.md has the rules that
// must always hold.

import cores
import keys
import settings
import system
import server/config
import server/db { Db }
import server/http
import ./access { Role, User }
import ./accounts
import ./clusters
import ./contracts
import ./database
import ./errors
import ./health { Heard, LastAnswer }
import ./hosts
import ./links
import ./plan_routes
import ./reports
import ./requests
import ./workloads

fn add_routes(edit router: http.Router<User>, watched: db.Database) {
  from watched

  // Every write puts or deletes records by name, so repeating one adds no second record.
  router.ignore_idempotency_keys()

  accounts.add_routes(edit router)
  clusters.add_routes(edit router)
  hosts.add_routes(edit router)
  links.add_routes(edit router)
  contracts.add_routes(edit router)
  workloads.add_routes(edit router)
  reports.add_routes(edit router)
  plan_routes.add_routes(edit router)
  health.add_routes(edit router, watched)
}

// HOSTS lists the names that the server answers to, and DATABASE_URL names the database.
fn main() {
  system.private_file_modes()  // so that this machine's other users can't read what it saves
  host = settings.host("HOST") else "127.0.0.1"
  port = settings.port("PORT") else 8080
  admin_token = Keys.get("ADMIN_TOKEN") else fail config.invalid("ADMIN_TOKEN", "it isn't set")
  if not keys.has_min_size(admin_token, 16) {
    fail config.invalid("ADMIN_TOKEN", "it's under 16 bytes, so it could be guessed")
  }

  http_config = http.Config { max_body: requests.max_body, staff_role: Int(Role.admin) }

  // Check the settings first, since a migration can't be undone.
  http_config.validate(host)

  // Transactions behave as if they ran one at a time, across all copies of the server. So what a
  // handler has checked is still true when it commits. Applying a plan takes a lock instead.
  var opened = db.open_from_settings(db.all_serializable())
  opened.migrate<database.Migrations>()
  watched = health.open_database()

  // Up to four cores serve requests. They share what's created above, and the database's
  // connections.
  with Heard = LastAnswer { at: Clock.monotonic() } {
    cores.each(config.core_count(port), _ => {
      with Db = opened {
        http.serve(
          host,
          port,
          http_config,
          request => access.sign_in(request, admin_token),
          errors.respond,
          router => add_routes(edit router, watched),
          order: requests.StrictWrites {},
        )
      }
    })
  }
}
