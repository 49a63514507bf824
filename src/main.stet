// A mobile library's HTTP service. Any number of copies can share its database.
// NOTES.md lists the rules that must always hold, and README.md says what keeps each of them.

import cores
import keys
import settings
import system
import server/config
import server/db { Db, Tx }
import server/http
import ./access { Role }
import ./accounts
import ./cancellations
import ./catalog
import ./database
import ./loans
import ./local_time
import ./packing
import ./planning/night_jobs
import ./policy
import ./readers
import ./requests
import ./stops
import ./trips

fn add_routes(edit router: http.Router<Text>) {
  accounts.add_routes(edit router)
  stops.add_routes(edit router)
  trips.add_routes(edit router)
  readers.add_routes(edit router)
  catalog.add_routes(edit router)
  policy.add_routes(edit router)
  loans.add_routes(edit router)
  cancellations.add_routes(edit router)
  requests.add_routes(edit router)
  packing.add_routes(edit router)
  router.background(night_jobs.find_lapsed_books)
  router.background(night_jobs.plan_lapsed_books)
  router.health("/healthz", () => true)
}

// HOSTS lists the names that the server answers to, and DATABASE_URL names the database.
pub fn main() {
  system.private_file_modes()  // so that this machine's other users can't read what it saves
  host = settings.host("HOST") else "127.0.0.1"
  port = settings.port("PORT") else 8080
  admin_token = Keys.get("ADMIN_TOKEN") else fail config.invalid("ADMIN_TOKEN", "it isn't set")
  if not keys.has_min_size(admin_token, 16) {
    fail config.invalid("ADMIN_TOKEN", "it's under 16 bytes, so it could be guessed")
  }

  time_zone = local_time.zone_from_settings()

  // A change to the timetable plans every book again. For a few thousand readers that nears the
  // default CPU limit, and a cancellation mustn't be refused for that.
  http_config = http.Config { max_body: 65_536, cpu: 5s, staff_role: Int(Role.librarian) }

  // Check the settings first, since a migration can't be undone.
  http_config.validate(host)

  // Changes wait for their turn (turns.stet), and then have to see what the last one committed.
  var opened = db.open_from_settings(db.all_read_committed())
  opened.migrate<database.Migrations>()
  with Db = opened {
    db.transaction(tx => local_time.adopt_zone(edit tx, time_zone))
  }

  given = settings.give(time_zone)

  // Up to four cores serve requests. They share what's created above, and the database's
  // connections. Each has its own copy of anything that's created inside this call
  // (`stet doc SERVICE.cores`).
  cores.each(config.core_count(port), _ => {
    with Db = opened, settings.Given = given {
      http.serve(
        host,
        port,
        http_config,
        request => access.sign_in(request, admin_token),
        http.json_errors,
        add_routes,
      )
    }
  })
}
