// An API on Postgres that books vehicles and passengers onto ferry sailings. Any number of copies
// can share the database. NOTES.md lists the rules that must always hold.

import cores
import keys
import settings
import system
import server/config
import server/db { Db }
import server/http
import ./access { Role }
import ./accounts
import ./bookings
import ./capacity
import ./common { NoQuery }
import ./database
import ./disruptions
import ./rebooking
import ./sailings
import ./sales
import ./stranded
import ./vessels

// A statement reaches bookings through its caller's view, except in these functions. They
// return only a sailing's room and what's held of it, or nothing at all.
claim never uses access.every_booking except [
  capacity.room_on,
  rebooking.rebook,
  sales.clear_ended_hold,
  sales.seat_walkers_left_by_old_hold,
  sales.stored_hold_seats,
]

// A new booking is the one change that isn't followed by rebooking, since it frees no room.
claim never uses access.Agent.bookings_to_add except [bookings.book]

// A route writes nothing until its query has been found to be empty.
claim before Db.write inside http.run_route { http.has_read<NoQuery> called }

fn add_routes(edit router: http.Router<Text>) {
  accounts.add_routes(edit router)
  vessels.add_routes(edit router)
  sailings.add_routes(edit router)
  bookings.add_routes(edit router)
  disruptions.add_routes(edit router)
  stranded.add_routes(edit router)
  router.health("/healthz", () => true)
}

// HOSTS lists the names that the server answers to, and DATABASE_URL names the database.
pub fn main() {
  system.private_file_modes()  // so that this machine's other users can't read what it saves
  host = settings.host("HOST") else "127.0.0.1"
  port = settings.port("PORT") else 8080
  admin_token = Keys.get("ADMIN_TOKEN") else fail config.invalid("ADMIN_TOKEN", "it isn't set")
  if not keys.has_min_size(admin_token, 16) {
    fail config.invalid("ADMIN_TOKEN", "it's under 16 bytes, so it could be guessed")
  }

  http_config = http.Config { max_body: 65_536, staff_role: Int(Role.dispatcher) }

  // Check the settings first, since a migration can't be undone.
  http_config.validate(host)

  // Changes between the same ports run one at a time, by `access.lock_ports`. At the serializable
  // level, a long rebooking would have to start again whenever a booking came in, and might never
  // finish.
  var opened = db.open_from_settings(db.all_read_committed())
  opened.migrate<database.Migrations>()

  // Up to four cores serve requests. They share what's created above, and the database's
  // connections. Each has its own copy of anything that's created inside this call.
  cores.each(config.core_count(port), _ => {
    with Db = opened {
      http.serve(
        host,
        port,
        http_config,
        request => access.sign_in(request, admin_token),
        http.json_errors,
        add_routes,
      )
    }
  })
}
