// An itinerary service, which pushes changes from a master safari into its dated departures.
// NOTES.md has the rules that must always hold. Any number of copies can share the database.

import cores
import keys
import settings
import system
import server/config
import server/db { Db, Tx }
import server/http
import server/slots { SlotTable, Slots }
import ./access { Role, User }
import ./accounts
import ./beds
import ./database
import ./departures
import ./lodges
import ./masters
import ./push
import ./rebooking
import ./refusals
import ./roads
import ./stored
import ./trip { Trip }
import ./write_queue { WriteQueue }

// These marks let a save past the database's rules, so only a planner's own request makes each.
claim never uses stored.mark_declined except [departures.decline_changes]
claim never uses stored.mark_released except [beds.release_night]
claim never uses stored.mark_given_back except [rebooking.rebook]
claim never uses stored.mark_removed except [beds.remove_spare]

// The database can't tell a push from tailoring. So a push has no way to give a trip other days
// but `Trip.follow`, which is proved to keep the custom ones.
claim never uses Trip.tailor except [departures.amend_departure, departures.tailor_days]
claim never uses Trip.new except [departures.add_departure]
claim never uses Trip.from_stored except [stored.load]

// Only a planner's own request rebooks a party. The plan's route can't save anything.
claim never uses Trip.rebook except [rebooking.rebook]
claim never uses Trip.if_rebooked except [rebooking.show_plan, Trip.rebook]

// Only the push at startup has the planners' lock with no planner.
claim never uses access.planner_for_due_push except [push.after_upgrade]

fn add_routes(edit router: http.Router<User>) {
  accounts.add_routes(edit router)
  lodges.add_routes(edit router)
  roads.add_routes(edit router)
  masters.add_routes(edit router)
  departures.add_routes(edit router)
  rebooking.add_routes(edit router)
  beds.add_routes(edit router)
  router.health("/healthz", () => true)
}

// HOSTS lists the names that the server answers to, and DATABASE_URL names the database.
pub fn main() {
  system.private_file_modes()  // so that this machine's other users can't read what it saves
  host = settings.host("HOST") else "127.0.0.1"
  port = settings.port("PORT") else 8080
  admin_token = Keys.get("ADMIN_TOKEN") else fail config.invalid("ADMIN_TOKEN", "it isn't set")
  if not keys.has_min_size(admin_token, 16) {
    fail config.invalid("ADMIN_TOKEN", "it's under 16 bytes, so it could be guessed")
  }

  http_config = http.Config { max_body: write_queue.max_body, staff_role: Int(Role.planner) }

  // Check the settings first, since a migration can't be undone.
  http_config.validate(host)

  // Planners' writes take turns by a lock (see `access.Planner`). At the serializable level, a long
  // push could be made to start again by every small write that overtook it.
  var opened = db.open_from_settings(db.all_read_committed())
  opened.migrate<database.Migrations>()
  with Db = opened { db.transaction(tx => push.after_upgrade(edit tx)) }

  // Up to four cores serve requests. They share what's created above, and the database's
  // connections. Each has its own copy of anything that's created inside this call
  // (`stet doc SERVICE.cores`).
  with Slots = SlotTable.new() {
    cores.each(config.core_count(port), _ => {
      with Db = opened {
        http.serve(
          host,
          port,
          http_config,
          request => access.sign_in(request, admin_token),
          refusals.respond,
          add_routes,
          order: WriteQueue {},
        )
      }
    })
  }
}
