// Turns smart meters' power-loss records into interruption figures per customer. NOTES.md lists the
// rules that must always hold, and README.md says what checks each.

import cores
import keys
import settings
import system
import server/config
import server/db { Db }
import server/http
import server/slots { Slots }
import ./access
import ./accounts
import ./database
import ./events
import ./interruptions
import ./network/lines
import ./network/meters
import ./network/transformers
import ./planned_works
import ./replies
import ./reports
import ./thresholds

// Only these can change events or meters, and each claims that it then refreshes the interruptions.
claim never uses access.Turn.events except [events.load_events, events.withdraw_event]
claim never uses access.Turn.meters except [meters.load_meters]

claim never uses access.Turn.meter_entries except [meters.load_meters, meters.withdraw_meter_entry]

fn add_routes(edit router: http.Router<Text>) {
  // Every row has a key that its sender chose, so a write that's repeated adds nothing.
  router.ignore_idempotency_keys()

  accounts.add_routes(edit router)
  lines.add_routes(edit router)
  transformers.add_routes(edit router)
  meters.add_routes(edit router)
  events.add_routes(edit router)
  interruptions.add_routes(edit router)
  planned_works.add_routes(edit router)
  thresholds.add_routes(edit router)
  reports.add_routes(edit router)
  router.health("/healthz", () => true)
}

// HOSTS lists the names that the server answers to, and DATABASE_URL names the database.
fn main() {
  system.private_file_modes()  // so that this machine's other users can't read what it saves
  host = settings.host("HOST") else "127.0.0.1"
  port = settings.port("PORT") else 8080
  admin_token = Keys.get("ADMIN_TOKEN") else fail config.invalid("ADMIN_TOKEN", "it isn't set")
  if not keys.has_min_size(admin_token, 16) {
    fail config.invalid("ADMIN_TOKEN", "it's under 16 bytes, so it could be guessed")
  }

  http_config = http.Config { max_body: 65_536, staff_role: access.admin_rank }

  // Check the settings first, since a migration can't be undone.
  http_config.validate(host)

  // Transactions behave as if they ran one at a time, across all copies of the server. So what a
  // handler has checked is still true when it commits. Engineers' changes really do take turns.
  var opened = db.open_from_settings(db.all_serializable())
  opened.idle_transaction_timeout = 90s  // A load may compute for 60 s between two statements.
  opened.migrate<database.Migrations>()
  with Db = opened { interruptions.catch_up() }

  // Up to four cores serve requests. They share what's created above, and the database's
  // connections. Each has its own copy of anything that's created inside this call.
  with Slots = slots.SlotTable.new() {
    cores.each(config.core_count(port), _ => {
      with Db = opened {
        http.serve(
          host,
          port,
          http_config,
          request => access.sign_in(request, admin_token),
          replies.for_error,
          add_routes,
        )
      }
    })
  }
}
