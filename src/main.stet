// Tracks opened beauty products across training stations, and works out which package sizes are
// cheapest once spoilage is counted. NOTES.md has the rules that must always hold.
//
// database.stet has the tables, access.stet says who may do what, and routes/ has the handlers.

import cores
import keys
import settings
import system
import server/config
import server/db { Db, Tx }
import server/http
import ./access { Role }
import ./database
import ./days
import ./ledger
import ./routes/accounts
import ./routes/breaks
import ./routes/catalog
import ./routes/containers
import ./routes/discards
import ./routes/entries
import ./routes/openings
import ./routes/orders
import ./routes/plans
import ./routes/pourings
import ./routes/query_names
import ./routes/sizes
import ./routes/stations
import ./routes/timetable
import ./routes/uses
import ./routes/weighings
import ./shelf

// These cover every route that calls shelf.record, including any that's added later. A change
// to a container starts from what its own transaction read under a lock.
claim before shelf.record(_, _, was, _, _, _) inside db.change {
  (last shelf.lock returned locked and locked == was)
    or (last shelf.lock_both returned both and (both.0 == was or both.1 == some(was)))
}

// Nothing goes on the books until the query is known to have no name that would be passed over.
claim before shelf.record(_, _, _, _, _, _) inside db.change { query_names.check_known returned _ }

// Logging or correcting a use from a day before a weighing never changes what's left. So to change
// that, a route has to have found that the class is today's, or that no weighing is from a later
// day.
claim before shelf.record(_, _, was, now, reason, _) inside db.change {
  if reason is :used(class_id) | :use_corrected(_, class_id)
      and now.remaining_g != was.container.remaining_g {
    last timetable.day_of(_, class_id) returned some(day)
      and ((last days.today returned today and day == today)
        or (last ledger.latest_weighing(_, asked) returned latest
          and asked == was.id.value
          and if latest is some(weighing) { weighing.day <= day }))
  }
}

// The same goes for a spill, by its own day.
claim before shelf.record(_, _, was, now, reason, _) inside db.change {
  if reason is :spilled(day) | :spill_corrected(_, day)
      and now.remaining_g != was.container.remaining_g {
    (last days.today returned today and day == today)
      or (last ledger.latest_weighing(_, asked) returned latest
        and asked == was.id.value
        and if latest is some(weighing) { weighing.day <= day })
  }
}

// A pouring's correction only changes what's left along with the contents, and only if no weighing
// was entered after that pouring.
claim before shelf.record(_, _, was, now, reason, _) inside db.change {
  if reason is :pouring_corrected(pouring) and now.remaining_g != was.container.remaining_g {
    now.contents_g != was.container.contents_g
      and last ledger.latest_weighing(_, asked) returned latest
      and asked == was.id.value
      and if latest is some(weighing) { weighing.entry_id <= pouring }
  }
}

// Nothing moves an opening's day but a correction of the jar, whose entry says from what to what.
claim before shelf.record(_, _, was, now, reason, _) inside db.change {
  if was.container.life.is_open() and now.life.opened_on != was.container.life.opened_on {
    reason is :redated(from, to)
      and was.labels.poured_from is none
      and some(from) == was.container.life.opened_on
      and some(to) == now.life.opened_on
  }
}

fn add_routes(edit router: http.Router<Text>) {
  accounts.add_routes(edit router)
  stations.add_routes(edit router)
  catalog.add_routes(edit router)
  containers.add_routes(edit router)
  openings.add_routes(edit router)
  timetable.add_routes(edit router)
  uses.add_routes(edit router)
  pourings.add_routes(edit router)
  weighings.add_routes(edit router)
  discards.add_routes(edit router)
  entries.add_routes(edit router)
  plans.add_routes(edit router)
  breaks.add_routes(edit router)
  sizes.add_routes(edit router)
  orders.add_routes(edit router)
  router.health("/healthz", () => true)
}

// HOSTS lists the names that the server answers to, and DATABASE_URL names the database.
pub fn main() {
  system.private_file_modes()  // so that this machine's other users can't read what it saves
  host = settings.host("HOST") else "127.0.0.1"
  port = settings.port("PORT") else 8080
  admin_token = Keys.get("ADMIN_TOKEN") else fail config.invalid("ADMIN_TOKEN", "it isn't set")
  if not keys.has_min_size(admin_token, 16) {
    fail config.invalid("ADMIN_TOKEN", "it's under 16 bytes, so it could be guessed")
  }

  http_config = http.Config { max_body: 65_536, staff_role: Int(Role.admin) }

  // Check the settings first, since a migration can't be undone.
  http_config.validate(host)

  // Transactions behave as if they ran one at a time, across all copies of the server. So what a
  // handler has checked is still true when it commits.
  var opened = db.open_from_settings(db.all_serializable())

  // When a whole class works on one pot, each change that's saved makes those who wait try again.
  opened.max_attempts = 64
  opened.migrate<database.Migrations>()

  // Up to four cores serve requests. They share what's created above, and the database's
  // connections. Each has its own copy of anything that's created inside this call.
  cores.each(config.core_count(port), _ => {
    with Db = opened {
      http.serve(
        host,
        port,
        http_config,
        request => access.sign_in(request, admin_token),
        http.json_errors,
        add_routes,
      )
    }
  })
}
