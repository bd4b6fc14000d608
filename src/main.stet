// A service that follows declared calls between payment systems, to expose multiplying retries,
// impossible timeouts and routes that could charge a customer twice. Any number of copies can share
// the database. NOTES.md lists what must always hold.

import cores
import keys
import settings
import system
import server/config
import server/db { Db }
import server/http
import server/slots
import ./access { Role }
import ./accounts
import ./database
import ./routes
import ./storage
import ./turns

// No route can write to the catalog without the checks that `apply` makes.
claim never uses access.writable_operations except [storage.apply]
claim never uses access.writable_calls except [storage.apply]

claim never uses access.writable_limits except [
  storage.move_limits,
  storage.replace_limits,
  storage.remove_limits,
]

claim never uses storage.move_limits except [storage.apply]

claim never uses Db.write except [
  storage.apply,
  storage.replace_limits,
  storage.remove_limits,
  accounts.add_account,
  accounts.remove_account,
  accounts.replace_token,
]

// A report loads the catalog once, from one snapshot, so it can't mix two.
claim before storage.load(_, _) inside storage.apply, turns.current { true }

claim before storage.load_limits(_, _) inside storage.apply, storage.replace_limits, turns.current {
  true
}

claim before turns.current(_, _) inside http.run_route { not turns.current called }

// Each report holds its own catalog, so it has to wait for a turn before it loads one.
claim before turns.current(_, _) inside slots.run_when_free { true }

// Rows are only read in a transaction that has itself found the caller's token. So nothing that's
// saved after a token's end is shown to it.
claim before access.operations(_) inside db.snapshot, db.change { access.check_token returned _ }
claim before access.calls(_) inside db.snapshot, db.change { access.check_token returned _ }
claim before access.limits(_) inside db.snapshot, db.change { access.check_token returned _ }
claim before access.accounts(_) inside db.snapshot, db.change { access.check_token returned _ }

// HOSTS lists the names that the server answers to, and DATABASE_URL names the database.
pub fn main() {
  system.private_file_modes()  // so that this machine's other users can't read what it saves
  host = settings.host("HOST") else "127.0.0.1"
  port = settings.port("PORT") else 8080
  admin_token = Keys.get("ADMIN_TOKEN") else fail config.invalid("ADMIN_TOKEN", "it isn't set")
  if not keys.has_min_size(admin_token, 16) {
    fail config.invalid("ADMIN_TOKEN", "it's under 16 bytes, so it could be guessed")
  }

  http_config = http.Config { max_body: 65_536, staff_role: Int(Role.admin) }

  // Check the settings first, since a migration can't be undone.
  http_config.validate(host)

  // Each change reads the whole catalog, so serializable ones would always conflict. They take
  // turns under a lock instead (storage.stet).
  var opened = db.open_from_settings(db.all_read_committed())
  opened.migrate<database.Migrations>()

  cores.each(config.core_count(port), _ => {
    with Db = opened {
      http.serve(
        host,
        port,
        http_config,
        request => access.sign_in(request, admin_token),
        http.json_errors,
        routes.add_all,
      )
    }
  })
}
