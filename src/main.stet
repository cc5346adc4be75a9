// A service for vote inspectors, which matches brokers' proxies to their share entitlements. Any
// number of copies can share the database. NOTES.md lists the rules that must always hold.

import cores
import keys
import settings
import system
import server/config
import server/db { Db, Tx }
import server/http
import ./access { Role, User }
import ./accounts
import ./ballots
import ./database
import ./filing
import ./ledger
import ./meetings
import ./register
import ./reports
import ./results
import ./rulings
import ./statements

// Nothing in these runs. They're imported so that their claims are proved with the program's.
import ./proofs/corrections
import ./proofs/settled

// The database refuses a change to a book unless its count is then saved, and only this saves one.
claim never uses access.LockedBook.positions except [ledger.recount]

// Only the first of these adds a ruling, and it's proved to strike only excess.
claim never uses access.Inspection.rulings except [rulings.add_ruling, rulings.withdraw_ruling]

fn add_routes(edit router: http.Router<User>) {
  accounts.add_routes(edit router)
  meetings.add_routes(edit router)
  register.add_routes(edit router)
  filing.add_routes(edit router)
  ballots.add_routes(edit router)
  rulings.add_routes(edit router)
  statements.add_routes(edit router)
  results.add_routes(edit router)
  reports.add_routes(edit router)
  router.health("/healthz", () => true)
}

// HOSTS lists the names that the server answers to, and DATABASE_URL names the database.
pub fn main() {
  system.private_file_modes()  // so that this machine's other users can't read what it saves
  host = settings.host("HOST") else "127.0.0.1"
  port = settings.port("PORT") else 8080
  admin_token = Keys.get("ADMIN_TOKEN") else fail config.invalid("ADMIN_TOKEN", "it isn't set")
  if not keys.has_min_size(admin_token, 16) {
    fail config.invalid("ADMIN_TOKEN", "it's under 16 bytes, so it could be guessed")
  }

  // Counting a full book takes about a tenth of a second of CPU time, and the largest results a
  // third. The default limit of 250 ms would refuse those on a slower machine.
  http_config = http.Config { max_body: 65_536, cpu: 5s, staff_role: Int(Role.inspector) }

  // Check the settings first, since a migration can't be undone.
  http_config.validate(host)

  // Brokers mostly write to their own books, so they needn't conflict as serializable transactions
  // would. The locks in access.stet keep what a handler has checked true until it commits.
  var opened = db.open_from_settings(db.all_read_committed())
  opened.migrate<database.Migrations>()

  // Up to four cores serve requests. They share what's created above, and the database's
  // connections.
  cores.each(config.core_count(port), _ => {
    with Db = opened {
      http.serve(
        host,
        port,
        http_config,
        request => access.sign_in(request, admin_token),
        http.json_errors,
        add_routes,
      )
    }
  })
}
