// A service that ships replacements before the originals come back. Any number of copies can share
// the database. NOTES.md lists what must always hold, and README.md says what's proved.

import cores
import keys
import settings
import system
import server/config
import server/db { Db, Tx }
import server/http
import ./access { Role }
import ./accounts
import ./chain
import ./database
import ./billing
import ./arrivals
import ./assessments
import ./goodwill
import ./held
import ./overdue
import ./owed
import ./shipments
import ./exchanges
import ./purchases
import ./policy

// No route or job makes an exchange or a return without `authorize`, which takes an Agent.
claim before chain.Chain.exchange(_, position, _, _) inside db.change {
  last exchanges.authorize returned item and item.position == position
}

claim before chain.Chain.authorize_return(_, position) inside db.change {
  last exchanges.authorize returned item and item.position == position
}

// Nor does one assess an item without `sign_off`, which takes an Agent too.
claim before chain.Chain.assess(_, position, _) inside db.change {
  last assessments.sign_off returned item and item.position == position
}

// Goodwill is given only by its route, which takes an Agent as well.
claim never uses chain.Chain.give_goodwill except [goodwill.give]

fn add_routes(edit router: http.Router<Text>) {
  accounts.add_routes(edit router)
  policy.add_routes(edit router)
  purchases.add_routes(edit router)
  exchanges.add_routes(edit router)
  shipments.add_routes(edit router)
  owed.add_routes(edit router)
  arrivals.add_routes(edit router)
  assessments.add_routes(edit router)
  goodwill.add_routes(edit router)
  billing.add_routes(edit router)
  router.background(overdue.run)
  router.background(held.run_rechecks)
  router.health("/healthz", () => true)
}

// HOSTS lists the names that the server answers to, and DATABASE_URL names the database.
fn main() {
  system.private_file_modes()  // so that this machine's other users can't read what it saves
  host = settings.host("HOST") else "127.0.0.1"
  port = settings.port("PORT") else 8080
  admin_token = Keys.get("ADMIN_TOKEN") else fail config.invalid("ADMIN_TOKEN", "it isn't set")
  if not keys.has_min_size(admin_token, 16) {
    fail config.invalid("ADMIN_TOKEN", "it's under 16 bytes, so it could be guessed")
  }

  http_config = http.Config { max_body: 65_536, staff_role: Int(Role.admin) }

  // Check the settings first, since a migration can't be undone.
  http_config.validate(host)

  // Transactions behave as if they ran one at a time, across all copies of the server. So what a
  // handler has checked is still true when it commits.
  var opened = db.open_from_settings(db.all_serializable())
  opened.migrate<database.Migrations>()

  // Up to four cores serve requests. They share what's created above, and the database's
  // connections. Each has its own copy of anything that's created inside this call.
  cores.each(config.core_count(port), _ => {
    with Db = opened {
      http.serve(
        host,
        port,
        http_config,
        request => access.sign_in(request, admin_token),
        http.json_errors,
        add_routes,
      )
    }
  })
}
