// Combines subsidiaries' monthly results into one profit statement. Any number of copies can share
// the database. NOTES.md lists what must always hold, and README.md says what checks each rule.

import cores
import keys
import settings
import system
import server/config
import server/db { Db }
import server/http
import ./access
import ./books
import ./companies
import ./consolidation
import ./finalizing
import ./finals
import ./database
import ./statements
import ./periods
import ./rates
import ./headings
import ./submissions
import ./stakes
import ./accounts

// Whichever route saves a final statement, it was made from books that were read in the same
// transaction, that are of that month's group, and that lacked nothing.
claim before finals.save(_, _, head, month, statement) inside db.change {
  any books.load(_, _, loaded_head, loaded_month) returned loaded {
    loaded_head == head
      and loaded_month == month
      and any stakes.register(_, owned_month) returned register {
        owned_month == month and books.are_of_group(loaded, register, head)
      }
      and consolidation.is_complete(loaded)
      and consolidation.shows(statement, loaded)
      and consolidation.divides_profit(statement, loaded)
  }
}

// Nor does any route make unmatched trade final, unless it was given that statement's fingerprint.
claim before finals.save(_, _, _, _, statement) inside db.change {
  statement.unmatched_trade.is_empty() or finalizing.was_reviewed(statement)
}

// The most that working out one statement may take.
const statement_time = 30s

fn add_routes(edit router: http.Router<access.Login>) {
  // Every write names what it sets, so it's safe to repeat without a key.
  router.ignore_idempotency_keys()
  companies.add_routes(edit router)
  accounts.add_routes(edit router)
  rates.add_routes(edit router)
  router.with(http.Options { max_body: 4 << 20 }, group => {
    headings.add_routes(edit group)
    submissions.add_routes(edit group)
  })

  // These leave room for the largest group that the quotas allow, which slow/largest.sh tries.
  router.with(http.Options { cpu: statement_time, memory: 2 << 30, time_limit: 3m }, group => {
    stakes.add_routes(edit group)
    statements.add_routes(edit group)
    finalizing.add_routes(edit group)
  })

  // A period works out its months in turn, and keeps each one's statement. slow/largest_year.sh
  // tries a year of the largest group.
  router.with(http.Options { cpu: statement_time, memory: 3 << 30, time_limit: 10m }, group => {
    periods.add_routes(edit group)
  })

  router.health("/healthz", () => true)
}

// HOSTS lists the names that the server answers to, and DATABASE_URL names the database.
pub fn main() {
  system.private_file_modes()  // so that this machine's other users can't read what it saves
  host = settings.host("HOST") else "127.0.0.1"
  port = settings.port("PORT") else 8080
  admin_token = Keys.get("ADMIN_TOKEN") else fail config.invalid("ADMIN_TOKEN", "it isn't set")
  if not keys.has_min_size(admin_token, 16) {
    fail config.invalid("ADMIN_TOKEN", "it's under 16 bytes, so it could be guessed")
  }

  http_config = http.Config { max_body: 65_536 }

  // Check the settings first, since a migration can't be undone.
  http_config.validate(host)

  // Transactions behave as if they ran one at a time, across all copies of the server. So what a
  // handler has checked is still true when it commits.
  var opened = db.open_from_settings(db.all_serializable())

  // A transaction that keeps conflicting gets a turn by itself, but only if it fits in this time.
  // Finalizing a large group takes seconds, and would otherwise lose to every submission.
  opened.max_write_pause = statement_time

  // To the database, a transaction is idle while its statement is added up.
  opened.idle_transaction_timeout = statement_time
  opened.migrate<database.Migrations>()

  // Up to four cores serve requests. They share what's created above, and the database's
  // connections. Each has its own copy of anything that's created inside this call
  // (`stet doc SERVICE.cores`).
  cores.each(config.core_count(port), _ => {
    with Db = opened {
      http.serve(
        host,
        port,
        http_config,
        request => access.sign_in(request, admin_token),
        http.json_errors,
        add_routes,
      )
    }
  })
}
