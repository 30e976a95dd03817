// The implied volatility desk: an HTTP service that keeps a team's option quotes in Postgres, with
// the volatility that each implies. Any number of copies can share the database.
//
// A quote's terms (terms.stet) give a price curve (pricing.stet), which solver.stet searches, and
// rounding.stet says how far floats may have put that curve off. book.stet saves the result,
// access.stet says who reaches which rows, and database.stet has the tables. previous.stet finds
// the same option's earlier quote. To mark a position, neighbors.stet finds the firm quotes around
// it and says which are stale, and surface.stet estimates its volatility from them. upgrade.stet
// checks what earlier releases solved, turns.stet shares the database out among analysts, and the
// other modules are routes.
// NOTES.md lists the rules that must always hold.

import cores
import settings
import system
import server/account
import server/config
import server/db { Db, Tx }
import server/db_query
import server/http
import server/session
import server/session_sql
import server/slots
import server/tables
import ./access
import ./accounts
import ./book
import ./database
import ./export
import ./marks
import ./quotes
import ./saved_filters
import ./script_keys
import ./search
import ./upgrade

// Only four functions change the book, and the three that save a quote prove that its solution is
// up to date. Have a new route call those, or give its write the same claims before you list it.
claim never uses access.writable_book except [book.add_all, book.revise, book.remove]
claim never uses access.book_to_upgrade except [book.recheck_after]

claim never uses tables.Shared.rows except [
  access.book,
  access.writable_book,
  access.book_to_upgrade,
  access.volatility_check,
]

claim never uses Db.write except [
  book.add_all,
  book.revise,
  book.remove,
  saved_filters.add_filter,
  saved_filters.delete_filter,
  upgrade.recheck_volatilities,
]

// Nobody is answered from a book that hasn't been checked.
claim before http.serve { upgrade.recheck_volatilities returned _ }

// This one refuses a filter that can't mean what it says. Have a new search call it.
claim never uses db_query.build except [search.Search.query]

// These two wait for the caller's turn. Have a new route that searches the book call them.
claim never uses db_query.Query.page except [search.Search.page]
claim never uses db.each_batch except [export.send]

fn add_routes(edit router: http.Router<Text>) {
  accounts.add_routes(edit router)
  script_keys.add_routes(edit router)
  quotes.add_routes(edit router)
  search.add_routes(edit router)
  export.add_routes(edit router)
  saved_filters.add_routes(edit router)
  marks.add_routes(edit router)
  router.health("/healthz", () => true)
}

// HOSTS lists the names that the server answers to, and DATABASE_URL names the database.
fn main() {
  system.private_file_modes()  // so that this machine's other users can't read what it saves
  host = settings.host("HOST") else "127.0.0.1"
  port = settings.port("PORT") else 8080
  http_config = http.Config { max_body: 65_536, staff_role: access.lowest_admin_role }

  // Check the settings first, since a migration can't be undone.
  http_config.validate(host)

  // Transactions behave as if they ran one at a time, across all copies of the server. So what a
  // handler has checked is still true when it commits.
  var opened = db.open_from_settings(db.all_serializable())
  opened.migrate<database.Migrations>()
  with Db = opened { upgrade.recheck_volatilities() }

  account.reserve_hash_memory()
  session.bearer_only()
  with Db = opened { accounts.add_admin_from_env() }

  // Up to four cores serve requests. They share what's created above, and the database's
  // connections. Each has its own copy of anything that's created inside this call.
  with slots.Slots = slots.SlotTable.new() {
    cores.each(config.core_count(port), _ => {
      with Db = opened, session.Sessions = session_sql.in_db() {
        http.serve(host, port, http_config, access.sign_in, http.json_errors, add_routes)
      }
    })
  }
}
