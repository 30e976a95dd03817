// The part of an upgrade that needs the solver, and so can't be a migration.
import error
import serving
import server/db
import ./access
import ./book

// An earlier release may have saved volatilities that don't reprice their quotes. The check stays
// due until it has been through the whole book, so any start before then goes through it again, and
// finds nothing to do where another has been. If the solver's test of a volatility ever gets
// stricter, add a migration that makes it due again.
pub fn recheck_volatilities() {
  if db.one<Bool>("select is_due from {access.volatility_check()}") == false { return }

  Log.line("checking the saved volatilities")
  var after_id = 0
  loop {
    if serving.is_shutting_down() {
      fail error.stopped("the saved volatilities aren't all checked")
    }

    // Postgres remembers what serializable transactions have read, and runs out of room for that
    // when several copies go through the book at once.
    after_id = db.read_committed(tx => book.recheck_after(edit tx, after_id)) else break
  }

  _ = db.execute("update {access.volatility_check()} set is_due = false")
}
