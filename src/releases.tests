// The earlier releases that tests upgrade from, and helpers that set up their databases.
import sql { Sql }
import server/db { Schema }
import server/test_db
import ./database
import ./desk { admin_settings }
import ./main

// A release had the first `migration_count` of today's migrations. upgrade.tests starts from each
// of these, and the scripts from the last two, by test/releases.py. No test starts from the release
// with 16, which lacks only an index that `last_unchecked` has.
pub table Release    | migration_count: Size | has_vegas: Bool {
  first              | 8                     | false
  last_without_vegas | 10                    | false
  last_unchecked     | 17                    | true
}

fn Release.migrations(self) -> List<db.Step> { copy database.Migrations.steps[..@migration_count] }

// Inserts the quotes that the query `saved` selects, in those columns that this release had.
fn Release.insert(self, saved: Sql) -> Sql {
  var columns: Sql = """
    underlying, kind, strike, expiry, quoted_on, spot, rate, dividend_yield, price,
    status, volatility, reason, lower_bound, upper_bound, iterations
    """

  if @has_vegas { columns.add(", vega, firm") }
  "insert into quote ({columns}) select {columns} from ({saved}) saved"
}

// Starts today's server on a release's database, which has the quotes that `saved` selects.
pub fn upgrade_from(release: Release, saved: Sql, scene: fn()) {
  inserts = [release.insert(saved)]
  settings = admin_settings("admin")
  test_db.run(main.main, release.migrations(), settings: settings, inserts: inserts, scene)
}

// Sets up a release's empty database. The scene writes its rows, and then starts the server.
pub fn before_upgrade_from(release: Release, scene: fn()) {
  settings = admin_settings("admin")
  test_db.run(main.main, release.migrations(), autostart: false, settings: settings, scene)
}

// Leaves rows as an earlier release did, and this one wouldn't.
pub fn write_as_old_release(statement: sql.Statement) {
  with db.Pool = db.new_pool(), db.Db = test_db.of_scene() {
    db.transaction(tx => tx.execute(statement))
  }
}

// The quotes of `desk.fill_marking_book`, as the last release without vegas solved them.
const old_marking_book: Sql = """
  select 'ACME' as underlying, date '2027-03-01' as quoted_on, 100 as spot, 0.05 as rate, 0 as dividend_yield, *
  from (values
    ('call', 100, date '2028-02-29', 10.4506, 'solved', 0.2000004377930246, null, 4.877057549928415, 100, 5),
    ('put', 80, '2028-02-29', 2.5604, 'solved', 0.2999982551480576, null, 0, 76.09835396005712, 7),
    ('call', 100, '2027-05-13', 7.6001, 'solved', 0.4000004820004479, null, 0.9950166250830175, 100, 4),
    ('call', 80, '2028-02-29', 25.4125, 'solved', 0.24999936885511065, null, 23.901646039942694, 100, 7),
    ('call', 200, '2028-02-29', 0.01, 'solved', 0.212241187663148, null, 0, 100, 6),
    ('call', 100, '2028-02-29', 1.045, 'rejected', null, 'below_discounted_intrinsic_value', 4.877057549928415, 100, 0),
    ('call', 200, '2028-02-29', 0, 'solved', 0, null, 0, 100, 0))
    quotes (kind, strike, expiry, price, status, volatility, reason, lower_bound, upper_bound, iterations)
  """

pub fn with_old_marking_book(scene: fn()) {
  upgrade_from(:last_without_vegas, old_marking_book, scene)
}
