import sql { Sql }
import server/scenarios { TestClient, start }
import ./desk { new_analyst, with_old_database }

with scenarios

// Four calls as the first release saved them. The first two volatilities miss their prices.
const first_release_rows: Sql = """
  insert into quote (
    kind, quoted_on, dividend_yield, underlying, spot, strike, expiry, rate, price,
    status, volatility, reason, lower_bound, upper_bound, iterations)
  select 'call', '2027-03-01', 0, * from (values
    ('OLD', 100000.01, 100000, date '2028-02-29', 0, 0.01,
      'solved', 2.0396133158553135e-8, null, 0.00999999981712561, 100000.01, 5),
    ('TINY', 100, 100, '2028-01-28', 0, 2.1316282072803006e-14,
      'solved', 3.4483010898131853e-16, null, 0, 100, 2),
    ('ACME', 100, 100, '2028-02-29', 0.05, 10.4506,
      'solved', 0.2000004377930295, null, 4.877057549928415, 100, 5),
    ('ACME', 100, 100, '2028-02-29', 0.05, 1.045,
      'rejected', null, 'below_discounted_intrinsic_value', 4.877057549928415, 100, 0)) saved
  """

// The same, once a release with vegas has run on them.
const rows_with_vegas: Sql = """
  insert into quote (
    kind, quoted_on, dividend_yield, underlying, spot, strike, expiry, rate, price,
    status, volatility, reason, lower_bound, upper_bound, iterations, vega, firm)
  select 'call', '2027-03-01', 0, * from (values
    ('OLD', 100000.01, 100000, date '2028-02-29', 0, 0.01,
      'solved', 2.0396133158553135e-8, null, 0.00999999981712561, 100000.01, 5, 0.002404657394676127, false),
    ('TINY', 100, 100, '2028-01-28', 0, 2.1316282072803006e-14,
      'solved', 3.4483010898131853e-16, null, 0, 100, 2, 0.38105332043246376, true),
    ('ACME', 100, 100, '2028-02-29', 0.05, 10.4506,
      'solved', 0.2000004377930295, null, 4.877057549928415, 100, 5, 0.37524039003963505, true),
    ('ACME', 100, 100, '2028-02-29', 0.05, 1.045,
      'rejected', null, 'below_discounted_intrinsic_value', 4.877057549928415, 100, 0, null, false)) saved
  """

// How many migrations the first release had, and the last one that didn't check old volatilities.
const first_release = 8
const last_unchecked_release = 17

fn solution_of(analyst: TestClient, id: Int) -> Text {
  quote = analyst.get("/quotes/{id}")
  ["status", "reason", "volatility", "vega", "firm"].map(name => quote.json_at(name)).join(" ")
}

fn expect_mended_book(ann: TestClient) {
  expect solution_of(ann, 1) == `"solved" null 0 0 false`
  expect solution_of(ann, 2) == `"unconverged" "iteration_limit" null null false`
  expect solution_of(ann, 3) == `"solved" null 0.2000004377930295 0.37524039003963505 true`
  expect solution_of(ann, 4) == `"rejected" "below_discounted_intrinsic_value" null null false`

  tiny = `{"underlying":"TINY","kind":"call","strike":100,"expiry":"2028-01-28","spot":100,"rate":0,"quantity":1}`
  marked = ann.post("/marks", `{"on":"2027-03-01","positions":[` + tiny + "]}")
  expect marked.text_at("marks.0.reason") == "no_firm_quotes"
}

test "an upgrade replaces the first release's wrong volatilities, and keeps its right ones" {
  (release, rows) =
    each((first_release, first_release_rows), (last_unchecked_release, rows_with_vegas))
  with_old_database(release, rows, () => {
    ann = new_analyst("ann")
    expect_mended_book(ann)
    start([])
    expect_mended_book(ann)
  })
}
