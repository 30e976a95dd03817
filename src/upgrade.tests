import json
import sql { Sql }
import server/scenarios { TestClient, anonymous, checkpoint, start, wait, wait_for }
import server/test_db
import ./bodies { position_json, quote_of }
import ./book { Quote }
import ./desk { expect_marking_book, new_analyst, request_marks }
import ./pricing { Curve }
import ./releases {
  Release, before_upgrade_from, upgrade_from, with_old_marking_book, write_as_old_release,
}
import ./samples { Market }
import ./terms { Terms }

with scenarios

test "the quotes that a release without vegas saved gain a tick and a vega, and can be firm" {
  with_old_marking_book(() => {
    ann = new_analyst("ann")
    expect_marking_book(ann)
    expect ann.get("/quotes/1").json_at("volatility") == "0.2000004377930246"
    expect ann.patch("/quotes/5", `{"tick":0.0001}`).json_at("firm") == "true"
  })
}

// Four calls as the first release saved them, with the vegas that a later one added. The first two
// volatilities miss their prices.
const first_release_quotes: Sql = """
  select 'call' as kind, date '2027-03-01' as quoted_on, 0 as dividend_yield, * from (values
    ('OLD', 100000.01, 100000, date '2028-02-29', 0, 0.01,
      'solved', 2.0396133158553135e-8, null, 0.00999999981712561, 100000.01, 5, 0.002404657394676127, false),
    ('TINY', 100, 100, '2028-01-28', 0, 2.1316282072803006e-14,
      'solved', 3.4483010898131853e-16, null, 0, 100, 2, 0.38105332043246376, true),
    ('ACME', 100, 100, '2028-02-29', 0.05, 10.4506,
      'solved', 0.2000004377930295, null, 4.877057549928415, 100, 5, 0.37524039003963505, true),
    ('ACME', 100, 100, '2028-02-29', 0.05, 1.045,
      'rejected', null, 'below_discounted_intrinsic_value', 4.877057549928415, 100, 0, null, false))
    quotes (underlying, spot, strike, expiry, rate, price,
      status, volatility, reason, lower_bound, upper_bound, iterations, vega, firm)
  """

fn solution_of(analyst: TestClient, id: Int) -> Text {
  quote = analyst.get("/quotes/{id}")
  ["status", "reason", "volatility", "vega", "firm"].map(name => quote.json_at(name)).join(" ")
}

fn expect_mended_book(ann: TestClient) {
  expect solution_of(ann, 1) == `"solved" null 0 0 false`
  expect solution_of(ann, 2) == `"unconverged" "iteration_limit" null null false`
  expect solution_of(ann, 3) == `"solved" null 0.2000004377930295 0.37524039003963505 true`
  expect solution_of(ann, 4) == `"rejected" "below_discounted_intrinsic_value" null null false`

  marked = request_marks(ann, [position_json(underlying: "TINY", expiry: "2028-01-28", rate: 0.0)])
  expect marked.text_at("marks.0.reason") == "no_firm_quotes"
}

test "an upgrade replaces the first release's wrong volatilities, and keeps its right ones" {
  upgrade_from(each(Release.all), first_release_quotes, () => {
    ann = new_analyst("ann")
    expect_mended_book(ann)
    start([])
    expect_mended_book(ann)
  })
}

// What an old release's volatility was, as a multiple of the true one.
table Slip   | factor: F64? {
  exact      | 1.0
  last_digit | 1.000000000000001
  slight     | 1.0000000003
  small      | 1.0000001
  large      | 1.38
  zero       | 0.0
  gave_up    | none
}

data OldQuote { market: Market, slip: Slip, has_fine_tick: Bool }
type OldQuotes = List<OldQuote> where it.size <= 12

fn OldQuote.tick(self) -> F64 {
  if @has_fine_tick { 0.0001 } else { 0.25 }
}

fn OldQuote.volatility(self) -> F64? { @slip.factor.map(factor => factor * @market.volatility()) }

fn OldQuote.terms(self) -> Terms {
  curve = Curve.of(@market.quoted_at(0.0))
  @market.quoted_at(min(curve.price_at(@market.volatility()), curve.upper_bound))
}

fn OldQuote.insert(self, id: Int) {
  (terms, curve, volatility) = (@terms(), Curve.of(@terms()), @volatility())
  (status, reason, vega): (Str, Str?, F64?) = if volatility is none {
    ("unconverged", "iteration_limit", none)
  } else {
    ("solved", none, 0.1)
  }

  write_as_old_release("""
    insert into quote (
      id, underlying, kind, strike, expiry, quoted_on, spot, rate, dividend_yield, price,
      status, volatility, reason, lower_bound, upper_bound, iterations, tick, vega, firm)
    values (
      {id}, {terms.underlying}, {terms.kind}, {terms.strike}, {terms.expiry}, {terms.quoted_on},
      {terms.spot}, {terms.rate}, {terms.dividend_yield}, {terms.price}, {status}, {volatility}, {reason},
      {curve.lower_bound}, {curve.upper_bound}, 100, {@tick()}, {vega}, {vega is not none and @has_fine_tick})
    """)
}

fn wait_until_serving() {
  wait_for(5m, () => anonymous().get("/healthz").end is :status(200))
}

// The textbook's formula judges each volatility. It has a rounding error of its own, so near the
// tolerance, or for a price of a few cents, a quote may be either kept or solved again.
test "whatever an old release saved, a right volatility stays, and a wrong one is solved again" (
  old_quotes: OldQuotes,
) {
  set_time_limit(2m)
  before_upgrade_from(:last_unchecked, () => {
    for i, saved in old_quotes { saved.insert(1000 + 7 * i) }
    rows_before = test_db.rows("select xmin, * from quote order by id")
    start([])
    wait_until_serving()
    rows_after = test_db.rows("select xmin, * from quote order by id")
    expect rows_after.size == old_quotes.size

    ann = new_analyst("ann")
    for i, saved in old_quotes {
      is_kept = rows_after[i] == rows_before[i]
      terms = saved.terms()
      volatility = saved.volatility() else {
        expect is_kept
        continue
      }

      error = (saved.market.textbook_price(max(volatility, 1e-15)) - terms.price).abs()
      if error > 1.1e-9 * terms.price + 1e-300 { expect not is_kept }
      if error < 0.9e-9 * terms.price and terms.price > 0.1 { expect is_kept }
      if is_kept { continue }

      quote = json.decode<Quote>(ann.get("/quotes/{1000 + 7 * i}").body)
      anew = json.decode<Quote>(ann.post("/quotes", quote_of(terms, saved.tick())).body)
      expect Quote { ..anew, id: quote.id } == quote
    }
  })
}

// Of these 1,002 quotes, which take two transactions, numbers 1, 1,000 and 1,001 are wrong.
const two_pages: Sql = """
  insert into quote (
    underlying, kind, strike, expiry, quoted_on, spot, rate, dividend_yield, price,
    status, volatility, lower_bound, upper_bound, iterations, vega, firm)
  select 'TINY', 'call', 100, '2028-01-28', '2027-03-01', 100, 0, 0,
    case when number % 1000 < 2 then 2.1316282072803006e-14 else 0 end, 'solved',
    case when number % 1000 < 2 then 3.4483010898131853e-16 else 0 end, 0, 100, 2, 0, false
  from generate_series(1, 1002) number
  """

test "an upgrade that's interrupted is finished by the next start, and skipped by later ones" {
  set_time_limit(5m)
  before_upgrade_from(:last_unchecked, () => {
    write_as_old_release("{two_pages}")
    first = checkpoint()
    simulate(() => {
      start([])
      wait(2s)
    })

    // A start that loses its database gives up, and whoever runs the service starts it again.
    if first.exit_codes().has(1) { start([]) }
    wait_until_serving()
    expect test_db.rows("select id from quote where status = 'unconverged' order by id")
      == [["1"], ["1000"], ["1001"]]

    since = checkpoint()
    start([])
    wait_until_serving()
    expect not since.was_logged("checking the saved volatilities")
  })
}
