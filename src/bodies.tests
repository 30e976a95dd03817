// The JSON that tests send. A test names the fields that matter to it, and the rest have defaults.
import json
import ./terms { Kind, Terms }

// By default it's a call at the money with a year to run, priced at a volatility of about 20%. Its
// bounds are 4.877 and 100. `raw` gives fields as JSON, for a value or a name that a quote can't
// have.
pub fn quote_json(
  underlying: Str = "ACME",
  kind: Kind = :call,
  strike: F64 = 100.0,
  expiry: Str = "2028-02-29",
  quoted_on: Str = "2027-03-01",
  spot: F64 = 100.0,
  rate: F64 = 0.05,
  dividend_yield: F64? = none,
  price: F64 = 10.4506,
  tick: F64? = none,
  raw: [(Str, Str)] = [],
) -> Text {
  var body = object_with(raw)
    .put("underlying", underlying)
    .put("kind", kind)
    .put("strike", strike)
    .put("expiry", expiry)
    .put("quoted_on", quoted_on)
    .put("spot", spot)
    .put("rate", rate)
    .put("price", price)
  if dividend_yield is some(given) { body = body.put("dividend_yield", given) }
  if tick is some(given) { body = body.put("tick", given) }
  body.finish()
}

// `quote_json`, for terms that a test has drawn or worked out.
pub fn quote_of(terms: Terms, tick: F64? = none) -> Text {
  quote_json(
    underlying: Str(terms.underlying),
    kind: terms.kind,
    strike: terms.strike,
    expiry: "{terms.expiry}",
    quoted_on: "{terms.quoted_on}",
    spot: terms.spot,
    rate: terms.rate,
    dividend_yield: terms.dividend_yield,
    price: terms.price,
    tick: tick,
  )
}

pub fn batch_of(quotes: [Text]) -> Text { json.object().raw_list("quotes", quotes).finish() }

// By default it's one of the option that `quote_json` quotes, on the same terms.
pub fn position_json(
  underlying: Str = "ACME",
  kind: Kind = :call,
  strike: F64 = 100.0,
  expiry: Str = "2028-02-29",
  spot: F64 = 100.0,
  rate: F64 = 0.05,
  dividend_yield: F64? = none,
  quantity: F64 = 1.0,
  raw: [(Str, Str)] = [],
) -> Text {
  var body = object_with(raw)
    .put("underlying", underlying)
    .put("kind", kind)
    .put("strike", strike)
    .put("expiry", expiry)
    .put("spot", spot)
    .put("rate", rate)
    .put("quantity", quantity)
  if dividend_yield is some(given) { body = body.put("dividend_yield", given) }
  body.finish()
}

// `position_json`, for terms that a test has drawn or worked out.
pub fn position_of(terms: Terms, quantity: F64) -> Text {
  position_json(
    underlying: Str(terms.underlying),
    kind: terms.kind,
    strike: terms.strike,
    expiry: "{terms.expiry}",
    spot: terms.spot,
    rate: terms.rate,
    dividend_yield: terms.dividend_yield,
    quantity: quantity,
  )
}

pub fn portfolio_of(positions: [Text], on: Str) -> Text {
  json.object().put("on", on).raw_list("positions", positions).finish()
}

// A writer keeps a name's first value, so these win over any that are put later.
fn object_with(raw: [(Str, Str)]) -> json.Writer {
  var body = json.object()
  for (name, value) in raw { body = body.raw(name, value) }
  body
}

test "a raw field is sent as it's written, and takes the place of the usual one" {
  for body in [quote_json(raw: [("rate", "1e999")]), position_json(raw: [("rate", "1e999")])] {
    expect body.count("rate") == 1 and body.contains(`"rate":1e999`)
  }
}

// The default option, and those that differ from it in one term alone, by very little. Near a
// strike of 100, the next float is 1e-14 away.
pub table Variant | underlying: Str | kind: Kind | extra_strike: F64 | expiry: Str {
  usual           | "ACME"          | :call      | 0.0               | "2028-02-29"
  put             | "ACME"          | :put       | 0.0               | "2028-02-29"
  other_strike    | "ACME"          | :call      | 1e-14             | "2028-02-29"
  other_expiry    | "ACME"          | :call      | 0.0               | "2028-03-02"
  other_name      | "acme"          | :call      | 0.0               | "2028-02-29"
}

pub fn Variant.quote_json(
  self,
  quoted_on: Str,
  spot: F64,
  price: F64,
  strike: F64 = 100.0,
) -> Text {
  quote_json(
    underlying: @underlying,
    kind: @kind,
    strike: strike + @extra_strike,
    expiry: @expiry,
    quoted_on: quoted_on,
    spot: spot,
    price: price,
  )
}
