import ./samples { Market, option, references }
import ./terms { Kind }

fn agrees(a: F64, b: F64) -> Bool { a.is_near(b, 1e-11 * b) }

test "prices and bounds agree with references" {
  for known in references() {
    curve = Curve.of(known.terms)
    expect agrees(curve.price_at(known.volatility), known.terms.price)
    expect agrees(curve.lower_bound, known.lower_bound)
    expect agrees(curve.upper_bound, known.upper_bound)
  }
}

test "prices and bounds agree with the textbook's formula" (market: Market) {
  curve = Curve.of(market.quoted_at(0.0))
  volatility = market.volatility()
  expect curve.price_at(volatility).is_near(market.textbook_price(volatility), 1e-11)
  expect curve.lower_bound.is_near(market.textbook_price(1e-15), 1e-11)
  expect curve.upper_bound.is_near(market.textbook_price(1e6), 1e-11)
}

test "the sensitivity to volatility is the textbook's vega" {
  curve = Curve.of(option(:call, 100.0, 100.0, 365, 0.05))
  expect dual.derivative(volatility => curve.time_value(volatility), 0.2).is_near(37.52403469, 1e-8)
}

test "vega is what the textbook's price gains for a point of volatility" (market: Market) {
  (volatility, step) = (market.volatility(), 1e-6)
  gain = market.textbook_price(volatility + step) - market.textbook_price(volatility - step)
  vega = Curve.of(market.quoted_at(0.0)).vega_at(volatility)
  expect vega.is_near(gain / (2.0 * step) * 0.01, 1e-8)
}

// The slope there is really 0.4 a point, but a price with no time value says nothing of volatility.
test "vega is 0 at a volatility of 0, even at the money" {
  expect Curve.of(option(each(Kind.all), 100.0, 100.0, 365)).vega_at(0.0) == 0.0
}

test "the curve has flattened by the largest volatility, even with one day and a remote strike" {
  curve = Curve.of(option(:call, 1e-100, 1e100, 1))
  expect curve.is_in_range() and curve.time_value(max_volatility) == curve.upper_bound
}

test "rounding never lifts the lower bound above the intrinsic value as it's written" (
  strike_cents: u32,
  gain_cents: u16,
) {
  strike = F64.from_decimal(Int(strike_cents) + 1, -2)
  spot = F64.from_decimal(Int(strike_cents) + 1 + gain_cents, -2)
  gain = F64.from_decimal(gain_cents, -2)
  for terms in [option(:call, spot, strike, 30), option(:put, strike, spot, 30)] {
    expect gain - 3e-15 * spot <= Curve.of(terms).lower_bound <= gain
  }
}

expect not Curve.of(option(:call, 100.0, 100.0, 365, rate: each(-1e3, 1e3))).is_in_range()

test "a curve has a price at the smallest volatility" {
  curve = Curve.of(option(:call, 100.0, each(100.0, 101.0), 1))
  expect curve.price_at(5e-324) == curve.lower_bound
}

// The prover can't follow `ln` or `erfc`, so this is the only check that they never give NaN here.
test "a curve that's in range has a finite price and vega at every size of volatility" {
  sizes = [1e-100, 1.0, (1.0).nextafter(2.0), 1e100]
  (kind, days) = (each(Kind.all), each(1, 365, 2_000_000))
  for spot in sizes {
    for strike in sizes {
      curve = Curve.of(option(kind, spot, strike, days))
      var volatility = 5e-324
      while volatility < 2.0 * max_volatility {
        expect curve.price_at(volatility).is_finite()
        expect 0.0 <= curve.vega_at(volatility) < F64.infinity()
        volatility *= 2.0
      }
    }
  }
}
