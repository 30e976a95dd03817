import ./samples { Market, option, references }
import ./terms { Kind }

test "reference prices give back their volatilities" {
  for known in references() {
    expect solve(known.terms) is :solved(volatility, _)
      and volatility.is_near(known.volatility, 1e-7)
  }
}

test "a market's price is solved, and reprices by the textbook's formula" (market: Market) {
  price = Curve.of(market.quoted_at(0.0)).price_at(market.volatility())
  if price < 1e-300 { return }  // A float this small has lost digits, or is 0.
  expect solve(market.quoted_at(price)) is :solved(volatility, _)
    and market.textbook_price(max(volatility, 1e-15)).is_near(price, 1.1e-9 * price)
}

test "a market's minute price reprices by the textbook's formula" {
  market = Market {
    kind: :call,
    strike_percent: 128,
    days: 2,
    rate_points: 1,
    yield_points: 1,
    volatility_percent: 10,
  }

  price = 9.452836403608112e-246  // by mpmath
  expect solve(market.quoted_at(price)) is :solved(volatility, _)
    and market.textbook_price(volatility).is_near(price, 1.1e-9 * price)
}

// Bisection alone would take about 40.
test "the sensitivity solves everyday quotes in a few steps" {
  for strike in 50..=200 by 5 {
    for days in [1, 7, 30, 365, 1825] {
      for percent in [10, 30, 80] {
        terms = option(:call, 100.0, F64(strike), days, 0.03)
        price = Curve.of(terms).price_at(F64(percent) / 100.0)
        if price < 0.01 { continue }
        expect solve(Terms { ..copy terms, price }) is :solved(_, iterations) and iterations <= 10
      }
    }
  }
}

test "a price is rejected just beyond a bound, and solved on it" (market: Market) {
  curve = Curve.of(market.quoted_at(0.0))
  (lower, upper) = (curve.lower_bound, curve.upper_bound)
  expect solve(market.quoted_at(lower.nextafter(-1.0)))
    == :rejected(:below_discounted_intrinsic_value)
  on_lower = solve(market.quoted_at(lower))
  is_minute = 0.0 < lower < 2e-5 * upper
  expect on_lower == :solved(0.0, 0) or (is_minute and on_lower == :unconverged(100))
  expect solve(market.quoted_at(upper)) is :solved(_, _)
  expect solve(market.quoted_at(upper.nextafter(1e300))) == :rejected(:above_upper_bound)
}

test "a price on a minute lower bound isn't rejected, but no volatility reprices it" {
  terms = option(:call, 100.0, 100.0, 1, 0.0001)
  intrinsic = 2.7397256520923595e-5  // by mpmath
  price = Curve.of(terms).lower_bound
  expect intrinsic - price > 1e-9 * price
  expect solve(Terms { ..copy terms, price }) == :unconverged(100)
}

test "a price of 0 is solved with 0, at the money and out of it" {
  terms = option(:call, 100.0, each(100.0, 101.0), 30, 0.05, 0.05)
  expect solve(terms) == :solved(0.0, 0)
}

test "the intrinsic value is discounted" {
  // A European put can be worth less than exercising it today would pay, and a call more.
  expect solve(option(:put, 80.0, 100.0, 365, 0.05, price: 18.0)) is :solved(_, _)
  expect solve(option(:call, 120.0, 100.0, 365, 0.05, price: 22.0))
    == :rejected(:below_discounted_intrinsic_value)
}

test "a price that equals its intrinsic value to the last digit isn't rejected for rounding" {
  // These are mpmath's prices at a volatility of 10%.
  for (strike, price) in [(50.0, 50.20505781178978), (68.0, 32.2788786240341)] {
    expect solve(option(:call, 100.0, strike, 30, 0.05, price: price)) == :solved(0.0, 0)
    expect solve(option(:call, 100.0, strike, 30, 0.05, price: price - 1e-12))
      == :rejected(:below_discounted_intrinsic_value)
  }
}

test "the textbook's price is never rejected as too cheap" (market: Market) {
  price = market.textbook_price(market.volatility())
  if price >= 0.0 {
    expect solve(market.quoted_at(price)) != :rejected(:below_discounted_intrinsic_value)
  }
}

expect solve(option(:call, 100.2, 100.0, 30, price: 0.2)) == :solved(0.0, 0)
expect solve(option(:call, 100.0, 100.0, each(0, -1), price: 1.0)) == :rejected(:expired)
expect solve(option(:put, 100.0, 100.0, 2_000_000, 0.5, price: 1.0)) == :rejected(:out_of_range)

// Having expired comes first, whatever else is wrong.
expect solve(option(:call, 1e200, 100.0, each(0, -1), price: -1.0)) == :rejected(:expired)

test "the range ends at 1e-100 and 1e100, for the spot and for the strike" {
  kind = each(Kind.all)
  (inside, outside) = each((1e-100, (1e-100).nextafter(0.0)), (1e100, (1e100).nextafter(1e300)))
  expect solve(option(kind, inside, 1.0, 30)) != :rejected(:out_of_range)
  expect solve(option(kind, 1.0, inside, 30)) != :rejected(:out_of_range)
  expect solve(option(kind, outside, 1.0, 30)) == :rejected(:out_of_range)
  expect solve(option(kind, 1.0, outside, 30)) == :rejected(:out_of_range)
}

test "a search that reaches its limit gives no volatility" {
  terms = option(:call, 100.0, 130.0, 90, price: 0.5)
  :solved(_, needed) = solve(terms) else panic("it's solved")
  expect solve(terms, limit: needed) is :solved(_, _)
  expect solve(terms, limit: needed - 1) == :unconverged(needed - 1)
}

// At the money, the formula subtracts two numbers near 50, so it can't tell this price from 0.
expect solve(option(:call, 100.0, 100.0, 365, price: 1e-20)) == :unconverged(100)

test "a price that is all intrinsic value is solved with 0, even if it's a cent on a large spot" {
  expect solve(option(:call, 100_000.01, 100_000.0, 365, price: 0.01)) == :solved(0.0, 0)
}

test "a remote strike's volatility reprices its minute price" {
  // By mpmath, these are the least and the most that are within the tolerance.
  terms = option(:put, 11_600.14, 10_365.2, 1, 0.0845, 0.0164, price: 1.6712802031920226e-274)
  expect solve(terms) is :solved(volatility, _)
    and 0.06088302277400982 <= volatility <= 0.06088302277410686
}

test "a price that only the formula's rounding matches gets no volatility" {
  // This is three steps between floats near 50, as a script's own subtraction can leave behind.
  expect solve(option(:call, 100.0, 100.0, 333, price: 2.1316282072803006e-14)) == :unconverged(100)
}

test "a search whose prices aren't numbers ends as unconverged" {
  curve = Curve.of(option(:call, 100.0, 100.0, -1))  // `solve` would reject this as expired.
  expect curve.price_at(0.2).is_nan()
  expect search(curve, 10.0, 100) == :unconverged(100)
}

test "any terms get an answer" (terms: Terms) { _ = solve(terms) }

test "extreme terms inside their bounds get an answer" {
  sizes = [1e-100, 1e-9, 1.0, 1.0000000001, 1e9, 1e100]
  (kind, days) = (each(Kind.all), each(1, 365, 2_000_000))
  for spot in sizes {
    for strike in sizes {
      terms = option(kind, spot, strike, days)
      curve = Curve.of(terms)
      for share in [0.0, 1e-320, 1e-200, 1e-12, 1e-3, 0.5, 0.999999] {
        price = curve.lower_bound + share * (curve.upper_bound - curve.lower_bound)
        outcome = solve(Terms { ..copy terms, price })
        expect outcome is :solved(_, _) or (share < 1e-3 and outcome == :unconverged(100))
      }
    }
  }
}
