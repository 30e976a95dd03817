// The Black-Scholes-Merton price of a European option, as a function of its volatility.
import math { tau }
import extra/dual { Elementary }
import ./terms { Terms }

// From here on, the price of an option with a day or more to run equals its upper bound to the last
// digit of a float.
pub const max_volatility = 2000.0

// One option's price curve. It rises from `lower_bound` at no volatility to `upper_bound`.
pub type Curve {
  pub readonly lower_bound: F64,  // the discounted intrinsic value
  pub readonly upper_bound: F64,  // the present value of what the holder receives on exercise
  // The present values of the underlying and the strike, in order of size.
  smaller: F64,
  larger: F64,
  years: F64,
}

// The curve means nothing unless the option expires after it was quoted, and `is_in_range`.
pub fn Curve.of(terms: Terms) -> Curve {
  years = F64(terms.expiry.day_number() - terms.quoted_on.day_number()) / 365.0
  spot_now = terms.spot * (-terms.dividend_yield * years).exp()
  strike_now = terms.strike * (-terms.rate * years).exp()
  (received, paid) = match terms.kind {
    :call => (spot_now, strike_now)
    :put => (strike_now, spot_now)
  }

  // Only an undiscounted bound can tie with a price, and rounding mustn't break that tie.
  is_undiscounted = terms.rate == 0.0 and terms.dividend_yield == 0.0
  gain = if is_undiscounted { difference_as_written(received, paid) } else { received - paid }

  Curve {
    lower_bound: if received > paid { gain } else { 0.0 },
    upper_bound: received,
    smaller: min(received, paid),
    larger: max(received, paid),
    years,
  }
}

// Subtracts the numbers as they're written in decimal, so that 100.2 - 100 is 0.2 and not
// 0.20000000000000284.
fn difference_as_written(a: F64, b: F64) -> F64 {
  // Digits that don't fit an Int when they're lined up are too far apart in size to cancel.
  decimal_difference(a, b) else (a - b)
}

fn decimal_difference(a: F64, b: F64) -> F64? {
  (a_digits, a_exponent) = try a.decimal_digits()
  (b_digits, b_exponent) = try b.decimal_digits()
  exponent = min(a_exponent, b_exponent)
  a_units = try a_digits.checked_mul(try Int(10).checked_pow(a_exponent - exponent))
  b_units = try b_digits.checked_mul(try Int(10).checked_pow(b_exponent - exponent))
  F64.from_decimal(try a_units.checked_sub(b_units), exponent)
}

// Whether the present values are far enough inside a float's range for the formula not to overflow.
pub fn Curve.is_in_range(self) -> Bool { 1e-100 <= @smaller and @larger <= 1e100 }

pub fn Curve.price_at(self, volatility: F64) -> F64 {
  if volatility <= 0.0 { return @lower_bound }
  if volatility >= max_volatility { return @upper_bound }
  @lower_bound + @time_value(volatility)
}

// What the option is worth above its lower bound. By put-call parity that's the price of whichever
// of the call and the put is out of the money, so no intrinsic value drowns its digits.
pub fn Curve.time_value<T: Elementary>(self, volatility: T) -> T {
  deviation = volatility * @years.sqrt()
  d1 = deviation * 0.5 - @log_distance() / deviation
  normal_cdf(d1) * @smaller - normal_cdf(d1 - deviation) * @larger
}

// A volatility to start a search from. Both estimates are too low, and that's the side from which
// Newton's method doesn't overshoot.
pub fn Curve.first_guess(self, price: F64) -> F64 {
  share = (price - @lower_bound) / (@smaller * @larger).sqrt()
  near_the_money = tau.sqrt() * share
  far_from_it = @log_distance() / (-2.0 * share.ln()).sqrt()
  near_the_money.max_ignoring_nan(far_from_it) / @years.sqrt()
}

// How far the strike is from the forward price.
fn Curve.log_distance(self) -> F64 { (@larger / @smaller).ln() }

fn normal_cdf<T: Elementary>(x: T) -> T { (-x / (2.0).sqrt()).erfc() * 0.5 }
