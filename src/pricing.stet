// The Black-Scholes-Merton price of a European option, as a function of its volatility.
import math { pi, tau }
import extra/dual { Elementary }
import ./rounding { Rounding }
import ./terms { Terms }

// From here on, the price of an option with a day or more to run equals its upper bound to the last
// digit of a float.
pub const max_volatility = 2000.0

// Up to here, the price equals its intrinsic value in the same way. Much below it, the gap between
// d1 and d2 would round to 0, and at the money the formula would divide 0 by that.
const min_volatility = 1e-300

// One option's price curve. It rises from `lower_bound` at no volatility to `upper_bound`.
pub type Curve {
  pub readonly lower_bound: F64,  // `intrinsic`, less an allowance for rounding
  pub readonly intrinsic: F64,    // the discounted intrinsic value
  pub readonly upper_bound: F64,  // the present value of what the holder receives on exercise
  // The present values of the underlying and the strike, in order of size.
  smaller: F64,
  larger: F64,
  years: F64,
  rounding: Rounding,
}

// The curve means nothing unless the option expires after it was quoted, and `is_in_range`.
pub fn Curve.of(terms: Terms) -> Curve {
  claim if result.is_in_range() { 0.0 <= result.lower_bound <= result.upper_bound <= 1e100 }

  years = F64(terms.expiry.day_number() - terms.quoted_on.day_number()) / 365.0
  spot_now = terms.spot * (-(terms.dividend_yield * years)).exp()
  strike_now = terms.strike * (-(terms.rate * years)).exp()
  (received, paid) = match terms.kind {
    :call => (spot_now, strike_now)
    :put => (strike_now, spot_now)
  }

  // Deep in the money, a fair price equals the intrinsic value to its last digit. So the bound is
  // lowered by what rounding can have added to it, or many such prices would be rejected.
  allowances = Rounding.of(terms, years, received, paid)
  Curve {
    lower_bound: max(received - paid - allowances.of_difference, 0.0),
    intrinsic: max(received - paid, 0.0),
    upper_bound: received,
    smaller: min(received, paid),
    larger: max(received, paid),
    years,
    rounding: allowances,
  }
}

// Whether the present values are far enough inside a float's range for the formula not to overflow.
pub fn Curve.is_in_range(self) -> Bool { 1e-100 <= @smaller and @larger <= 1e100 }

// The curve starts at `lower_bound`, so that it passes every price that isn't rejected.
pub fn Curve.price_at(self, volatility: F64) -> F64 {
  if volatility <= min_volatility { return @lower_bound }
  if volatility >= max_volatility { return @upper_bound }
  @intrinsic + @time_value(volatility)
}

// The most that the exact formula's price at this volatility can differ from `price`. That it's no
// less than the true difference is only tested, by test/exact_prices.py.
pub fn Curve.worst_error(self, volatility: F64, price: F64) -> F64 {
  // The last 1e-12 covers each rounding that's in proportion to the price itself.
  doubt = @rounding.of_intrinsic + 1e-12 * price
  if volatility <= min_volatility { return (@intrinsic - price).abs() + doubt }

  (received, paid) = @expected_legs(volatility)
  doubt_of_time_value = (received + paid) * @rounding.share_of_legs + @rounding.underflow
  (@price_at(volatility) - price).abs() + doubt + doubt_of_time_value
}

// What the option is worth above its intrinsic value. By put-call parity that's the price of
// whichever of the call and the put is out of the money, so no intrinsic value drowns its digits.
pub fn Curve.time_value<T: Elementary>(self, volatility: T) -> T {
  (received, paid) = @expected_legs(volatility)
  received - paid
}

// The price's slope at this volatility, for each point, which is 0.01. The slopes of the formula's
// two terms can all but cancel, so this is their difference in closed form.
pub fn Curve.vega_at(self, volatility: F64) -> F64 {
  if volatility <= min_volatility { return 0.0 }
  (z1, _) = @z1_and_gap(volatility)
  @smaller * (@years / tau).sqrt() / 100.0 * (-z1 * z1).exp()
}

// The formula's two terms, N(d1) * smaller and N(d2) * larger.
fn Curve.expected_legs<T: Elementary>(self, volatility: T) -> (T, T) {
  (z1, gap) = @z1_and_gap(volatility)
  z2 = z1 + gap

  // Far from the money the terms all but cancel, and what's left hangs on the last digits of
  // `gap`. So the ones that `z2` lost are put back, along erfc's slope.
  lost = gap - (z2 - z1)
  tail = z2.erfc() - lost * (-z2 * z2).exp() * (2.0 / pi.sqrt())
  (z1.erfc() * (0.5 * @smaller), tail * (0.5 * @larger))
}

// The textbook's d1 is ln(smaller / larger) / s + s / 2, where s is volatility * √years, and its d2
// is d1 - s. N(d) is erfc(-d / √2) / 2, so the code works with z1 = -d1 / √2 and z2 = -d2 / √2. The
// gap is z2 - z1, which is s / √2.
fn Curve.z1_and_gap<T: Elementary>(self, volatility: T) -> (T, T) {
  gap = volatility * (@years / 2.0).sqrt()
  (@log_distance() / (gap * 2.0) - gap * 0.5, gap)
}

// A volatility to start a search from. Both estimates are too low, and that's the side from which
// Newton's method doesn't overshoot.
pub fn Curve.first_guess(self, price: F64) -> F64 {
  share = (price - @intrinsic) / (@smaller * @larger).sqrt()
  near_the_money = tau.sqrt() * share
  far_from_it = @log_distance() / (-2.0 * share.ln()).sqrt()
  near_the_money.max_ignoring_nan(far_from_it) / @years.sqrt()
}

// How far the strike is from the forward price.
fn Curve.log_distance(self) -> F64 { (@larger / @smaller).ln() }
