// The Black-Scholes-Merton price of a European option, as a function of its volatility.
import math { pi, tau }
import extra/dual { Elementary }
import ./terms { Terms }

// From here on, the price of an option with a day or more to run equals its upper bound to the last
// digit of a float.
pub const max_volatility = 2000.0

// Up to here, the price equals its intrinsic value in the same way. Much below it, the formula's
// width would round to 0, and at the money it would divide 0 by that.
const min_volatility = 1e-300

// One option's price curve. It rises from `lower_bound` at no volatility to `upper_bound`.
pub type Curve {
  pub readonly lower_bound: F64,  // `intrinsic`, less an allowance for rounding
  pub readonly intrinsic: F64,    // the discounted intrinsic value
  pub readonly upper_bound: F64,  // the present value of what the holder receives on exercise
  // The present values of the underlying and the strike, in order of size.
  smaller: F64,
  larger: F64,
  years: F64,
  rounding: Rounding,
}

// The most that floats can have put a curve's prices off by.
type Rounding {
  of_intrinsic: F64,
  share_of_legs: F64,  // from discounting, and from erfc
  underflow: F64,      // from a discount factor or a probability too small to have all its digits
}

// The curve means nothing unless the option expires after it was quoted, and `is_in_range`.
pub fn Curve.of(terms: Terms) -> Curve {
  claim if result.is_in_range() { 0.0 <= result.lower_bound <= result.upper_bound <= 1e100 }

  years = F64(terms.expiry.day_number() - terms.quoted_on.day_number()) / 365.0
  (carry, interest) = (terms.dividend_yield * years, terms.rate * years)
  (spot_now, strike_now) = (terms.spot * (-carry).exp(), terms.strike * (-interest).exp())
  (received, paid) = match terms.kind {
    :call => (spot_now, strike_now)
    :put => (strike_now, spot_now)
  }

  // Deep in the money, a fair price equals the intrinsic value to its last digit. So the bound is
  // lowered by what rounding can have added to it, or many such prices would be rejected.
  share = F64.epsilon() * (8.0 + 2.0 * (carry.abs() + interest.abs()))
  allowance = received * share

  // The allowance is never negative or NaN, so the bounds are numbers, and in order.
  prove -1e8 <= years <= 1e8
  prove not carry.is_nan() and not interest.is_nan()
  prove 8.0 + 2.0 * (carry.abs() + interest.abs()) >= 8.0
  prove share >= 1e-15
  prove if 1e-100 <= received <= 1e100 { allowance >= 0.0 }

  underflow = 1e-322 * max(max(terms.spot, terms.strike), max(max(received, paid), 1.0))

  // The intrinsic value is exact if nothing was discounted, if equal amounts were discounted alike,
  // or if it's plainly 0.
  is_alike = terms.rate == terms.dividend_yield
  is_exact = (is_alike and (terms.rate == 0.0 or terms.spot == terms.strike))
    or received + allowance + underflow < paid

  Curve {
    lower_bound: max(received - paid - allowance, 0.0),
    intrinsic: max(received - paid, 0.0),
    upper_bound: received,
    smaller: min(received, paid),
    larger: max(received, paid),
    years,
    rounding: Rounding {
      of_intrinsic: if is_exact { 0.0 } else { allowance + underflow },
      share_of_legs: share,
      underflow,
    },
  }
}

// Whether the present values are far enough inside a float's range for the formula not to overflow.
pub fn Curve.is_in_range(self) -> Bool { 1e-100 <= @smaller and @larger <= 1e100 }

// The curve starts at `lower_bound`, so that it passes every price that isn't rejected.
pub fn Curve.price_at(self, volatility: F64) -> F64 {
  if volatility <= min_volatility { return @lower_bound }
  if volatility >= max_volatility { return @upper_bound }
  @intrinsic + @time_value(volatility)
}

// The most that the exact formula's price at this volatility can differ from `price`. That it's no
// less than the true difference is only tested, by test/exact_prices.py.
pub fn Curve.worst_error(self, volatility: F64, price: F64) -> F64 {
  // The last 1e-12 covers each rounding that's in proportion to the price itself.
  doubt = @rounding.of_intrinsic + 1e-12 * price
  if volatility <= min_volatility { return (@intrinsic - price).abs() + doubt }

  (received, paid) = @expected_legs(volatility)
  doubt_of_time_value = (received + paid) * @rounding.share_of_legs + @rounding.underflow
  (@price_at(volatility) - price).abs() + doubt + doubt_of_time_value
}

// What the option is worth above its intrinsic value. By put-call parity that's the price of
// whichever of the call and the put is out of the money, so no intrinsic value drowns its digits.
pub fn Curve.time_value<T: Elementary>(self, volatility: T) -> T {
  (received, paid) = @expected_legs(volatility)
  received - paid
}

// The price's slope at this volatility, for each point, which is 0.01. The slopes of the formula's
// two terms can all but cancel, so this is their difference in closed form.
pub fn Curve.vega_at(self, volatility: F64) -> F64 {
  if volatility <= min_volatility { return 0.0 }
  width = volatility * (@years / 2.0).sqrt()
  near = @log_distance() / (width * 2.0) - width * 0.5
  @smaller * (@years / tau).sqrt() / 100.0 * (-near * near).exp()
}

// The formula's two terms, N(d1) * smaller and N(d2) * larger, where N(d) is erfc(-d / √2) / 2.
fn Curve.expected_legs<T: Elementary>(self, volatility: T) -> (T, T) {
  width = volatility * (@years / 2.0).sqrt()
  near = @log_distance() / (width * 2.0) - width * 0.5
  far = near + width

  // Far from the money the terms all but cancel, and what's left hangs on the last digits of
  // `width`. So the ones that `far` lost are put back, along erfc's slope.
  lost = width - (far - near)
  far_tail = far.erfc() - lost * (-far * far).exp() * (2.0 / pi.sqrt())
  (near.erfc() * (0.5 * @smaller), far_tail * (0.5 * @larger))
}

// A volatility to start a search from. Both estimates are too low, and that's the side from which
// Newton's method doesn't overshoot.
pub fn Curve.first_guess(self, price: F64) -> F64 {
  share = (price - @intrinsic) / (@smaller * @larger).sqrt()
  near_the_money = tau.sqrt() * share
  far_from_it = @log_distance() / (-2.0 * share.ln()).sqrt()
  near_the_money.max_ignoring_nan(far_from_it) / @years.sqrt()
}

// How far the strike is from the forward price.
fn Curve.log_distance(self) -> F64 { (@larger / @smaller).ln() }
