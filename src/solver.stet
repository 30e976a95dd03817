// Finds the volatility that a quote implies, by Newton's method inside a bracket.
import extra/dual { Dual }
import ./pricing { Curve, max_volatility }
import ./terms { Terms }

// A share of the quoted price.
const tolerance = 1e-9
pub const max_iterations = 100

pub type Rejection = below_discounted_intrinsic_value | above_upper_bound | expired | out_of_range

pub type Outcome =
  | solved(volatility: F64, iterations: Size)
  | rejected(Rejection)
  | unconverged(iterations: Size)

// The tolerance as the README states it, with the formula's own rounding counted against it.
pub spec fn reprices(terms: Terms, volatility: F64) -> Bool {
  Curve.of(terms).worst_error(volatility, terms.price) <= 1e-9 * terms.price
}

// Puts a volatility from anywhere to the test that the search's own have passed.
pub fn vouches_for(terms: Terms, volatility: F64) -> Bool {
  claim result == reprices(terms, volatility)

  is_close(Curve.of(terms), terms.price, volatility)
}

pub spec fn has_expired(terms: Terms) -> Bool {
  terms.expiry.day_number() <= terms.quoted_on.day_number()
}

pub spec fn is_out_of_range(terms: Terms) -> Bool {
  not has_expired(terms) and not Curve.of(terms).is_in_range()
}

pub spec fn has_bounds(terms: Terms) -> Bool {
  not has_expired(terms) and not is_out_of_range(terms)
}

pub spec fn is_too_cheap(terms: Terms) -> Bool {
  has_bounds(terms) and terms.price < Curve.of(terms).lower_bound
}

pub spec fn is_too_dear(terms: Terms) -> Bool {
  has_bounds(terms) and not is_too_cheap(terms) and terms.price > Curve.of(terms).upper_bound
}

pub fn solve(terms: Terms, limit: Size = max_iterations) -> Outcome {
  // One quote can't take its batch down with it.
  claim never panics

  claim (result is :rejected(:below_discounted_intrinsic_value)) == is_too_cheap(terms)
  claim (result is :rejected(:above_upper_bound)) == is_too_dear(terms)
  claim (result is :rejected(:expired)) == has_expired(terms)
  claim (result is :rejected(:out_of_range)) == is_out_of_range(terms)
  claim if result is :rejected(_) { search never called }
  claim if result is :solved(volatility, iterations) {
    reprices(terms, volatility) and iterations <= limit
  }

  claim if result is :unconverged(iterations) { iterations == limit }

  // Whatever the bounds and the tolerance are, a position is never marked with a volatility that is
  // negative, infinite or not a number, or that comes from a negative price.
  claim if result is :solved(volatility, _) {
    volatility >= 0.0 and volatility.is_finite() and terms.price >= 0.0
  }

  if terms.expiry.day_number() <= terms.quoted_on.day_number() { return :rejected(:expired) }
  curve = Curve.of(terms)
  if not curve.is_in_range() { return :rejected(:out_of_range) }
  if terms.price < curve.lower_bound { return :rejected(:below_discounted_intrinsic_value) }
  if terms.price > curve.upper_bound { return :rejected(:above_upper_bound) }
  search(curve, terms.price, limit)
}

// Two volatilities with the root between them: the price error is at most 0 at `low`, and at least
// 0 at `high`.
type Bracket { curve: Curve, price: F64, low: F64, high: F64 }
  claim 0.0 <= @low <= @high <= max_volatility
  claim @curve.price_at(@low) <= @price <= @curve.price_at(@high)

fn search(curve: Curve, price: F64, limit: Size) -> Outcome {
  require 0.0 <= curve.lower_bound <= price <= curve.upper_bound
  claim result is not :rejected(_)
  claim if result is :solved(volatility, iterations) {
    is_close(curve, price, volatility)
      and 0.0 <= volatility <= max_volatility
      and iterations <= limit
  }

  claim if result is :unconverged(iterations) { iterations == limit }
  claim if result is :unconverged(_) { Bracket.narrow.calls.size == limit }
  claim before Bracket.narrow(held, _) {
    identical(held.curve, curve) and identical(held.price, price)
  }

  if is_close(curve, price, 0.0) { return :solved(0.0, 0) }

  var bracket = Bracket { curve, price, low: 0.0, high: max_volatility }
  var proposal = curve.first_guess(price)
  for done in 0..limit {
    volatility = bracket.confine(proposal)
    if is_close(curve, price, volatility) { return :solved(volatility, done + 1) }
    bracket.narrow(volatility)
    proposal = newton_step(curve, price, volatility)
  }

  :unconverged(limit)
}

fn is_close(curve: Curve, price: F64, volatility: F64) -> Bool {
  curve.worst_error(volatility, price) <= tolerance * price
}

// Returns the proposal if it's inside the bracket, and otherwise bisects. A proposal may be
// anything, even NaN, so a bad one costs time and nothing else.
fn Bracket.confine(self, proposal: F64) -> F64 {
  claim @low <= result <= @high

  if @low < proposal < @high { return proposal }
  middle = (@low + @high) / 2.0
  if @low < middle < @high { middle } else { @high }  // The ends may have no float between them.
}

// Moves to `volatility` the end whose price error has the same sign. That the formula always gives
// a number is only tested. If it didn't, the error would have no sign, so neither end moves, and
// at worst the quote ends as unconverged.
fn Bracket.narrow(edit self, volatility: F64) {
  proved require @low <= volatility <= @high
  claim identical(@curve, old @curve) and identical(@price, old @price)
  claim old @low <= @low and @high <= old @high
  claim @low == volatility or @high == volatility or @curve.price_at(volatility).is_nan()

  model_price = @curve.price_at(volatility)
  if model_price <= @price {
    @low = volatility
  } else if model_price >= @price {
    @high = volatility
  }
}

// Steps on the logarithm of the time value. Far from the money the price itself falls away so fast
// that its tangent would gain less than one digit a step.
fn newton_step(curve: Curve, price: F64, volatility: F64) -> F64 {
  [variable] = Dual.variables([volatility])
  model = curve.time_value(variable).ln()
  volatility - (model.v - (price - curve.intrinsic).ln()) / model.d[0]
}
