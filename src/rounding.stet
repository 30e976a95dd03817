// The most that floats can have put a price curve off by. The three constants are counts of
// roundings with some room to spare. That they're enough is only tested, by test/exact_prices.py.
// Before you raise one, see what upgrade.stet says about a stricter test of volatilities.
import ./terms { Terms }

// In epsilons, as a share of a present value. Each of the two takes about 2, for reading its
// amount, for `exp` and for the product. The rest is for the subtraction, or for `erfc`.
const fixed_epsilons = 8.0

// `exp` turns an error in its exponent into that share of its result. An exponent is a rate times
// the years, and is rounded three times by half an epsilon: in the rate, the years and the product.
const epsilons_per_exponent = 2.0

// A discount factor or a probability under about 1e-308 runs out of digits, and is rounded to steps
// of 5e-324. This is 20 such steps, which then grow with whatever amount they multiply.
const underflow_per_amount = 1e-322

pub data Rounding {
  of_difference: F64,  // of one present value less the other
  of_intrinsic: F64,
  share_of_legs: F64,  // of the formula's two terms
  underflow: F64,
}

// `received` and `paid` are the present values of what changes hands on exercise.
pub fn Rounding.of(terms: Terms, years: F64, received: F64, paid: F64) -> Rounding {
  // It's never negative or NaN, so a curve's bounds are numbers, and in order.
  claim if -1e8 <= years <= 1e8 and 1e-100 <= received <= 1e100 { result.of_difference >= 0.0 }

  exponents = (terms.dividend_yield * years).abs() + (terms.rate * years).abs()
  share = F64.epsilon() * (fixed_epsilons + epsilons_per_exponent * exponents)
  of_difference = received * share
  largest_amount = max(max(terms.spot, terms.strike), max(max(received, paid), 1.0))
  underflow = underflow_per_amount * largest_amount

  // The intrinsic value is exact if nothing was discounted, if equal amounts were discounted alike,
  // or if it's plainly 0.
  is_alike = terms.rate == terms.dividend_yield
  is_exact = (is_alike and (terms.rate == 0.0 or terms.spot == terms.strike))
    or received + of_difference + underflow < paid

  Rounding {
    of_difference,
    of_intrinsic: if is_exact { 0.0 } else { of_difference + underflow },
    share_of_legs: share,
    underflow,
  }
}
