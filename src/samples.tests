// Options for the tests of the pricing and the solver, and a plain version of the formula.
import math { tau }
import time { Date }
import ./terms { Kind, Terms }

// All of Unicode's White_Space, and the two spaces that have no width.
pub const spaces: Str = "\t\n\u{b}\u{c}\r \u{85}\u{a0}\u{1680}\u{2000}\u{2001}\u{2002}\u{2003}\u{2004}\u{2005}\u{2006}\u{2007}\u{2008}\u{2009}\u{200a}\u{2028}\u{2029}\u{202f}\u{205f}\u{3000}\u{200b}\u{feff}"

pub fn option(
  kind: Kind,
  spot: F64,
  strike: F64,
  days: Int,
  rate: F64 = 0.0,
  dividend_yield: F64 = 0.0,
  price: F64 = 0.0,
) -> Terms {
  quoted_on = Date { year: 2027, month: 3, day: 1 }
  expiry = quoted_on.plus_days(days) else panic("the expiry is a date")
  Terms { underlying: "ACME", kind, strike, expiry, quoted_on, spot, rate, dividend_yield, price }
}

pub data Reference { terms: Terms, volatility: F64, lower_bound: F64, upper_bound: F64 }

// These prices and bounds were worked out to 80 digits with Python's mpmath.
pub fn references() -> List<Reference> {
  [
    Reference {
      terms: option(:call, 100.0, 100.0, 365, 0.05, price: 10.450583572185566),
      volatility: 0.2,
      lower_bound: 4.877057549928599,
      upper_bound: 100.0,
    },
    Reference {
      terms: option(:put, 100.0, 100.0, 365, 0.05, price: 5.573526022256968),
      volatility: 0.2,
      lower_bound: 0.0,
      upper_bound: 95.1229424500714,
    },
    Reference {
      terms: option(:put, 4500.0, 5200.0, 30, 0.04, 0.015, price: 705.4364581770917),
      volatility: 0.35,
      lower_bound: 688.4767082945534,
      upper_bound: 5182.932181650264,
    },
    Reference {
      terms: option(:call, 100.0, 250.0, 7, 0.03, price: 1.7807344029999876e-28),
      volatility: 0.6,
      lower_bound: 0.0,
      upper_bound: 100.0,
    },
    Reference {
      terms: option(:put, 1.08, 1.05, 730, -0.005, 0.02, price: 0.06546437383906743),
      volatility: 0.09,
      lower_bound: 0.022900081153867394,
      upper_bound: 1.0605526754383765,
    },
    Reference {
      terms: option(:call, 60000.0, 20000.0, 3650, 0.02, 0.01, price: 53775.5228657437),
      volatility: 1.5,
      lower_bound: 37915.630020597935,
      upper_bound: 54290.24508215758,
    },
  ]
}

// An option that a market could have, and its true volatility.
pub data Market {
  kind: Kind,
  strike_percent: Int,
  days: Int,
  rate_points: Int,
  yield_points: Int,
  volatility_percent: Int,
}
  where 10 <= strike_percent <= 500,
    1 <= days <= 11_000,
    -500 <= rate_points <= 3000,
    0 <= yield_points <= 1500,
    1 <= volatility_percent <= 400

pub fn Market.volatility(self) -> F64 { F64(@volatility_percent) / 100.0 }

pub fn Market.quoted_at(self, price: F64) -> Terms {
  (rate, dividend_yield) = (F64(@rate_points) / 1e4, F64(@yield_points) / 1e4)
  option(@kind, 100.0, F64(@strike_percent), @days, rate, dividend_yield, price)
}

// The formula as a textbook gives it, sharing no code with the service.
pub fn Market.textbook_price(self, volatility: F64) -> F64 {
  (s, k, t) = (100.0, F64(@strike_percent), F64(@days) / 365.0)
  (r, q) = (F64(@rate_points) / 1e4, F64(@yield_points) / 1e4)
  d1 = ((s / k).ln() + (r - q + volatility * volatility / 2.0) * t) / (volatility * t.sqrt())
  d2 = d1 - volatility * t.sqrt()

  // Far out of the money the two terms cancel, so there the factor that they share is taken out.
  if (if @kind is :call { d1 < -10.0 } else { d2 > 10.0 }) {
    shared = s * (-q * t).exp() * (-d1 * d1 / 2.0).exp() / tau.sqrt()
    return shared * (mills_ratio(d1.abs()) - mills_ratio(d2.abs())).abs()
  }

  match @kind {
    :call => s * (-q * t).exp() * normal(d1) - k * (-r * t).exp() * normal(d2)
    :put => k * (-r * t).exp() * normal(-d2) - s * (-q * t).exp() * normal(-d1)
  }
}

// For each point of volatility.
pub fn Market.textbook_vega(self, volatility: F64) -> F64 {
  (s, k, t) = (100.0, F64(@strike_percent), F64(@days) / 365.0)
  (r, q) = (F64(@rate_points) / 1e4, F64(@yield_points) / 1e4)
  d1 = ((s / k).ln() + (r - q + volatility * volatility / 2.0) * t) / (volatility * t.sqrt())
  s * (-q * t).exp() * (-d1 * d1 / 2.0).exp() / tau.sqrt() * t.sqrt() * 0.01
}

fn normal(x: F64) -> F64 { (-x / (2.0).sqrt()).erfc() / 2.0 }

// The normal distribution's tail beyond x over its density at x, by Laplace's continued fraction.
fn mills_ratio(x: F64) -> F64 {
  var fraction = x
  for n in reverse 1..30 { fraction = x + F64(n) / fraction }
  1.0 / fraction
}
