// The volatility at any strike and expiry, from the firm quotes around it.
import sql { Row }
import ./terms { Finite, Positive }

// A firm quote, which expires `days` after the day that it was quoted.
pub data Point is Row { id: Int, days: Int, strike: Positive, volatility: Finite }

pub data Estimate { volatility: F64, used: List<Point>, is_extrapolated: Bool }

// Whatever the weights are, the volatility is among those of the quotes that it came from.
pub spec fn is_within(estimate: Estimate, points: [Point]) -> Bool {
  (every point in estimate.used {
    any given in points { identical(given, point) }
  })
    and (any point in estimate.used { point.volatility <= estimate.volatility })
    and (any point in estimate.used { point.volatility >= estimate.volatility })
}

// No two of `points` may have the same days and strike.
pub fn estimate(points: [Point], days: Int, strike: Positive) -> Estimate? {
  claim (result is none) == points.is_empty()
  claim if result is some(found) { is_within(found, points) }

  earlier = points.filter(point => point.days <= days).max_by(point => point.days)?.days
  later = points.filter(point => point.days >= days).min_by(point => point.days)?.days
  match (earlier, later) {
    (some(from), some(to)) => {
      (short, long) = (try at_expiry(points, from, strike), try at_expiry(points, to, strike))
      if from == to { return short }
      short_variance = short.volatility * short.volatility * F64(from)
      long_variance = long.volatility * long.volatility * F64(to)
      variance = linear(F64(days), F64(from), short_variance, F64(to), long_variance)
      between(short, long, (variance / F64(days)).sqrt())
    }
    (some(nearest), none) | (none, some(nearest)) => Estimate {
      ..try at_expiry(points, nearest, strike),
      is_extrapolated: true,
    }
    (none, none) => none
  }
}

fn at_expiry(points: [Point], days: Int, strike: Positive) -> Estimate? {
  claim (result is not none) == any point in points { point.days == days }
  claim if result is some(found) { is_within(found, points) }

  smile = points.filter(point => point.days == days)
  below = smile.filter(point => point.strike <= strike).max_by(point => point.strike)
  above = smile.filter(point => point.strike >= strike).min_by(point => point.strike)
  match (below, above) {
    (some(low), some(high)) => {
      if low.strike == high.strike { return alone(low) }
      volatility = linear(strike, low.strike, low.volatility, high.strike, high.volatility)
      between(alone(low), alone(high), volatility)
    }
    (some(nearest), none) | (none, some(nearest)) => Estimate {
      ..alone(nearest),
      is_extrapolated: true,
    }
    (none, none) => none
  }
}

fn alone(point: Point) -> Estimate {
  Estimate { volatility: point.volatility, used: [point], is_extrapolated: false }
}

// The height at x of the line through (x0, y0) and (x1, y1).
fn linear(x: F64, x0: F64, y0: F64, x1: F64, y1: F64) -> F64 {
  (x1 - x) / (x1 - x0) * y0 + (x - x0) / (x1 - x0) * y1
}

// Both steps take a weighted mean of `a` and `b`, which rounding can leave just outside them.
fn between(a: Estimate, b: Estimate, mean: F64) -> Estimate {
  (lowest, highest) = (min(a.volatility, b.volatility), max(a.volatility, b.volatility))
  Estimate {
    volatility: if mean > highest { highest } else if mean >= lowest { mean } else { lowest },
    used: a.used + b.used,
    is_extrapolated: a.is_extrapolated or b.is_extrapolated,
  }
}
