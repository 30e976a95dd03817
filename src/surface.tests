const points: List<Point> = [
  Point { id: 1, days: 365, strike: 100.0, volatility: 0.2 },
  Point { id: 2, days: 365, strike: 80.0, volatility: 0.3 },
  Point { id: 3, days: 73, strike: 100.0, volatility: 0.4 },
]

fn shown(days: Int, strike: Positive) -> Text {
  found = estimate(points, days, strike) else panic("there are points")
  beyond = if found.is_extrapolated { "beyond" } else { "from" }
  "{found.volatility.to_fixed(4)} {beyond} {found.used.map(point => point.id).sorted()}"
}

test "at one expiry, the volatility goes linearly by strike, and is flat beyond the quotes" {
  expect shown(365, 100.0) == "0.2000 from [1]" and shown(365, 80.0) == "0.3000 from [2]"
  expect shown(365, 85.0) == "0.2750 from [1, 2]"
  expect shown(365, 200.0) == "0.2000 beyond [1]" and shown(365, 79.0) == "0.3000 beyond [2]"
  expect shown(73, 80.0) == "0.4000 beyond [3]"
}

test "between expiries, the total variance goes linearly by days" {
  expect shown(219, 100.0) == "0.2449 from [1, 3]"
  expect shown(146, 100.0) == "0.2915 from [1, 3]"  // a quarter of the way from 11.68 to 14.6
  expect shown(219, 90.0) == "0.2806 beyond [1, 2, 3]"
  expect shown(31, 100.0) == "0.4000 beyond [3]" and shown(731, 90.0) == "0.2500 beyond [1, 2]"
}

expect estimate([], 365, 100.0) is none

test "quotes that all have one volatility give exactly that one" {
  volatility: Finite = each(0.1, 0.3, 1e-200, 1999.9)
  flat = points.map(point => Point { ..point, volatility })
  for days in 1..400 by 7 {
    for strike in 75..105 {
      expect estimate(flat, days, F64(strike))?.volatility == volatility
    }
  }
}

test "the remotest strikes and expiries are weighed as any others are" {
  remote: List<Point> = [
    Point { id: 1, days: 1, strike: 5e-324, volatility: 0.2 },
    Point { id: 2, days: 1, strike: F64.max_value(), volatility: 1000.0 },
    Point { id: 3, days: 3_000_001, strike: 1.0, volatility: 0.4 },
  ]

  expect estimate(remote, 1, F64.max_value() / 2.0)?.volatility is some(mid)
    and mid.is_near(500.1, 1e-9)
  expect estimate(remote, 2, 1.0)?.volatility is some(soon) and soon.is_near((0.1).sqrt(), 1e-6)
}
