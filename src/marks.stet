// Marking positions from the firm quotes of one day.
import json { Json }
import server/http { Request, SignedIn }
import server/verbs { Verbs }
import ./neighbors { Neighbors }
import ./pricing { Curve }
import ./search { refuse_other_parameters }
import ./solver
import ./surface
import ./terms { Day, Finite, Kind, Positive, Symbol, Terms }
import ./turns

pub fn add_routes(edit router: http.Router<Text>) {
  router.with(http.Options { max_body: 1 << 20 }, group => group.read("POST /marks", mark_all))
}

type Quantity = F64 where -1e12 <= it <= 1e12, "must be from -1e12 to 1e12"

data Position is Json {
  underlying: Symbol,
  kind: Kind,
  strike: Positive,
  expiry: Day,
  spot: Positive,
  rate: Finite,
  dividend_yield: Finite = 0.0,
  quantity: Quantity,
}

// A price curve doesn't depend on the quoted price.
fn Position.terms_on(self, on: Day) -> Terms {
  Terms {
    underlying: @underlying,
    kind: @kind,
    strike: @strike,
    expiry: @expiry,
    quoted_on: on,
    spot: @spot,
    rate: @rate,
    dividend_yield: @dividend_yield,
    price: 0.0,
  }
}

fn Position.place(self) -> neighbors.Place {
  neighbors.Place { underlying: @underlying, expiry: @expiry, strike: @strike }
}

type Positions = List<Position> where it.size <= 1000, "must have at most 1000 positions"
data Portfolio is Json { on: Day, positions: Positions }

// Why a position isn't marked.
type Reason = expired | out_of_range | no_firm_quotes

data Mark {
  volatility: F64? = none,
  price: F64? = none,
  value: F64? = none,
  quotes: List<Int> = [],
  stale: List<Int> = [],
  extrapolated: Bool = false,
  reason: Reason? = none,
}

Mark is Json { writes_null = true }

data Marks { marks: List<Mark>, total: F64? }
Marks is Json { writes_null = true }

fn mark_all(caller: SignedIn<Text>, request: Request, portfolio: Portfolio) -> Marks {
  refuse_other_parameters(request, [])
  places = portfolio.positions.map(position => position.place())
  around = turns.take_turn(caller.id, :search, () => neighbors.around(caller, portfolio.on, places))
  marks = List.filled_by(
    portfolio.positions.size,
    i => mark(portfolio.positions[i], portfolio.on, around[i]),
  )
  Marks { marks, total: total_of(marks) }
}

fn mark(position: Position, on: Day, around: Neighbors) -> Mark {
  spec terms = position.terms_on(on)
  claim (result.reason == :expired) == solver.has_expired(terms)
  claim (result.reason == :out_of_range) == solver.is_out_of_range(terms)
  claim (result.reason is none) == (solver.has_bounds(terms) and not around.points.is_empty())
  claim (result.reason is none) == (result.volatility is not none)
  claim if result.volatility is some(volatility) {
    result.price is some(price)
      and identical(price, max(Curve.of(terms).price_at(volatility), 0.0))
      and result.value is some(value)
      and identical(value, price * position.quantity)
  } else {
    result.price is none
      and result.value is none
      and result.quotes.is_empty()
      and not result.extrapolated
  }

  // Whatever the steps are, a mark is backed by the quotes that it names.
  claim every id in result.quotes {
    any point in around.points { point.id == id }
  }

  claim if result.volatility is some(volatility) {
    (any point in around.points {
      result.quotes.has(point.id) and point.volatility <= volatility
    })
      and (any point in around.points {
        result.quotes.has(point.id) and point.volatility >= volatility
      })
  }

  // It warns of each stale quote that it names, and of no other.
  claim every id in result.stale { result.quotes.has(id) and around.stale_ids.has(id) }
  claim every id in around.stale_ids {
    if result.quotes.has(id) { result.stale.has(id) }
  }

  days = position.expiry.day_number() - on.day_number()
  if days <= 0 { return Mark { reason: :expired } }
  curve = Curve.of(position.terms_on(on))
  if not curve.is_in_range() { return Mark { reason: :out_of_range } }
  found = surface.estimate(around.points, days, position.strike)
    else return Mark { reason: :no_firm_quotes }

  // Rounding can leave an option that's all but worthless a last digit or so under 0.
  price = max(curve.price_at(found.volatility), 0.0)
  quotes = found.used.map(point => point.id).sorted()
  Mark {
    volatility: found.volatility,
    price,
    value: price * position.quantity,
    quotes,
    stale: quotes.filter(id => around.stale_ids.has(id)),
    extrapolated: found.is_extrapolated,
  }
}

fn total_of(marks: [Mark]) -> F64? {
  claim (result is none) == any each_mark in marks { each_mark.value is none }

  var total = 0.0
  for each_mark in marks { total += try each_mark.value }
  total
}
