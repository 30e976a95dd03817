// Marking positions from the firm quotes of one day.
import json { Json }
import sql { Row }
import server/db
import server/http { Request, SignedIn }
import server/verbs { Verbs }
import ./access
import ./pricing { Curve }
import ./search { refuse_other_parameters }
import ./solver
import ./surface { Point }
import ./terms { Day, Finite, Kind, Positive, Symbol, Terms }
import ./turns

pub fn add_routes(edit router: http.Router<Text>) {
  router.with(http.Options { max_body: 1 << 20 }, group => group.read("POST /marks", mark_all))
}

type Quantity = F64 where -1e12 <= it <= 1e12, "must be from -1e12 to 1e12"

data Position is Json {
  underlying: Symbol,
  kind: Kind,
  strike: Positive,
  expiry: Day,
  spot: Positive,
  rate: Finite,
  dividend_yield: Finite = 0.0,
  quantity: Quantity,
}

// A price curve doesn't depend on the quoted price.
fn Position.terms_on(self, on: Day) -> Terms {
  Terms {
    underlying: @underlying,
    kind: @kind,
    strike: @strike,
    expiry: @expiry,
    quoted_on: on,
    spot: @spot,
    rate: @rate,
    dividend_yield: @dividend_yield,
    price: 0.0,
  }
}

type Positions = List<Position> where it.size <= 1000, "must have at most 1000 positions"
data Portfolio is Json { on: Day, positions: Positions }

// Why a position isn't marked.
type Reason = expired | out_of_range | no_firm_quotes

data Mark {
  volatility: F64? = none,
  price: F64? = none,
  value: F64? = none,
  quotes: List<Int> = [],
  stale: List<Int> = [],
  extrapolated: Bool = false,
  reason: Reason? = none,
}

Mark is Json { writes_null = true }

data Marks { marks: List<Mark>, total: F64? }
Marks is Json { writes_null = true }

fn mark_all(caller: SignedIn<Text>, request: Request, portfolio: Portfolio) -> Marks {
  refuse_other_parameters(request, [])
  around = turns.take_turn(caller.id, :search, () => quotes_around(caller, portfolio))
  marks = List.filled_by(
    portfolio.positions.size,
    i => mark(portfolio.positions[i], portfolio.on, around[i]),
  )
  Marks { marks, total: total_of(marks) }
}

data Neighbor is Row { place: Int, point: Point }

// For each position, the firm quotes of its underlying and day that are nearest to it: an expiry on
// each side, and at each of those a strike on each side. Each is one look in `firm_quote_by_place`,
// however large the book is, and they're all in one statement, which sees the book at one moment.
// It also looks once in `quote_by_option` for each one's previous quote. As in
// `previous.latest_before`, a look asks for the next entry in its index, and not for equal columns.
fn quotes_around(caller: SignedIn<Text>, portfolio: Portfolio) -> List<List<Point>> {
  (on, positions) = (portfolio.on, portfolio.positions)
  firm = access.book(caller).where("firm")
  neighbors = db.all<Neighbor>("""
    select held.place, best.id, term.expiry - {on}::date as days, smile.strike, best.volatility,
      exists (select from (select quote.* from {access.book(caller)}
          where (quote.underlying, quote.kind, quote.strike, quote.expiry, quote.quoted_on)
            < (held.underlying, best.kind, smile.strike, term.expiry, {on}::date)
          order by quote.underlying desc, quote.kind desc, quote.strike desc, quote.expiry desc,
            quote.quoted_on desc, quote.id desc limit 1) earlier
        where (earlier.underlying, earlier.kind, earlier.strike, earlier.expiry)
            = (held.underlying, best.kind, smile.strike, term.expiry)
          and earlier.price = best.price and earlier.spot <> best.spot) as is_stale
    from unnest(
        {positions.map(position => position.underlying)}::text[],
        {positions.map(position => position.expiry)}::date[],
        {positions.map(position => position.strike)}::float8[])
      with ordinality held (underlying, expiry, strike, place),
    lateral (
      (select quote.underlying, quote.quoted_on, quote.expiry from {firm}
        where (quote.underlying, quote.quoted_on, quote.expiry) <= (held.underlying, {on}::date, held.expiry)
        order by 1 desc, 2 desc, 3 desc limit 1)
      union
      (select quote.underlying, quote.quoted_on, quote.expiry from {firm}
        where (quote.underlying, quote.quoted_on, quote.expiry) >= (held.underlying, {on}::date, held.expiry)
        order by 1, 2, 3 limit 1)) term,
    lateral (
      (select quote.underlying, quote.quoted_on, quote.expiry, quote.strike from {firm}
        where (quote.underlying, quote.quoted_on, quote.expiry, quote.strike)
          <= (term.underlying, term.quoted_on, term.expiry, held.strike)
        order by 1 desc, 2 desc, 3 desc, 4 desc limit 1)
      union
      (select quote.underlying, quote.quoted_on, quote.expiry, quote.strike from {firm}
        where (quote.underlying, quote.quoted_on, quote.expiry, quote.strike)
          >= (term.underlying, term.quoted_on, term.expiry, held.strike)
        order by 1, 2, 3, 4 limit 1)) smile,
    -- Of those at one place, a quote that's out of the money counts first, and then the latest.
    lateral (select quote.id, quote.kind, quote.spot, quote.price, quote.volatility from {firm}
      where (quote.underlying, quote.quoted_on, quote.expiry, quote.strike)
        <= (smile.underlying, smile.quoted_on, smile.expiry, smile.strike)
      order by quote.underlying desc, quote.quoted_on desc, quote.expiry desc, quote.strike desc,
        (quote.kind = 'put') = (quote.strike < quote.spot) desc, quote.id desc limit 1) best
    where (term.underlying, term.quoted_on) = (held.underlying, {on}::date)
      and (smile.underlying, smile.quoted_on, smile.expiry) = (term.underlying, term.quoted_on, term.expiry)
      and best.volatility is not null
    """)

  var around = List.filled(positions.size, List<Point>())
  for neighbor in neighbors { around[neighbor.place - 1].push(neighbor.point) }
  around
}

fn mark(position: Position, on: Day, around: [Point]) -> Mark {
  spec terms = position.terms_on(on)
  claim (result.reason == :expired) == solver.has_expired(terms)
  claim (result.reason == :out_of_range) == solver.is_out_of_range(terms)
  claim (result.reason is none) == (solver.has_bounds(terms) and not around.is_empty())
  claim (result.reason is none) == (result.volatility is not none)
  claim if result.volatility is some(volatility) {
    result.price is some(price)
      and identical(price, max(Curve.of(terms).price_at(volatility), 0.0))
      and result.value is some(value)
      and identical(value, price * position.quantity)
  } else {
    result.price is none
      and result.value is none
      and result.quotes.is_empty()
      and not result.extrapolated
  }

  // Whatever the steps are, a mark is backed by the quotes that it names.
  claim every id in result.quotes {
    any point in around { point.id == id }
  }

  claim if result.volatility is some(volatility) {
    (any point in around {
      result.quotes.has(point.id) and point.volatility <= volatility
    })
      and (any point in around {
        result.quotes.has(point.id) and point.volatility >= volatility
      })
  }

  // It warns of each stale quote that it names, and of no other.
  claim every id in result.stale {
    result.quotes.has(id) and any point in around { point.id == id and point.is_stale }
  }

  claim every point in around {
    if point.is_stale and result.quotes.has(point.id) { result.stale.has(point.id) }
  }

  days = position.expiry.day_number() - on.day_number()
  if days <= 0 { return Mark { reason: :expired } }
  curve = Curve.of(position.terms_on(on))
  if not curve.is_in_range() { return Mark { reason: :out_of_range } }
  found = surface.estimate(around, days, position.strike)
    else return Mark { reason: :no_firm_quotes }

  // Rounding can leave an option that's all but worthless a last digit or so under 0.
  price = max(curve.price_at(found.volatility), 0.0)
  quotes = found.used.map(point => point.id).sorted()
  Mark {
    volatility: found.volatility,
    price,
    value: price * position.quantity,
    quotes,
    stale: quotes.filter(id => around.any(point => point.id == id and point.is_stale)),
    extrapolated: found.is_extrapolated,
  }
}

fn total_of(marks: [Mark]) -> F64? {
  claim (result is none) == any each_mark in marks { each_mark.value is none }

  var total = 0.0
  for each_mark in marks { total += try each_mark.value }
  total
}
