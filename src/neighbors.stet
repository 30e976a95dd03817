// Finding the firm quotes of one day that are nearest to each position, and which of those are
// stale.
import sql { Row, Sql }
import server/db
import server/http { SignedIn }
import ./access
import ./previous
import ./surface { Point }
import ./terms { Day, Positive, Symbol }

// What a position's neighbors depend on, apart from the day.
pub data Place { underlying: Symbol, expiry: Day, strike: Positive }

pub data Neighbors { points: List<Point> = [], stale_ids: List<Int> = [] }

// A neighbor of the place with this `number`, counted from 1.
data Found is Row { number: Int, point: Point, is_stale: Bool }

// Each place has at most four: an expiry on each side, and at each of those a strike on each side.
// It's one statement, so it sees the book at one moment. Each of its rules is a constant below,
// which reads the row of the step before it. The quote that's chosen is `later`, as previous.stet
// needs.
pub fn around(caller: SignedIn<Text>, on: Day, places: [Place]) -> List<Neighbors> {
  rows = db.all<Found>("""
    with book as not materialized (select * from {access.book(caller)})
    select held.number, later.id, later.expiry - later.quoted_on as days, later.strike, later.volatility,
      {is_stale} as is_stale
    from (select *, {on}::date as quoted_on from unnest(
        {places.map(place => place.underlying)}::text[],
        {places.map(place => place.expiry)}::date[],
        {places.map(place => place.strike)}::float8[])
      with ordinality place (underlying, expiry, strike, number)) held,
    lateral ({nearest_expiries}) at_expiry,
    lateral ({nearest_strikes}) at_strike,
    lateral ({best_of_rivals}) later
    where later.volatility is not null -- A firm quote has one, but the compiler has to be told.
    """)

  var all = List.filled(places.size, Neighbors {})
  for found in rows {
    edit own = all[found.number - 1]
    own.points.push(found.point)
    if found.is_stale { own.stale_ids.push(found.point.id) }
  }

  all
}

// The next three take a look or two each in `firm_quote_by_place`, however large the book is. For
// the reason that `previous.quote_before_later` gives, a look asks for the next entry in the index,
// and not for equal columns.

// The nearest expiry on each side of the position's that has firm quotes, or just its own if that
// has.
const nearest_expiries: Sql = """
  select * from (
    (select underlying, quoted_on, expiry from book
      where firm and (underlying, quoted_on, expiry) <= (held.underlying, held.quoted_on, held.expiry)
      order by 1 desc, 2 desc, 3 desc limit 1)
    union
    (select underlying, quoted_on, expiry from book
      where firm and (underlying, quoted_on, expiry) >= (held.underlying, held.quoted_on, held.expiry)
      order by 1, 2, 3 limit 1)) nearest
  where (underlying, quoted_on) = (held.underlying, held.quoted_on)
  """

// At one of those expiries, the nearest strike on each side of the position's, or just its own.
const nearest_strikes: Sql = """
  select * from (
    (select underlying, quoted_on, expiry, strike from book
      where firm and (underlying, quoted_on, expiry, strike)
        <= (at_expiry.underlying, at_expiry.quoted_on, at_expiry.expiry, held.strike)
      order by 1 desc, 2 desc, 3 desc, 4 desc limit 1)
    union
    (select underlying, quoted_on, expiry, strike from book
      where firm and (underlying, quoted_on, expiry, strike)
        >= (at_expiry.underlying, at_expiry.quoted_on, at_expiry.expiry, held.strike)
      order by 1, 2, 3, 4 limit 1)) nearest
  where (underlying, quoted_on, expiry) = (at_expiry.underlying, at_expiry.quoted_on, at_expiry.expiry)
  """

// Of the firm quotes that share an expiry and a strike, one that's out of the money counts first,
// and then the latest. The step before found one there, so this can't land anywhere else.
const best_of_rivals: Sql = """
  select id, underlying, kind, strike, expiry, quoted_on, spot, price, volatility from book
  where firm and (underlying, quoted_on, expiry, strike)
    <= (at_strike.underlying, at_strike.quoted_on, at_strike.expiry, at_strike.strike)
  order by underlying desc, quoted_on desc, expiry desc, strike desc, {is_out_of_the_money} desc, id desc
  limit 1
  """

// The index has this very expression, and is no use if it's worded another way.
const is_out_of_the_money: Sql = "(kind = 'put') = (strike < spot)"

// The spot has moved since the quote's previous one, and the price hasn't.
const is_stale: Sql = """
  exists (select from ({previous.quote_before_later}) earlier
    where earlier.price = later.price and earlier.spot <> later.spot)
  """
