// The same option's quote from an earlier day, which is shown beside a quote so that a stale price
// stands out. It's looked up for each reply, and never saved.
import format { Flat }
import json { Json }
import sql { Sql }
import server/db { Tx }
import server/http { SignedIn }
import ./access
import ./book { Quote }
import ./terms { Day, Finite, Positive, Terms }

// With an `Id` here, deleting the earlier quote would stop the later one's retry with 409.
pub data Previous { id: Int, quoted_on: Day, spot: Positive, price: Finite, volatility: F64? }
pub Previous is Json { writes_null = true }

fn Previous.of(quote: Quote) -> Previous {
  terms = quote.terms.value
  Previous {
    id: quote.id.value,
    quoted_on: terms.quoted_on,
    spot: terms.spot,
    price: terms.price,
    volatility: quote.solution.value.volatility,
  }
}

pub data WithPrevious { quote: Flat<Quote>, previous: Previous? }
pub WithPrevious is Json { writes_null = true }

pub fn in_book(edit tx: Tx, caller: SignedIn<Text>, quote: Quote) -> WithPrevious {
  among(latest_before(edit tx, caller, [quote.terms.value]), [quote])[0]
}

spec fn is_earlier_quote(earlier: Terms, later: Terms) -> Bool {
  earlier.underlying == later.underlying
    and earlier.kind == later.kind
    and earlier.strike == later.strike
    and earlier.expiry == later.expiry
    and earlier.quoted_on < later.quoted_on
}

// It shows one of `candidates` just as it is, and that's the same option on an earlier day.
spec fn is_real(previous: Previous, candidates: [Quote], later: Terms) -> Bool {
  any quote in candidates {
    is_earlier_quote(quote.terms.value, later)
      and previous.id == quote.id.value
      and previous.quoted_on == quote.terms.value.quoted_on
      and identical(previous.spot, quote.terms.value.spot)
      and identical(previous.price, quote.terms.value.price)
      and identical(previous.volatility, quote.solution.value.volatility)
  }
}

// No earlier quote among `candidates` is missed, or passed over for an older one.
spec fn is_latest(shown: Previous?, candidates: [Quote], later: Terms) -> Bool {
  every quote in candidates {
    if is_earlier_quote(quote.terms.value, later) {
      shown is some(previous)
        and (quote.terms.value.quoted_on, quote.id.value) <= (previous.quoted_on, previous.id)
    }
  }
}

spec fn is_in_order(quotes: [Quote]) -> Bool {
  every j in 0..quotes.size {
    every i in 0..j {
      (place_of(quotes[i].terms.value), quotes[i].id.value)
        <= (place_of(quotes[j].terms.value), quotes[j].id.value)
    }
  }
}

// Gives each of `quotes` its previous one among `candidates`.
pub fn among(candidates: [Quote], quotes: [Quote]) -> List<WithPrevious> {
  claim result.size == quotes.size
  claim every i, shown in result { is_latest(shown.previous, candidates, quotes[i].terms.value) }
  claim every i, shown in result {
    identical(shown.quote.value, quotes[i])
      and if shown.previous is some(previous) {
        is_real(previous, candidates, quotes[i].terms.value)
      }
  }

  sorted = candidates.sorted_by(quote => (place_of(quote.terms.value), quote.id.value))
  prove is_in_order(sorted)
  prove every quote in candidates {
    any other in sorted { identical(quote, other) }
  }

  List.filled_by(quotes.size, i => WithPrevious {
    quote: Flat(quotes[i]),
    previous: last_before(sorted, quotes[i].terms.value),
  })
}

// In this order, each option's quotes are together, and go by day. That's all that `among` needs,
// so it doesn't have to be the order of `quote_by_option`. The strike is first because it's quick
// to compare and most often differs, where a batch's underlyings tend to be one and the same text.
fn place_of(terms: Terms) -> (F64, Int, Day, Str, Day) {
  (terms.strike, Int(terms.kind), terms.expiry, Str(terms.underlying), terms.quoted_on)
}

fn last_before(sorted: [Quote], later: Terms) -> Previous? {
  claim if result is some(previous) { is_real(previous, sorted, later) }
  claim if is_in_order(sorted) { is_latest(result, sorted, later) }

  at = sorted.partition_point(quote => place_of(quote.terms.value) < place_of(later))
  nearest = try sorted.get(at - 1)
  earlier = nearest.terms.value
  is_same_option = earlier.underlying == later.underlying
    and earlier.kind == later.kind
    and earlier.strike == later.strike
    and earlier.expiry == later.expiry
  if is_same_option { Previous.of(nearest) } else { none }
}

// The book's last quote of each of these options before its day.
pub fn latest_before(edit tx: Tx, caller: SignedIn<Text>, wanted: [Terms]) -> List<Quote> {
  tx.all<Quote>("""
    with book as not materialized (select * from {access.book(caller)})
    select earlier.*
    from unnest(
        {wanted.map(terms => terms.underlying)}::text[],
        {wanted.map(terms => terms.kind)}::text[],
        {wanted.map(terms => terms.strike)}::float8[],
        {wanted.map(terms => terms.expiry)}::date[],
        {wanted.map(terms => terms.quoted_on)}::date[])
      later (underlying, kind, strike, expiry, quoted_on),
    lateral ({quote_before_later}) earlier
    """)
}

// A subquery for the previous quote, if there's one, of the row that its statement calls `later`.
// The statement also has to give it the `book`. It's one look in `quote_by_option`, however large
// that is: it takes the entry just before `later`'s, and keeps it if it's the same option. Asked
// for equal columns instead, Postgres may pick another index while the book is small, and keep that
// plan as it grows.
pub const quote_before_later: Sql = """
  select * from (
    select * from book
    where (book.underlying, book.kind, book.strike, book.expiry, book.quoted_on)
      < (later.underlying, later.kind, later.strike, later.expiry, later.quoted_on)
    order by book.underlying desc, book.kind desc, book.strike desc, book.expiry desc,
      book.quoted_on desc, book.id desc limit 1) nearest
  where (nearest.underlying, nearest.kind, nearest.strike, nearest.expiry)
    = (later.underlying, later.kind, later.strike, later.expiry)
  """
