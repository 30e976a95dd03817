// The same option's quote from an earlier day, which is shown beside a quote so that a stale price
// stands out. It's looked up for each reply, and never saved.
import format { Flat }
import json { Json }
import server/db { Tx }
import server/http { SignedIn }
import ./access
import ./book { Quote }
import ./terms { Day, Finite, Positive, Terms }

// With an `Id` here, deleting the earlier quote would stop the later one's retry with 409.
pub data Previous { id: Int, quoted_on: Day, spot: Positive, price: Finite, volatility: F64? }
pub Previous is Json { writes_null = true }

fn Previous.of(quote: Quote) -> Previous {
  terms = quote.terms.value
  Previous {
    id: quote.id.value,
    quoted_on: terms.quoted_on,
    spot: terms.spot,
    price: terms.price,
    volatility: quote.solution.value.volatility,
  }
}

pub data WithPrevious { quote: Flat<Quote>, previous: Previous? }
pub WithPrevious is Json { writes_null = true }

pub fn in_book(edit tx: Tx, caller: SignedIn<Text>, quote: Quote) -> WithPrevious {
  among(latest_before(edit tx, caller, [quote.terms.value]), quote)
}

pub fn among(candidates: [Quote], quote: Quote) -> WithPrevious {
  latest = latest_among(candidates, quote.terms.value)
  WithPrevious { quote: Flat(quote), previous: latest.map(earlier => Previous.of(earlier)) }
}

// The book's last quote of each of these options before its day. Each is one look in
// `quote_by_option`, however large the book is.
pub fn latest_before(edit tx: Tx, caller: SignedIn<Text>, wanted: [Terms]) -> List<Quote> {
  tx.all<Quote>("""
    select earlier.*
    from unnest(
        {wanted.map(terms => terms.underlying)}::text[],
        {wanted.map(terms => terms.kind)}::text[],
        {wanted.map(terms => terms.strike)}::float8[],
        {wanted.map(terms => terms.expiry)}::date[],
        {wanted.map(terms => terms.quoted_on)}::date[])
      later (underlying, kind, strike, expiry, quoted_on),
    lateral (select quote.* from {access.book(caller)}
      where quote.underlying = later.underlying and quote.kind = later.kind and quote.strike = later.strike
        and quote.expiry = later.expiry and quote.quoted_on < later.quoted_on
      order by quote.quoted_on desc, quote.id desc limit 1) earlier
    """)
}

fn latest_among(candidates: [Quote], later: Terms) -> read Quote? {
  var latest: Size? = none
  for i, candidate in candidates {
    if not comes_before(candidate.terms.value, later) { continue }
    if latest is some(best) and not is_newer(candidate, candidates[best]) { continue }
    latest = i
  }

  candidates[try latest]
}

fn is_newer(quote: Quote, other: Quote) -> Bool {
  (day, other_day) = (quote.terms.value.quoted_on, other.terms.value.quoted_on)
  day > other_day or (day == other_day and quote.id.value > other.id.value)
}

fn comes_before(earlier: Terms, later: Terms) -> Bool {
  earlier.strike == later.strike
    and earlier.kind == later.kind
    and earlier.expiry == later.expiry
    and earlier.quoted_on < later.quoted_on
    and earlier.underlying == later.underlying
}
