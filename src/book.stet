// The book's rows. Every write of a quote is here, and saves its terms along with their solution.
import csv { Csv }
import error
import format { Flat }
import json { Json }
import sql { Row }
import server/db { Db, Tx }
import server/http { Patch, SignedIn }
import server/row_ids { Id }
import ./access { Quotes }
import ./pricing { Curve }
import ./solver { Rejection }
import ./terms { Positive, Submission, Terms }

pub type Status = solved | rejected | unconverged
pub Status is Json
pub Status is Row

// Why a quote has no volatility.
pub type Reason =
  | below_discounted_intrinsic_value
  | above_upper_bound
  | expired
  | out_of_range
  | iteration_limit

pub Reason is Json
pub Reason is Row

table reason_for(rejection: Rejection) -> Reason {
  :below_discounted_intrinsic_value => :below_discounted_intrinsic_value
  :above_upper_bound                => :above_upper_bound
  :expired                          => :expired
  :out_of_range                     => :out_of_range
}

// The bounds tell a trader which prices would be accepted.
pub data Solution is Row {
  status: Status,
  volatility: F64? = none,
  reason: Reason? = none,
  lower_bound: F64? = none,
  upper_bound: F64? = none,
  iterations: Int = 0,
}

pub Solution is Json { writes_null = true }

// The bounds are those of the curve that the price was judged by. Without a curve there are none.
spec fn shows_its_bounds(terms: Terms, solution: Solution) -> Bool {
  if solver.has_bounds(terms) {
    solution.lower_bound == Curve.of(terms).lower_bound
      and solution.upper_bound == Curve.of(terms).upper_bound
  } else {
    solution.lower_bound is none and solution.upper_bound is none
  }
}

// Whatever the formula is, a trader is never told something that the numbers beside it contradict,
// or shown bounds that no price could meet.
spec fn explains_itself(price: F64, solution: Solution) -> Bool {
  if solution.lower_bound is some(lower) and solution.upper_bound is some(upper) {
    0.0 <= lower <= upper
      and upper.is_finite()
      and (solution.reason == :below_discounted_intrinsic_value) == (price < lower)
      and (solution.reason == :above_upper_bound) == (price > upper)
      and (solution.status is not :rejected) == (lower <= price <= upper)
  } else {
    solution.reason == :expired or solution.reason == :out_of_range
  }
}

fn solution_for(terms: Terms) -> Solution {
  claim never panics
  claim terminates
  claim (result.status is :solved) == (result.volatility is not none)
  claim (result.status is :solved) == (result.reason is none)
  claim if result.volatility is some(volatility) {
    solver.reprices(terms, volatility) and volatility >= 0.0 and volatility.is_finite()
  }

  claim (result.reason == :below_discounted_intrinsic_value) == solver.is_too_cheap(terms)
  claim (result.reason == :above_upper_bound) == solver.is_too_dear(terms)
  claim (result.reason == :expired) == solver.has_expired(terms)
  claim (result.reason == :out_of_range) == solver.is_out_of_range(terms)
  claim (result.reason == :iteration_limit) == (result.status is :unconverged)
  claim (result.status is :rejected)
    == (solver.is_too_cheap(terms) or solver.is_too_dear(terms) or not solver.has_bounds(terms))
  claim if result.status is :rejected { result.iterations == 0 }
  claim if result.status is :unconverged { result.iterations == 100 }
  claim shows_its_bounds(terms, result)
  claim explains_itself(terms.price, result)

  outcome = solver.solve(terms)
  solution = match outcome {
    :solved(volatility, iterations) => Solution { status: :solved, volatility, iterations }
    :rejected(rejection) => Solution { status: :rejected, reason: reason_for(rejection) }
    :unconverged(iterations) => Solution {
      status: :unconverged,
      reason: :iteration_limit,
      iterations,
    }
  }

  if outcome is :rejected(:expired | :out_of_range) { return solution }
  curve = Curve.of(terms)
  Solution { ..solution, lower_bound: curve.lower_bound, upper_bound: curve.upper_bound }
}

// A quote is firm if a point of volatility moves its price by a tick or more, so that rounding the
// price can't have put its volatility far off.
pub data Firmness is Row { tick: Positive, vega: F64?, firm: Bool }
pub Firmness is Json { writes_null = true }

fn firmness_for(terms: Terms, volatility: F64?, tick: Positive) -> Firmness {
  vega = volatility.map(solved => Curve.of(terms).vega_at(solved))
  Firmness { tick, vega, firm: vega is some(slope) and slope >= tick }
}

pub data Quote is Csv, Json, Row {
  id: Id<Quotes>,
  terms: Flat<Terms>,
  solution: Flat<Solution>,
  firmness: Flat<Firmness>,
}

fn Quote.submission(self) -> Submission { Submission { terms: @terms, tick: @firmness.value.tick } }

// The solution is the one for these very terms, so all that's claimed of `solution_for` is true of
// the quote. The part that a position's mark depends on is spelled out.
spec fn is_up_to_date(quote: Quote) -> Bool {
  (terms, solution) = (quote.terms.value, quote.solution.value)
  identical(solution, solution_for(terms))
    and if solution.volatility is some(volatility) { solver.reprices(terms, volatility) }
    and firmness_fits(terms, solution, quote.firmness.value)
}

spec fn firmness_fits(terms: Terms, solution: Solution, firmness: Firmness) -> Bool {
  if solution.volatility is some(volatility) {
    firmness.vega is some(vega)
      and identical(vega, Curve.of(terms).vega_at(volatility))
      and firmness.firm == (vega >= firmness.tick)
      and if volatility == 0.0 { vega == 0.0 and not firmness.firm }
  } else {
    firmness.vega is none and not firmness.firm
  }
}

spec fn is_as_sent(quote: Quote, sent: Submission) -> Bool {
  identical(quote.terms.value, sent.terms.value) and quote.firmness.value.tick == sent.tick
}

fn solved_quote(id: Id<Quotes>, sent: Submission) -> Quote {
  claim is_up_to_date(result) and is_as_sent(result, sent) and result.id == id

  solution = solution_for(sent.terms.value)
  firmness = firmness_for(sent.terms.value, solution.volatility, sent.tick)
  Quote { id, terms: sent.terms, solution: Flat(solution), firmness: Flat(firmness) }
}

// Returns the new quotes in the order of `batch`.
pub fn add_all(edit tx: Tx, caller: SignedIn<Text>, batch: [Submission]) -> List<Quote> {
  claim if succeeds {
    result.size == batch.size and every i, quote in result { is_as_sent(quote, batch[i]) }
  }

  claim before Tx.insert_all<Quotes, sql.Everyone, Quote>(_, _, items, _) {
    every quote in items { is_up_to_date(quote) }
  }

  // That one insert is the only write, and it has the quotes that are returned.
  claim if succeeds {
    any Tx.insert_all<Quotes, sql.Everyone, Quote>(_, _, items, _) returned _ {
      identical(items, result)
    }
  }

  claim Tx.insert_all.calls.size <= 1
  claim never uses Db.write except [Tx.insert_all, take_ids]

  ids = take_ids(edit tx, batch.size)
  quotes = List.filled_by(batch.size, i => solved_quote(ids[i], batch[i]))
  _ = tx.insert_all(access.writable_book(caller), quotes)
  quotes
}

// Taking the ids first lets one statement insert every row.
fn take_ids(edit tx: Tx, count: Size) -> List<Id<Quotes>> {
  claim never uses access.writable_book

  tx.execute_all<Id<Quotes>>(
    "select nextval('quote_id_seq') as id from generate_series(1, {count}::int) order by id"
  )
}

pub fn find(edit tx: Tx, caller: SignedIn<Text>, id: Id<Quotes>) -> Quote {
  error.found(tx.find<Quote>(access.book(caller), id))
}

// Changes some of a quote's terms or its tick, and solves it again.
pub fn revise(
  edit tx: Tx,
  caller: SignedIn<Text>,
  id: Id<Quotes>,
  patch: Patch<Submission>,
) -> Quote {
  // `save` writes only the fields that differ, so it has to be told what the row really holds.
  claim before Tx.save<Quotes, sql.Everyone, Quote>(_, _, was, now) {
    is_up_to_date(now) and any find returned stored { identical(stored, was) }
  }

  // That one save is the only write, and it has the quote that's returned.
  claim if succeeds {
    any Tx.save<Quotes, sql.Everyone, Quote>(_, _, _, now) returned _ { identical(now, result) }
  }

  claim Tx.save.calls.size <= 1
  claim never uses Db.write except [Tx.save]

  before = find(edit tx, caller, id)
  after = solved_quote(id, patch.applied_to(before.submission()))
  tx.save(access.writable_book(caller), before, after)
  after
}

spec fn may_miss_its_price(quote: Quote) -> Bool {
  quote.solution.value.volatility is some(volatility)
    and not solver.reprices(quote.terms.value, volatility)
}

// Solves again each of the next 1,000 quotes whose volatility can't be vouched for, and leaves the
// others as they are. It locks them all, so no fix can come between reading one and saving it.
// Returns the last one's id, or none at the end of the book.
pub fn recheck_after(edit tx: Tx, after_id: Int) -> Int? {
  claim before Tx.save<Quotes, sql.Everyone, Quote>(_, _, was, now) {
    may_miss_its_price(was)
      and is_up_to_date(now)
      and now.id == was.id
      and identical(now.terms, was.terms)
      and now.firmness.value.tick == was.firmness.value.tick
  }

  // None of those that were read is passed over.
  claim if succeeds {
    any Tx.all<Quote>(_, _) returned found {
      every quote in found {
        if may_miss_its_price(quote) {
          any Tx.save<Quotes, sql.Everyone, Quote>(_, _, was, _) returned _ {
            identical(was, quote)
          }
        }
      }
    }
  }

  claim never uses Db.write except [Tx.save]

  rows = access.book_to_upgrade()
  quotes =
    tx.all<Quote>("select * from {rows} where id > {after_id} order by id limit 1000 for update")
  for at, stored in quotes {
    invariant every quote in quotes[..at] {
      if may_miss_its_price(quote) {
        any Tx.save<Quotes, sql.Everyone, Quote>(_, _, was, _) returned _ { identical(was, quote) }
      }
    }

    volatility = stored.solution.value.volatility else continue
    if not solver.vouches_for(stored.terms.value, volatility) {
      tx.save(rows, stored, solved_quote(stored.id, stored.submission()))
    }
  }

  quotes.last().map(last => last.id.value)
}

pub fn remove(edit tx: Tx, caller: SignedIn<Text>, id: Id<Quotes>) {
  tx.must_change("delete from {access.writable_book(caller)} where id = {id}")
}
