# Notes

## Rules that must always hold
1. A price below the discounted intrinsic value, or above the upper bound, is rejected before any
   iteration, and I'm told which bound it broke. No other price is rejected for a bound, and the bounds
   that I'm shown are the ones that it was judged by.
2. The search never loses the root: at every step the price error changes sign across the bracket.
3. A volatility in the book reprices its quote, as that quote now stands, within the tolerance, by the exact
   formula and not just by the service's floats, whichever release saved it. A quote that doesn't converge is marked
   unconverged only after the iteration limit, and has no volatility.
4. A quote's `vega` and `firm` fit its terms as they now stand, and it's firm exactly when `vega` is at least `tick`.
5. A batch is saved whole or not at all, and retrying it under its idempotency key doesn't save it twice.
   No well-formed quote keeps the rest of its batch from being saved.
6. Only the team reaches the book. A script's key can only submit quotes, and never sees the book, so it gets 409 if
   it repeats its analyst's batch. My saved filters and keys are mine.
7. One analyst's searches, marks and exports, however many or slow, don't keep the rest of the team waiting for a
   connection.
8. Whoever runs the service can shut out anyone, an admin included, and a person who's shut out reaches nothing
   by any password, session or key. No admin can shut out themselves or a later admin.
9. A slip in a search doesn't pass for an answer. No search silently ignores a parameter that has a value, and no
   filter runs that asks whether `kind`, `status` or `reason` is a word that it can never be.
10. Everything that an earlier release saved can still be read.
11. A mark's volatility is never below the lowest or above the highest of the quotes that it names. Those are all
    firm, and of its underlying and day.
12. A reply of marks sees the book at one moment. Each mark's `stale` has exactly those of its quotes that are stale
    at that moment, and nothing else in a mark depends on a `previous`.
13. A `previous` is a real quote of the same option, from an earlier day.
14. Asking for marks or showing a `previous` changes nothing that's saved.

## Other rules
- Options are European, under Black-Scholes-Merton. Time is in whole days, so an option that expires on the day
  it was quoted is `expired`.
- The tolerance is 1e-9 of the quoted price, with no floor, and the limit is 100 iterations. A minute price that
  floats can't vouch for is rightly unconverged.
- A price exactly on a bound is solved. On the lower bound the volatility is 0, unless that bound is minute. On
  the upper bound it's just large enough to reprice within the tolerance, and means little.
- A price with no time value, which is one within the tolerance of its intrinsic value, is solved with 0.
- The team shares one book: any analyst may read, fix or delete any quote, and an admin adds each analyst.
- How many filters the team has saved is no secret, and a new filter's id gives that count.
- An export is for spreadsheets, so the underlying `0700` is written as `'0700`.
- Nobody changes quotes in the database by hand, so no trigger guards against that.
- The lower bound is lowered by its own rounding error, about 2e-15 of the upper bound, so that a fair
  price isn't rejected for its last digit.
- A quote is unconverged if rounding alone could exceed the tolerance. That can be so for a price under about
  4e-6 of the spot, with a strike very near the forward, and for any price under about 1e-313 of it.
- A negative price is saved and rejected as below its bound. A strike or a spot that isn't above 0 is
  malformed: it gets 400, which names the field, and nothing in its batch is saved. So is a date in the
  year 0, or a NUL in an underlying.
- Saving the same terms twice makes two quotes. A fix replaces a quote, and no history is kept.
- A quote is solved as of `quoted_on`, and stays as it is when its expiry passes.
- A quote's `previous` may be from any number of days before it, and is never from its own day.
- A batch's `previous` goes by the book as it was just before the batch was saved, so it may miss a change that races it.
  Batches that are sent at once may miss each other.
- A retry of a request from before an upgrade repeats that release's reply, so it may have no `previous_from`, or a
  volatility that has since been replaced.
- Deleting a quote that a reply only showed as a `previous` doesn't stop that request from being retried.
- A `tick` never changes a quote's status or volatility, and the price needn't be a multiple of it. A null one gets
  400, and a fix that leaves it out keeps it.
- An upgrade also solves a quote again if its volatility may be right, but rounding leaves that in doubt. Its
  `iterations` and bounds are then the new ones. It doesn't try again with a quote that has no volatility.
- Once a database has vegas, a release from before them refuses to start on it, since its fixes would leave them stale.
- A position's `quantity` may be a fraction or 0. One of 0 that can't be marked still makes `total` null.
- A position that's `expired` or `out_of_range` is told so, whether or not there are firm quotes.
- A mark's price is never negative, even by a rounding error.
- A mark goes by strike alone, so neither the position's `kind` nor its `spot` changes which quotes it uses.
- An underlying has 1 to 64 characters, and a search or a position matches it exactly, including its case.
- An underlying can't begin or end with Unicode white space, U+200B or U+FEFF, in a quote, a fix, a position, a
  search or a new filter. Inside a name they're allowed, and a `filter` expression may compare it with any text.
- A quote or a filter that was saved with such a name still works, but a fix to that quote gets 400 unless it
  also gives the right name.
- A filter with several impossible words is told of the first, and of at most 1,000 bytes of it.
- A search with no `sort` is in order of id. Ties go by id, falling if the last sort field does.
- A page has at most 1,000 quotes.
- An export shows the book at one moment, and is cut off after 10 minutes, or if its client reads nothing for one.
- An analyst runs one export and four searches at a time. More wait their turn, and get 429 after 5 minutes for
  an export, or 25 seconds for a search. Four analysts' slow downloads may keep a fifth's export waiting.
  A request for marks counts as a search.
- An analyst can't have two filters with one name. To change a filter, delete it and save it again.
- A session lasts 30 days. A new password, or being disabled, ends an analyst's sessions and keys.
- A search or an export that was asked for before its analyst was disabled may go on for up to 30 seconds.
- An admin's `role` is above those of all earlier admins, and the numbers may skip. Admins who were added
  before there were ranks all have role 1, and can't disable each other.
- A start warns that "no working admin has the admin's name" only if that's true of `ADMIN_NAME`.
- There is no password reset. An admin disables that analyst's account and adds another.
