# Notes

## Rules that must always hold
1. A price below the discounted intrinsic value, or above the upper bound, is rejected before any
   iteration, and I'm told which bound it broke. No other price is rejected for a bound, and the bounds
   that I'm shown are the ones that it was judged by.
2. The search never loses the root: at every step the price error changes sign across the bracket.
3. A volatility in the book reprices its quote, as that quote now stands, within the tolerance, by the exact
   formula and not just by the service's floats, whichever release saved it. A quote that doesn't converge is marked
   unconverged only after the iteration limit, and has no volatility.
4. A quote's `vega` and `firm` fit its terms as they now stand, and it's firm exactly when `vega` is at least `tick`.
5. A batch is saved whole or not at all, and retrying it under its idempotency key doesn't save it twice.
   No well-formed quote keeps the rest of its batch from being saved.
6. Only the team reaches the book. A script's key can only submit quotes, and never sees the book, so it gets 409 if
   it repeats its analyst's batch. My saved filters and keys are mine.
7. One analyst's searches, marks and exports, however many or slow, don't keep the rest of the team waiting for a
   connection.
8. Whoever runs the service can shut out anyone, an admin included, and a person who's shut out reaches nothing
   by any password, session or key. No admin can shut out themselves or a later admin.
9. A slip in a search doesn't pass for an answer. No search silently ignores a parameter that has a value, and no
   filter runs that asks whether `kind`, `status` or `reason` is a word that it can never be.
10. Everything that an earlier release saved can still be read.
11. A mark's volatility is never below the lowest or above the highest of the quotes that it names. Those are all
    firm, and of its underlying and day.
12. A reply of marks sees the book at one moment. Each mark's `stale` has exactly those of its quotes that are stale
    at that moment, and nothing else in a mark depends on a `previous`.
13. A `previous` is a real quote of the same option, from an earlier day.
14. Asking for marks or showing a `previous` changes nothing that's saved.

## Other rules

### Solving
- A quote is solved as of `quoted_on`, and stays as it is when its expiry passes.
- A price exactly on a bound is solved. On the upper bound, the volatility is just large enough to reprice within the
  tolerance, and means little. On the lower bound it's 0, unless that bound is minute, and so it is for any price
  within the tolerance of its intrinsic value.
- The lower bound is lowered by its own rounding error, about 2e-15 of the upper bound, so that a fair
  price isn't rejected for its last digit.
- The tolerance has no floor, so a quote is unconverged if rounding alone could exceed it. That can be so for a price
  under about 4e-6 of the spot, with a strike very near the forward, and for any price under about 1e-313 of it.

### Saving
- A negative price is saved, and rejected as below its bound. A price needn't be a multiple of its `tick`.
- A malformed quote gets 400, which names the field, and nothing in its batch is saved. That includes a null `tick`, a
  date in the year 0, and a NUL in an underlying.
- The spaces that an underlying can't begin or end with are Unicode white space, U+200B and U+FEFF. That goes for a
  quote, a fix, a position, a search and a new filter, but a `filter` expression may compare it with any text.
- Saving the same terms twice makes two quotes. A fix replaces a quote and keeps the fields that it leaves out, its
  `tick` included. No history is kept.
- A batch's `previous` goes by the book as it was just before the batch was saved, so it may miss a change that races it.
  Batches that are sent at once may miss each other.
- A retry of a request from before an upgrade repeats that release's reply, so it may have no `previous_from`, or a
  volatility that has since been replaced.

### Marks, searches and exports
- A position's `quantity` may be a fraction or 0. One of 0 that can't be marked still makes `total` null.
- A search or a position matches an underlying exactly, including its case.
- A search with no `sort` is in order of id. Ties go by id, falling if the last sort field does. A page has at most
  1,000 quotes.
- A `filter` or a `sort` has at most 4,000 bytes. A filter with several impossible words is told of the first, and of
  at most 1,000 bytes of it.
- A saved filter's name has 1 to 200 characters, and an analyst can't have two with one name. To change a filter,
  delete it and save it again.
- An export is cut off after 10 minutes, or if its client reads nothing for one.
- An analyst runs one export and four searches at a time. More wait their turn, and get 429 after 5 minutes for
  an export, or 25 seconds for a search. Four analysts' slow downloads may keep a fifth's export waiting.

### Accounts
- A session lasts 30 days. A new password, or being disabled, ends an analyst's sessions and keys.
- A search or an export that was asked for before its analyst was disabled may go on for up to 30 seconds.
- An admin's `role` is above those of all earlier admins, and the numbers may skip. Admins who were added
  before there were ranks all have role 1, and can't disable each other.
- There is no password reset. An admin disables that analyst's account and adds another.
