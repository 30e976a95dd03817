# Notes

## Open questions
- **Which model?** The spec names none. Quotes are European options under Black-Scholes-Merton, so
  each also needs its kind, the spot price and the day it was quoted. American options are not handled.
- **What are the tolerance and the iteration limit?** The spec states neither. The tolerance is one
  billionth of the quoted price, so that a cheap option is solved as closely as a dear one. The limit is 100.
- **What about a price exactly on a bound?** The spec rejects only prices beyond one, so it is solved.
  On the lower bound the volatility is 0. On the upper bound no finite volatility is exact, so the
  one stored is just large enough to reprice within the tolerance, and means little.
- **What about an option that expires on the day it was quoted?** Time is counted in whole days, so it
  has none left, and is rejected as `expired`.
- **Who may join, and who sees what?** The team has one book, and any analyst may read, fix or delete
  any quote. So nobody signs up alone: an admin adds each analyst.

## Rules that must always hold
1. A price below the discounted intrinsic value, or above the upper bound, is rejected before any
   iteration, and I'm told which bound it broke. No other price is rejected for a bound.
2. The search never loses the root: at every step the price error changes sign across the bracket.
3. A volatility in the book reprices its quote, as that quote now stands, within the tolerance.
4. A quote that doesn't converge is marked unconverged only after the iteration limit, and has no volatility.
5. Every quote that a script submits is saved exactly once, or its whole batch is refused.
6. Only the team reaches the book. A script's key can only submit quotes, and my saved filters and keys are mine.
