# Implied Volatility Desk

An HTTP service that keeps a risk team's option quotes in Postgres, and solves each for its implied
volatility. It marks positions from the quotes that can be trusted, and shows each quote beside the one before it.
Options are European, under Black-Scholes-Merton. The search is Newton's method inside a bracket.
**The tolerance is 1e-9 of the quoted price, and the limit is 100 iterations.**

## Running it

    stet build
    export ADMIN_NAME=admin ADMIN_PASSWORD='choose a long password'
    DATABASE_URL=postgres://user:password@localhost/desk tmp/main

It creates its tables and the admin, and listens on 127.0.0.1:8080, or on `HOST` and `PORT`. To try it on
a development database instead, run `kit/bin/with-database tmp/main`. When you deploy it, put it behind
TLS, and list its names in `HOSTS`.

    TOKEN=$(curl -s 127.0.0.1:8080/login --json '{"name": "admin", "password": "choose a long password"}' |
      sed 's/.*"token":"\([^"]*\)".*/\1/')
    desk() { curl -s -H "Authorization: Bearer $TOKEN" "127.0.0.1:8080$@"; }

    desk /quotes --json '{"underlying": "ACME", "kind": "call", "strike": 100, "expiry": "2028-02-29",
      "quoted_on": "2027-03-01", "spot": 100, "rate": 0.05, "price": 1.045}'  # rejected: too cheap
    desk /quotes/1 -X PATCH --json '{"price": 10.4506}'                       # solved: about 0.2
    desk '/quotes.csv?underlying=ACME&status=solved'
    desk /filters --json '{"name": "Stale", "filter": "quoted_on < 2027-03-02", "sort": "-volatility"}'
    desk /filters/1/quotes

## Marking positions

Save the day's quotes, see which are firm, and send the positions. This goes on from the commands above.

    zed='"underlying": "ZED", "expiry": "2028-02-29", "spot": 100, "rate": 0.05'
    quote="$zed"', "quoted_on": "2027-03-01"'
    desk /quotes/bulk --json '{"quotes": [
      {'"$quote"', "kind": "call", "strike": 100, "price": 10.4506, "tick": 0.0001},
      {'"$quote"', "kind": "put", "strike": 80, "price": 2.5604, "tick": 0.0001},
      {'"$quote"', "kind": "call", "strike": 200, "price": 0.01}]}'     # quotes 2, 3 and 4
    desk '/quotes?underlying=ZED&filter=firm%3Dtrue'                    # 2 and 3

    desk /marks --json '{"on": "2027-03-01", "positions": [
      {'"$zed"', "kind": "call", "strike": 100, "quantity": 10},
      {'"$zed"', "kind": "put", "strike": 90, "quantity": -5}]}'

Nothing is saved. With its numbers rounded, the reply is:

    {"marks": [
      {"volatility": 0.2, "price": 10.4506, "value": 104.506, "quotes": [2], "stale": [],
       "extrapolated": false, "reason": null},
      {"volatility": 0.25, "price": 3.7514, "value": -18.757, "quotes": [2, 3], "stale": [],
       "extrapolated": false, "reason": null}],
     "total": 85.749}

A position may also have a `dividend_yield`, and its `quantity` is from -1e12 to 1e12. Its volatility comes
only from the firm quotes of its underlying whose `quoted_on` is `on`:

1. Of those that share an expiry and strike, one counts. It's out of the money if any is, which means a put
   struck below its own spot, or a call at or above. After that, the highest id wins.
2. At one expiry, the quote at the position's strike is used. Otherwise the volatility goes linearly by strike
   between the nearest below and above. Beyond them all, it's the nearest one's.
3. The position's own expiry is used if it has such quotes. Otherwise step 2 is applied to the nearest earlier
   and later ones, and total variance (volatility squared, times days to expiry) goes linearly by days between
   them. Beyond them all, the volatility is the nearest one's.

`price` is at that volatility, on the position's own terms as of `on`, and `value` is price times quantity.
`quotes` has the ids that were used, and `extrapolated` is true if step 2 or 3 went beyond them all.

`stale` has those of its `quotes`, in the same order, whose `previous` (see below) has exactly the same `price` and
a different `spot`. It's only a warning, and those quotes are still used. **It can flag a price which rightly stayed
put, and it misses a stale one whose spot didn't move either.**

A position that can't be marked has null numbers, empty `quotes` and `stale`, and a `reason`. That's `expired` or
`out_of_range`, as for a quote, or else `no_firm_quotes`. The others are still marked, but `total` is null.

## Spotting a stale price

A quote that you save, open or fix, alone or in a batch, comes back with `previous`: the same option's quote from
an earlier day, or null if there's none. Going on from above, ACME's spot is up 3 a day later, and its price isn't:

    desk /quotes --json '{"underlying": "ACME", "kind": "call", "strike": 100, "expiry": "2028-02-29",
      "quoted_on": "2027-03-02", "spot": 103, "rate": 0.05, "price": 10.4506}'

It's `solved` and `firm`, but the price is yesterday's, and the volatility has dropped to make up for that. In part,
and with its numbers rounded, the reply is:

    {"id": 5, "quoted_on": "2027-03-02", "spot": 103, "price": 10.4506, "volatility": 0.1439,
     "previous": {"id": 1, "quoted_on": "2027-03-01", "spot": 100, "price": 10.4506, "volatility": 0.2}}

- The same option has the same `underlying`, `kind`, `strike` and `expiry`. Of its quotes with an earlier
  `quoted_on`, the latest day's is shown, and of those the one with the highest id.
- That one counts whoever saved it, even in the same batch, and whatever its status. If it wasn't solved, its
  `volatility` is null.
- It isn't saved, so opening a quote shows what the book has now. A retry repeats its first reply.
- You can't send it, or filter or sort by it, and lists, exports and marks don't have it. A mark from quote 5 has
  `"stale": [5]`.

**A script's key can't read the book, so its `previous` comes only from the batch that it sent.** There, null
doesn't mean that the book has no earlier quote, and the book may have a later one than is shown. An analyst who opens
that quote sees the book's. A batch's reply says which it has: beside `quotes`, `previous_from` is `"batch"` if only
that batch was looked at, and `"book"` otherwise. An analyst who repeats their key's batch gets its first reply, with
`"batch"`.

The first start of a release with `previous` builds an index, which takes a few seconds for a million quotes.

## Upgrading

The first start on an earlier release's database checks every saved volatility before it answers anyone. If it
can't be sure that one reprices its quote within the tolerance, that quote gets the solution, `vega` and `firm` that
saving it anew would give, and may end up `unconverged`. Ids, terms, ticks and all other quotes stay as they are. If
that start is interrupted, the next one finishes the job, and later ones skip it. A million quotes take under half
a minute, or about five minutes if every one has to be solved again.

**From a release without `vega`,** stop the old copies of the service first. This one works out the vega of each
saved quote before it serves, which takes about a minute for a million, and gives each a `tick` of 0.01. The old
release can't start on that database again. A copy that's left running can't save a solved quote, and a fix through
it would leave that quote's old vega, beside a volatility that hasn't been checked.

## Handing over to a new admin

1. Restart with a new `ADMIN_NAME` and `ADMIN_PASSWORD`. The name must be one that no admin or analyst has,
   or nobody is added.
2. Sign in as the new admin, find the old one's `id` in `GET /analysts`, and send
   `POST /analysts/:id/disable`. Their sessions and keys end, and their quotes stay.
3. Disable any other account in that list whose password the old admin may know.

An admin can disable and enable every analyst and every earlier admin, and gets 403 for themselves or a
later one. Starting again with an earlier admin's name doesn't let them back, raise them or change their
password.

## Quotes

A quote has the fields above, and may have a `dividend_yield`. `kind` is `call` or `put`. Rates and
volatilities are yearly fractions, compounding is continuous, and a year is 365 days. Every well-formed
quote is saved, and comes back with its `id`, `status`, `volatility`, `reason`, `lower_bound`,
`upper_bound` and `iterations`. Only a solved one has a volatility.

A rounded price may say little about volatility, so each quote also has these three, which are an export's
last columns:

| Field | Meaning |
|-|-|
| `tick` | The step that its price is rounded to, above 0. Send it with the quote, or in a fix |
| `vega` | The price's slope at its volatility, per point (0.01). It's 0 at a volatility of 0, and null without one |
| `firm` | Whether `vega` is at least `tick`. Only firm quotes are used for marks |

**`tick` is a guess unless it's given.** It's then 0.01, however many digits the price has. If the price was
really rounded to 0.05, the quote may be called firm when it shouldn't be, and if to 0.0001, a good one may be left out.

An `underlying` can't begin or end with any kind of space, such as a no-break one. If an earlier release
saved one that does, `PATCH` the quote with the right name.

| `status` | `reason` | Meaning |
|-|-|-|
| `solved` | null | The volatility reprices the quote within the tolerance |
| `rejected` | `below_discounted_intrinsic_value` | The price is under `lower_bound` |
| `rejected` | `above_upper_bound` | The price is over `upper_bound`: the discounted spot for a call, or strike for a put |
| `rejected` | `expired` | `expiry` isn't after `quoted_on` |
| `rejected` | `out_of_range` | The discounted spot or strike is outside 1e-100 to 1e100 |
| `unconverged` | `iteration_limit` | No iteration was sure to be within the tolerance, as when the price is too small for floats to tell |

## Routes

| Route | What it does |
|-|-|
| `POST /login`, `POST /logout` | Starts a session from `name` and `password`, or ends it |
| `POST /password` | Takes `password` and `new_password`, and returns a new session |
| `POST /analysts`, `GET /analysts` | Admin only: adds an analyst from `name` and `password`, or lists them |
| `POST /analysts/:id/disable`, `…/enable` | Admin only: shuts out an analyst or an earlier admin, or lets them back |
| `POST /keys` | Takes `label` and `password`, and shows a script's `key` once. Send it as a bearer token |
| `GET /keys`, `DELETE /keys/:id` | Lists or revokes your keys |
| `POST /quotes` | Saves and solves a quote |
| `POST /quotes/bulk` | The same for `{"quotes": […]}`, up to 1,000 and 1 MiB. The only route that takes a key |
| `GET`, `PATCH`, `DELETE /quotes/:id` | Shows a quote, fixes it and solves it again, or deletes it |
| `GET /quotes`, `GET /quotes.csv` | Lists or exports the quotes that match a search |
| `POST /marks` | Marks up to 1,000 positions, in 1 MiB. It counts as one of your searches |
| `POST /filters` | Saves a search under a `name` |
| `GET /filters`, `DELETE /filters/:id` | Lists or deletes your saved filters |
| `GET /filters/:id/quotes`, `…/quotes.csv` | Lists or exports a saved filter's matches |
| `GET /healthz` | Says that the service is up |

A search has any of `underlying`, `expiry`, `status`, `filter` and `sort`. A `filter` is a condition on a
quote's fields, such as `expiry < 2028-01-01 and (volatility > 0.5 or kind = "put")`. A `sort` lists
fields, with a `-` for descending, and a quote with no value in one comes last either way. Lists of quotes,
filters and keys take a `limit`, and the last page's `next` as `after`. To retry a submission safely,
send the same `Idempotency-Key` header, within a day. If one of its quotes has since been deleted, the
retry gets 409 `already_done`, and saves nothing. A key also gets 409 if it repeats a batch that its analyst sent
while signed in.

A `filter` gets 400, which names the text, if it compares `kind`, `status` or `reason` by `=`, `!=`, `in` or `not in`
with one that the field can never have, as in `status = "Rejected"`. If an earlier release saved such a filter, it's
still listed and can be deleted, but running it gets that 400.

These routes refuse any other parameter, even an empty one, with 400 and its name in `field`. One of their
own that's empty counts as left out.

| Route | Takes |
|-|-|
| `GET /quotes` | `underlying`, `expiry`, `status`, `filter`, `sort`, `limit`, `after` |
| `GET /quotes.csv` | The first five of those |
| `GET /filters/:id/quotes` | `limit`, `after` |
| `GET /filters/:id/quotes.csv`, `POST /marks` | None |

An export is for spreadsheets, so an underlying that one would alter or run, such as `0700`, `TRUE` or `=X`,
is written with a `'` in front. So is one that has a digit from 0 to 9, and whose letters, taken together and in any
case, are an English month's name, its first three letters or `Sept`, as in `DEC27` or `1-Sept`. **Other names with
letters aren't taken for dates,** so a spreadsheet in another language may still turn `OKT27` into one.
A program should read the JSON list, `GET /quotes`, which has names as they are.

## What's proved, and what's tested

These are proved of every quote's solution, in terms of the prices and bounds that the service computes:
- An unexpired quote that's in range is rejected exactly when its price is beyond a bound. The reason
  names that bound, and the search is never started.
- A quote is `expired` exactly when `expiry` isn't after `quoted_on`, and `out_of_range` exactly when it
  hasn't expired and isn't in range. Those two have no bounds.
- Any other quote's `lower_bound` and `upper_bound` are the ones that its price was judged by. They're
  finite, and 0 ≤ `lower_bound` ≤ `upper_bound`.
- At every step, the quoted price is between the prices at the bracket's two ends. The bracket starts at
  volatilities of 0 and 2,000, whose prices are taken to be `lower_bound` and `upper_bound`.
- A volatility is finite and isn't negative.
- Every volatility has passed the service's check that it reprices its quote within the tolerance. That the
  check measures the error correctly is only tested.
- A quote is unconverged only after 100 iterations. That the search finds a volatility when there is one is only tested.
- An unsolved quote has a reason and no volatility.
- Solving always ends and never panics, so it can't lose a batch. That holds even if the formula gives a
  price that isn't a number: the bracket stays as it is, and at worst that quote ends as unconverged.

These are proved of the book:
- Every quote that the service hands to the database, new or fixed, has the solution of its own terms, so
  all of the above is true of it. A batch is one insert, with the terms that were given, in their order.
- Each of those quotes has the `vega` that the service's formula gives for its own terms and volatility. That's 0
  at a volatility of 0, and null without one. It's `firm` exactly when that is at least its `tick`.
- Of the quotes that an upgrade reads, it saves exactly those whose volatility fails the service's check. Each then
  has the solution of its own terms, and keeps its id, terms and tick. The service doesn't listen until that step
  has returned. That the step reads every quote, and is skipped only once it has, is only tested.
- Only `add_all`, `revise`, `remove` and `recheck_after` in src/book.stet are given the book to write to. That rests on
  src/access.stet giving everything else a read-only view. `add_all` inserts once, and `revise` saves once.

These are proved of each mark. Finding its quotes, and passing its position's terms to the formula, are only tested.
- It names only quotes that were found for it, and its volatility is never below the lowest or above the highest
  that it names. Where it falls between them is only tested.
- It's `expired` or `out_of_range` exactly when a quote would be, and is otherwise marked if any quote was found.
- Its price is the formula's at that volatility, or 0 if rounding took that below 0. Its value is price times quantity.
- Its `stale` has each of its quotes that was found to be stale, and no other. Telling which are, and their order,
  is only tested.
- An unmarked position has no numbers and no quotes, and isn't extrapolated.
- `total` is null exactly when a position is unmarked. That it's otherwise the sum of the values is only tested.

These are proved of each `previous`. Finding the quotes to choose from, in the book and in its batch, is only tested.
- It's one of the quotes that were found, of the same option and from an earlier day, with that quote's own numbers.
- Of all such quotes, it's the latest day's, and then the one with the highest id. It's null only if there are none.
- Working it out saves nothing, and leaves the quote beside it as it is.
- Nothing from the book is among the quotes for a script's batch, and `previous_from` is `"batch"` for just those
  batches. Telling a key from a session is only tested.

The proofs stop at the database library. They trust it and Postgres to store what they're handed, and to
keep transactions apart. They don't read SQL, so that `remove` only deletes is tested. Nor do they cover a
migration or another program.

These are checked by the database at each write, whoever makes it:
- Only a solved row has a volatility, only an unsolved one has a reason, and a rejected one has no iterations.
- A row's bounds are in order, and its reason is the one that its dates, price and bounds call for.
- A row has a vega exactly when it has a volatility, and is firm exactly when that is at least its tick.

The database doesn't reprice. So **fix quotes through the service**: an `update` by hand that changes a
quote's terms and passes those checks keeps its old volatility and vega.

These are only tested:
- That the computed prices and bounds are Black-Scholes-Merton's, against 80-digit references and two
  separate pricers.
- That a stored volatility reprices its quote by the exact formula. The service's check allows for its own
  rounding, and the tests reprice quotes that are hard for floats to 100 digits, both new and after an upgrade.
- That an upgrade of a million quotes finishes after it's killed, and when three copies run it at once.
- That `vega` is the formula's slope, against 100-digit references. That covers the vegas that the upgrade gives
  to old quotes, which are worked out in SQL and may differ from the service's in their last digits.
- That a mark's quotes are firm and of its underlying and day, and that it follows the three steps, against a
  plain model on generated books.
- That a mark's `stale` agrees with the `previous` that opening each of its quotes shows, on generated books.
- That a reply of marks sees one moment while quotes are saved, its `stale` included, and that 1,000 positions take
  under two seconds with a million quotes in the book.
- That a `previous` is the book's latest earlier quote, against a plain model after generated adds, fixes and deletes.
- That a batch of 1,000 takes under two seconds with a million quotes in the book, and that batches which are sent
  at once don't make each other start again.
- That a key isn't shown the book's quotes as a `previous`, even by repeating its analyst's batch.
- That "in range" means 1e-100 to 1e100.
- That the formula always gives a number for a quote that's in range. The prover can't follow `ln` or `erfc`.
- That realistic quotes converge, most in under 10 iterations.
- That every well-formed quote is accepted, and reads back as it was saved. After generated adds, fixes,
  deletes and restarts, each row has the terms that were asked for, and reprices by a separate pricer.
- That fixes which race all count, and that a batch is saved whole or not at all, and once if it's retried.
- That an export shows one moment while quotes are fixed, deleted and added, and that one which is cut off
  ends as a broken download.
- Which underlyings get a `'` in an export. No test opens one in a spreadsheet.
- That the rest of the team is served while one analyst has many slow searches, marks or exports.
- That a search can filter and sort by each of a quote's 19 fields, and that quotes with no value come last.
- That a filter is refused just when it asks whether `kind`, `status` or `reason` is a word that it can never be.
- That every route which searches the book refuses the parameters that it doesn't take.
- That each kind of space is refused at an underlying's ends, and that rows which already have one can be read.
- Sign-in, keys and who may reach what, and that no password or token is logged or stored as it was sent.
- That after any starts, an admin can shut out just the analysts and the earlier admins, and that admins
  who are added at once aren't equals. That a start warns about the admin's name only if no working admin has it.
- That no reply depends on another analyst's keys or filters, except that a new filter's id counts
  the team's filters.
