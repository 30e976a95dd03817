# Implied Volatility Desk

An HTTP service that keeps a risk team's option quotes in Postgres, and solves each for its implied
volatility. Options are European, under Black-Scholes-Merton. The search is Newton's method inside a
bracket. **The tolerance is 1e-9 of the quoted price, and the limit is 100 iterations.**

## Running it

    stet build
    export ADMIN_NAME=admin ADMIN_PASSWORD='choose a long password'
    DATABASE_URL=postgres://user:password@localhost/desk tmp/main

It creates its tables and the admin, and listens on 127.0.0.1:8080, or on `HOST` and `PORT`. To try it on
a development database instead, run `kit/bin/with-database tmp/main`. When you deploy it, put it behind
TLS, and list its names in `HOSTS`.

    TOKEN=$(curl -s 127.0.0.1:8080/login --json '{"name": "admin", "password": "choose a long password"}' |
      sed 's/.*"token":"\([^"]*\)".*/\1/')
    desk() { curl -s -H "Authorization: Bearer $TOKEN" "127.0.0.1:8080$@"; }

    desk /quotes --json '{"underlying": "ACME", "kind": "call", "strike": 100, "expiry": "2028-02-29",
      "quoted_on": "2027-03-01", "spot": 100, "rate": 0.05, "price": 1.045}'  # rejected: too cheap
    desk /quotes/1 -X PATCH --json '{"price": 10.4506}'                       # solved: about 0.2
    desk '/quotes.csv?underlying=ACME&status=solved'
    desk /filters --json '{"name": "Stale", "filter": "quoted_on < 2027-03-02", "sort": "-volatility"}'
    desk /filters/1/quotes

## Handing over to a new admin

1. Restart with a new `ADMIN_NAME` and `ADMIN_PASSWORD`. The name must be one that no admin or analyst has,
   or nobody is added.
2. Sign in as the new admin, find the old one's `id` in `GET /analysts`, and send
   `POST /analysts/:id/disable`. Their sessions and keys end, and their quotes stay.
3. Disable any other account in that list whose password the old admin may know.

An admin can disable and enable every analyst and every earlier admin, and gets 403 for themselves or a
later one. Starting again with an earlier admin's name doesn't let them back, raise them or change their
password.

## Quotes

A quote has the fields above, and may have a `dividend_yield`. `kind` is `call` or `put`. Rates and
volatilities are yearly fractions, compounding is continuous, and a year is 365 days. Every well-formed
quote is saved, and comes back with its `id`, `status`, `volatility`, `reason`, `lower_bound`,
`upper_bound` and `iterations`. Only a solved one has a volatility.

An `underlying` can't begin or end with any kind of space, such as a no-break one. If an earlier release
saved one that does, `PATCH` the quote with the right name.

| `status` | `reason` | Meaning |
|-|-|-|
| `solved` | null | The volatility reprices the quote within the tolerance |
| `rejected` | `below_discounted_intrinsic_value` | The price is under `lower_bound` |
| `rejected` | `above_upper_bound` | The price is over `upper_bound`: the discounted spot for a call, or strike for a put |
| `rejected` | `expired` | `expiry` isn't after `quoted_on` |
| `rejected` | `out_of_range` | The discounted spot or strike is outside 1e-100 to 1e100 |
| `unconverged` | `iteration_limit` | No iteration was sure to be within the tolerance, as when the price is too small for floats to tell |

## Routes

| Route | What it does |
|-|-|
| `POST /login`, `POST /logout` | Starts a session from `name` and `password`, or ends it |
| `POST /password` | Takes `password` and `new_password`, and returns a new session |
| `POST /analysts`, `GET /analysts` | Admin only: adds an analyst from `name` and `password`, or lists them |
| `POST /analysts/:id/disable`, `…/enable` | Admin only: shuts out an analyst or an earlier admin, or lets them back |
| `POST /keys` | Takes `label` and `password`, and shows a script's `key` once. Send it as a bearer token |
| `GET /keys`, `DELETE /keys/:id` | Lists or revokes your keys |
| `POST /quotes` | Saves and solves a quote |
| `POST /quotes/bulk` | The same for `{"quotes": […]}`, up to 1,000 and 1 MiB. The only route that takes a key |
| `GET`, `PATCH`, `DELETE /quotes/:id` | Shows a quote, fixes it and solves it again, or deletes it |
| `GET /quotes`, `GET /quotes.csv` | Lists or exports the quotes that match a search |
| `POST /filters` | Saves a search under a `name` |
| `GET /filters`, `DELETE /filters/:id` | Lists or deletes your saved filters |
| `GET /filters/:id/quotes`, `…/quotes.csv` | Lists or exports a saved filter's matches |
| `GET /healthz` | Says that the service is up |

A search has any of `underlying`, `expiry`, `status`, `filter` and `sort`. A `filter` is a condition on a
quote's fields, such as `expiry < 2028-01-01 and (volatility > 0.5 or kind = "put")`. A `sort` lists
fields, with a `-` for descending, and a quote with no value in one comes last either way. Lists of quotes,
filters and keys take a `limit`, and the last page's `next` as `after`. To retry a submission safely,
send the same `Idempotency-Key` header, within a day. If one of its quotes has since been deleted, the
retry gets 409 `already_done`, and saves nothing.

These routes refuse any other parameter, even an empty one, with 400 and its name in `field`. One of their
own that's empty counts as left out.

| Route | Takes |
|-|-|
| `GET /quotes` | `underlying`, `expiry`, `status`, `filter`, `sort`, `limit`, `after` |
| `GET /quotes.csv` | The first five of those |
| `GET /filters/:id/quotes` | `limit`, `after` |
| `GET /filters/:id/quotes.csv` | None |

An export is for spreadsheets, so an underlying that one would alter or run, such as `0700`, `TRUE` or `=X`,
is written with a `'` in front. A program should read the JSON list, `GET /quotes`, which has names as they are.

## What's proved, and what's tested

These are proved of every quote's solution, in terms of the prices and bounds that the service computes:
- An unexpired quote that's in range is rejected exactly when its price is beyond a bound. The reason
  names that bound, and the search is never started.
- A quote is `expired` exactly when `expiry` isn't after `quoted_on`, and `out_of_range` exactly when it
  hasn't expired and isn't in range. Those two have no bounds.
- Any other quote's `lower_bound` and `upper_bound` are the ones that its price was judged by. They're
  finite, and 0 ≤ `lower_bound` ≤ `upper_bound`.
- At every step, the price error is at most 0 at the bracket's low end, and at least 0 at its high end.
  The price at a volatility of 0 is taken to be `lower_bound`.
- A volatility is finite, isn't negative, and reprices its quote within the tolerance, with an estimate of
  the formula's own rounding counted against it. The search checks that on every call, and the proof is
  that no volatility gets past that check.
- A quote is unconverged only after 100 iterations. An unsolved quote has a reason and no volatility.
- Solving always ends and never panics, so it can't lose a batch. That holds even if the formula gives a
  price that isn't a number: the bracket stays as it is, and at worst that quote ends as unconverged.

These are proved of the book:
- Every quote that the service hands to the database, new or fixed, has the solution of its own terms, so
  all of the above is true of it. A batch is one insert, with the terms that were given, in their order.
- Only `add_all`, `revise` and `remove` in src/book.stet are given the book to write to. That rests on
  src/access.stet giving everything else a read-only view. `add_all` inserts once, and `revise` saves once.

The proofs stop at the database library. They trust it and Postgres to store what they're handed, and to
keep transactions apart. They don't read SQL, so that `remove` only deletes is tested. Nor do they cover a
migration or another program.

These are checked by the database at each write, whoever makes it:
- Only a solved row has a volatility, only an unsolved one has a reason, and a rejected one has no iterations.
- A row's bounds are in order, and its reason is the one that its dates, price and bounds call for.

The database doesn't reprice. So **fix quotes through the service**: an `update` by hand that changes a
quote's terms and passes those checks keeps its old volatility.

These are only tested:
- That the computed prices and bounds are Black-Scholes-Merton's, against 80-digit references and two
  separate pricers.
- That the estimate of rounding is large enough, so that a stored volatility reprices its quote by the
  exact formula too. Quotes that are hard for floats are repriced to 100 digits.
- That "in range" means 1e-100 to 1e100.
- That the formula always gives a number for a quote that's in range. The prover can't follow `ln` or `erfc`.
- That realistic quotes converge, most in under 10 iterations.
- That every well-formed quote is accepted, and reads back as it was saved. After generated adds, fixes,
  deletes and restarts, each row has the terms that were asked for, and reprices by a separate pricer.
- That fixes which race all count, and that a batch is saved whole or not at all, and once if it's retried.
- That an export shows one moment while quotes are fixed, deleted and added, and that one which is cut off
  ends as a broken download.
- That the rest of the team is served while one analyst has many slow searches or exports.
- That a search can filter and sort by each of a quote's 16 fields, and that quotes with no value come last.
- That every route which searches the book refuses the parameters that it doesn't take.
- That each kind of space is refused at an underlying's ends, and that rows which already have one can be read.
- Sign-in, keys and who may reach what, and that no password or token is logged or stored as it was sent.
- That after any starts, an admin can shut out just the analysts and the earlier admins, and that admins
  who are added at once aren't equals.
- That no reply depends on another analyst's keys or filters, except that a new filter's id counts
  the team's filters.
