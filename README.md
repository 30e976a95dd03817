# Implied Volatility Desk

A risk team keeps a book of option quotes, and needs the volatility that each quote implies. The desk is an HTTP
service that keeps that book in Postgres and solves each quote as it's saved. It shows a quote beside the same
option's earlier one, so that a stale price stands out, and it marks positions from the quotes that can be trusted.

Options are European, and are priced by Black-Scholes-Merton. The search for a volatility is Newton's method inside
a bracket. **The tolerance is 1e-9 of the quoted price, and the limit is 100 iterations.**

## Running it

These commands build the service and start it on a development database:

    stet build
    export ADMIN_NAME=admin ADMIN_PASSWORD='choose a long password'
    kit/bin/with-database tmp/main

It creates its tables and the admin, and listens on 127.0.0.1:8080. In a second shell, sign in and define `desk`,
which calls the service as the admin. The examples below go on from here, in order, and expect an empty book.

    TOKEN=$(curl -s 127.0.0.1:8080/login --json '{"name": "admin", "password": "choose a long password"}' |
      sed 's/.*"token":"\([^"]*\)".*/\1/')
    desk() { curl -s -H "Authorization: Bearer $TOKEN" "127.0.0.1:8080$@"; }

## Saving and solving quotes

A quote is an option's price on one day. This one is too cheap, so it's saved as `rejected`. The second command
fixes its price, and it's then `solved` at a volatility of about 0.2.

    desk /quotes --json '{"underlying": "ACME", "kind": "call", "strike": 100, "expiry": "2028-02-29",
      "quoted_on": "2027-03-01", "spot": 100, "rate": 0.05, "price": 1.045}'
    desk /quotes/1 -X PATCH --json '{"price": 10.4506}'

You send these fields. Rates and volatilities are yearly fractions, compounding is continuous, and a year is 365 days.

| Field | Meaning |
|-|-|
| `underlying` | The name of what the option is on. It has 1 to 64 characters, and no kind of space at either end |
| `kind` | `call` or `put` |
| `strike`, `expiry` | The option's strike, which is above 0, and the day that it expires |
| `quoted_on`, `price` | The day of the quote, and the option's price on that day |
| `spot` | The underlying's price on that day, which is above 0 |
| `rate`, `dividend_yield` | The interest rate, and the underlying's yield, which is 0 if you leave it out |
| `tick` | The step that the price is rounded to, which is above 0. It has no part in solving the quote |

Every well-formed quote is saved, and comes back with these fields as well:

| Field | Meaning |
|-|-|
| `id` | The quote's number in the book |
| `status`, `reason` | Whether it was solved, and if not, why, as the next table shows |
| `volatility` | The implied volatility, which only a solved quote has |
| `lower_bound`, `upper_bound` | The no-arbitrage bounds on its price |
| `iterations` | How many steps the search took |
| `vega` | The price's slope at its volatility, per point (0.01). It's 0 at a volatility of 0, and null without one |
| `firm` | Whether `vega` is at least `tick` |

| `status` | `reason` | Meaning |
|-|-|-|
| `solved` | null | The volatility reprices the quote within the tolerance |
| `rejected` | `below_discounted_intrinsic_value` | The price is under `lower_bound` |
| `rejected` | `above_upper_bound` | The price is over `upper_bound`: the discounted spot for a call, or strike for a put |
| `rejected` | `expired` | `expiry` isn't after `quoted_on` |
| `rejected` | `out_of_range` | The discounted spot or strike is outside 1e-100 to 1e100 |
| `unconverged` | `iteration_limit` | No iteration was sure to be within the tolerance, as when the price is too small for floats to tell |

A rounded price may say little about volatility. A quote is *firm* if one point of volatility moves its price by a
tick or more, and only firm quotes are used to mark positions. **`tick` is a guess unless it's given.** It's then
0.01, however many digits the price has. If the price was really rounded to 0.05, the quote may be called firm when
it shouldn't be, and if to 0.0001, a good one may be left out.

A pricing script sends its quotes in batches. This one saves quotes 2, 3 and 4, of which the first two are firm:

    zed='"underlying": "ZED", "expiry": "2028-02-29", "spot": 100, "rate": 0.05'
    quote="$zed"', "quoted_on": "2027-03-01"'
    desk /quotes/bulk --json '{"quotes": [
      {'"$quote"', "kind": "call", "strike": 100, "price": 10.4506, "tick": 0.0001},
      {'"$quote"', "kind": "put", "strike": 80, "price": 2.5604, "tick": 0.0001},
      {'"$quote"', "kind": "call", "strike": 200, "price": 0.01}]}'

To retry a quote or a batch safely, send the same `Idempotency-Key` header within a day, and you get the first reply
again. Three kinds of repeat get 409 instead, and save nothing:

- The idempotency key was used for a different request. The code is `key_reused`.
- One of the quotes that the request saved has since been deleted. The code is `already_done`.
- A script's key repeats a batch that its analyst sent while signed in, whose reply may show the book.

## Spotting a stale price

A quote that you save, open or fix, alone or in a batch, comes back with `previous`. That's the same option's quote
from an earlier day, or null if there's none. Here ACME's spot is up 3 a day later, and its price isn't:

    desk /quotes --json '{"underlying": "ACME", "kind": "call", "strike": 100, "expiry": "2028-02-29",
      "quoted_on": "2027-03-02", "spot": 103, "rate": 0.05, "price": 10.4506}'

It's `solved` and `firm`, but the price is yesterday's, and the volatility has dropped to make up for that. In part,
and with its numbers rounded, the reply is:

    {"id": 5, "quoted_on": "2027-03-02", "spot": 103, "price": 10.4506, "volatility": 0.1439,
     "previous": {"id": 1, "quoted_on": "2027-03-01", "spot": 100, "price": 10.4506, "volatility": 0.2}}

The desk calls a quote *stale* if its `previous` has exactly the same `price` and a different `spot`. **That can flag
a price which rightly stayed put, and it misses a stale one whose spot didn't move either.**

- The same option has the same `underlying`, `kind`, `strike` and `expiry`. Of its quotes with an earlier
  `quoted_on`, the latest day's is shown, and of those the one with the highest id.
- That one counts whoever saved it, even in the same batch, and whatever its status. If it wasn't solved, its
  `volatility` is null.
- `previous` isn't saved, so opening a quote shows what the book has now. A retry repeats its first reply.
- You can't send it, or filter or sort by it, and lists, exports and marks don't have it.

**A script's key can't read the book, so its `previous` comes only from the batch that it sent.** There, null
doesn't mean that the book has no earlier quote, and the book may have a later one than is shown. An analyst who opens
that quote sees the book's. Beside `quotes`, a batch's reply has `previous_from`, which is `"batch"` if only that
batch was looked at, and `"book"` otherwise. An analyst who repeats their key's batch gets its first reply, with
`"batch"`.

## Marking positions

A position is a `quantity` of an option, from -1e12 to 1e12. It also has the fields that you send for a quote, apart
from `quoted_on`, `price` and `tick`. To mark some, send them with the day whose quotes should be used:

    desk /marks --json '{"on": "2027-03-01", "positions": [
      {'"$zed"', "kind": "call", "strike": 100, "quantity": 10},
      {'"$zed"', "kind": "put", "strike": 90, "quantity": -5}]}'

Nothing is saved. With its numbers rounded, the reply is:

    {"marks": [
      {"volatility": 0.2, "price": 10.4506, "value": 104.506, "quotes": [2], "stale": [],
       "extrapolated": false, "reason": null},
      {"volatility": 0.25, "price": 3.7514, "value": -18.757, "quotes": [2, 3], "stale": [],
       "extrapolated": false, "reason": null}],
     "total": 85.749}

A position's volatility comes only from the firm quotes of its underlying whose `quoted_on` is `on`, in three steps:

1. Of those that share an expiry and strike, one counts. It's out of the money if any is, which means a put
   struck below its own spot, or a call at or above. After that, the highest id wins.
2. At one expiry, the quote at the position's strike is used. Otherwise the volatility goes linearly by strike
   between the nearest below and above. Beyond them all, it's the nearest one's.
3. The position's own expiry is used if it has such quotes. Otherwise step 2 is applied to the nearest earlier
   and later ones, and total variance (volatility squared, times days to expiry) goes linearly by days between
   them. Beyond them all, the volatility is the nearest one's.

`price` is at that volatility, on the position's own terms as of `on`, and `value` is price times quantity.
`quotes` has the ids that were used, and `extrapolated` is true if step 2 or 3 went beyond them all. `stale` has
those of `quotes` that are stale, in the same order, so a mark from quote 5 has `"stale": [5]`. It's only a warning,
and those quotes are still used.

A position that can't be marked has null numbers, empty `quotes` and `stale`, and a `reason`. That's `expired` or
`out_of_range`, as for a quote, or else `no_firm_quotes`. The others are still marked, but `total` is null.

## Searching and exporting

These commands list ZED's firm quotes and export ACME's solved ones. Then they save a search, and run it.

    desk '/quotes?underlying=ZED&filter=firm%3Dtrue'
    desk '/quotes.csv?underlying=ACME&status=solved'
    desk /filters --json '{"name": "High volatility", "filter": "volatility > 0.21", "sort": "-volatility"}'
    desk /filters/1/quotes

A search has any of `underlying`, `expiry`, `status`, `filter` and `sort`. A `filter` is a condition on a
quote's fields, such as `expiry < 2028-01-01 and (volatility > 0.5 or kind = "put")`. A `sort` lists
fields, with a `-` for descending, and a quote with no value in one comes last either way. Lists of quotes,
filters and keys take a `limit`, and the last page's `next` as `after`.

A slip in a search gets 400, so that it can't pass for an answer. A `filter` is refused, and the word is named, if it
compares `kind`, `status` or `reason` by `=`, `!=`, `in` or `not in` with a word that the field can never have, as in
`status = "Rejected"`. The routes below refuse any parameter but their own, even an empty one, with its name in
`field`. One of their own that's empty counts as left out.

| Route | Takes |
|-|-|
| `GET /quotes` | `underlying`, `expiry`, `status`, `filter`, `sort`, `limit`, `after` |
| `GET /quotes.csv` | The first five of those |
| `GET /filters/:id/quotes` | `limit`, `after` |
| `GET /filters/:id/quotes.csv`, `POST /marks` | None |

An export has a column for each of a quote's 19 fields, and ends with `tick`, `vega` and `firm`. It's for
spreadsheets, so an underlying that one would alter or run, such as `0700`, `TRUE` or `=X`, is written with a `'` in
front. So is one that has a digit from 0 to 9, and whose letters, taken together and in any case, are an English
month's name, its first three letters or `Sept`, as in `DEC27` or `1-Sept`. A program should read the JSON list,
`GET /quotes`, which has names as they are.

## Routes

The team shares one book, so any analyst may read, fix or delete any quote. An admin adds each analyst, and an
analyst makes keys for their pricing scripts. A session's token or a key is sent as a bearer token.

| Route | What it does |
|-|-|
| `POST /login`, `POST /logout` | Starts a session from `name` and `password`, or ends it |
| `POST /password` | Takes `password` and `new_password`, and returns a new session |
| `POST /analysts`, `GET /analysts` | Admin only: adds an analyst from `name` and `password`, or lists them |
| `POST /analysts/:id/disable`, `…/enable` | Admin only: shuts out an analyst or an earlier admin, or lets them back |
| `POST /keys` | Takes `label` and `password`, and shows a script's `key` once |
| `GET /keys`, `DELETE /keys/:id` | Lists or revokes your keys |
| `POST /quotes` | Saves and solves a quote |
| `POST /quotes/bulk` | Does the same for up to 1,000 quotes, in 1 MiB. It's the only route that takes a key |
| `GET`, `PATCH`, `DELETE /quotes/:id` | Shows a quote, fixes it and solves it again, or deletes it |
| `GET /quotes`, `GET /quotes.csv` | Lists or exports the quotes that match a search |
| `POST /marks` | Marks up to 1,000 positions, in 1 MiB. It counts as one of your searches |
| `POST /filters` | Saves a search under a `name` |
| `GET /filters`, `DELETE /filters/:id` | Lists or deletes your saved filters |
| `GET /filters/:id/quotes`, `…/quotes.csv` | Lists or exports a saved filter's matches |
| `GET /healthz` | Says that the service is up |

## Running it for a team

Set `DATABASE_URL` to your own database, as in `postgres://user:password@localhost/desk`, and run the program by
itself. `HOST` and `PORT` say where it listens. Put it behind TLS, and list its names in `HOSTS`.

### Upgrading

The first start on an earlier release's database checks every saved volatility before it answers anyone. If it
can't be sure that one reprices its quote within the tolerance, that quote gets the solution, `vega` and `firm` that
saving it anew would give, and may end up `unconverged`. Ids, terms, ticks and all other quotes stay as they are. If
that start is interrupted, the next one finishes the job, and later ones skip it. A million quotes take under half
a minute, or about five minutes if every one has to be solved again. Coming from a release without `previous`, it
also builds an index, which takes a few seconds more.

**From a release without `vega`,** stop the old copies of the service first. This one works out the vega of each
saved quote before it serves, which takes about a minute for a million, and gives each a `tick` of 0.01. The old
release can't start on that database again. A copy that's left running can't save a solved quote, and a fix through
it would leave that quote's old vega, beside a volatility that hasn't been checked.

An earlier release may have saved two things that are now refused. A quote whose `underlying` has a space at one end,
such as a no-break one, can still be read, but a fix to it has to give the right name too. A filter with a word that
its field can never have is still listed and can be deleted, but running it gets 400.

### Handing over to a new admin

1. Restart with a new `ADMIN_NAME` and `ADMIN_PASSWORD`. The name must be one that no admin or analyst has,
   or nobody is added. A start warns you if no working admin has that name.
2. Sign in as the new admin, find the old one's `id` in `GET /analysts`, and send
   `POST /analysts/:id/disable`. Their sessions and keys end, and their quotes stay.
3. Disable any other account in that list whose password the old admin may know.

An admin can disable and enable every analyst and every earlier admin, and gets 403 for themselves or a
later one. Starting again with an earlier admin's name doesn't let them back, raise them or change their
password.

## Known limits

- An export that its client drops can go on running in Postgres for some seconds.
- Only English months are taken for dates, so a spreadsheet in another language may still turn `OKT27` into one.
- The database doesn't reprice, so **fix quotes through the service**. An `update` by hand that changes a quote's
  terms, and passes the database's checks, keeps its old volatility and vega.

## What's proved, and what's only tested

`stet prove --thorough` checks the proofs, and `stet test --thorough --scripts` runs the tests. The proofs are in terms
of the prices and bounds that the service computes, and they stop at the database library. They trust it and Postgres
to store what they're handed, and to keep transactions apart. They don't read SQL, or cover a migration or another
program.

### Solving a quote

These are proved:
- A quote is `expired` exactly when `expiry` isn't after `quoted_on`, and `out_of_range` exactly when it
  hasn't expired and isn't in range. Those two have no bounds.
- Any other quote is rejected exactly when its price is beyond a bound. The reason names that bound, and the search
  is never started. The bounds that it shows are the ones that it was judged by. They're finite, and
  0 ≤ `lower_bound` ≤ `upper_bound`.
- At every step, the quoted price is between the prices at the bracket's two ends. The prices at volatilities of 0 and
  2,000, where it starts, are taken to be `lower_bound` and `upper_bound`.
- A volatility is finite, isn't negative, and has passed the service's check that it reprices its quote within the
  tolerance.
- An unsolved quote has a reason and no volatility, and it's unconverged only after 100 iterations.
- Solving always ends and never panics, even if the formula gives a price that isn't a number.

These are only tested:
- The computed prices, bounds and vegas are Black-Scholes-Merton's. They're compared with references of 80 and 100
  digits, and with separate pricers.
- The service's check allows enough for its own rounding, so a stored volatility reprices its quote by the exact
  formula. The tests reprice quotes that are hard for floats to 100 digits.
- "In range" means 1e-100 to 1e100, and there the formula always gives a number. The prover can't follow `ln` or `erfc`.
- The search finds a volatility unless the price is too small for floats to vouch for one. Realistic quotes converge,
  most in under 10 iterations.

### Saving quotes

These are proved:
- Every quote that the service hands to the database, new or fixed, has the solution of its own terms. A batch is
  one insert, with the terms that were given, in their order, and a fix is one save.
- Each of those quotes has the `vega` that the service's formula gives for its own terms and volatility. That's 0
  at a volatility of 0, and null without one. It's `firm` exactly when that is at least its `tick`.
- Only `add_all`, `revise`, `remove` and `recheck_after` in src/book.stet are given the book to write to. That rests on
  src/access.stet giving everything else a read-only view.

The database checks these at each write, whoever makes it:
- Only a solved row has a volatility, only an unsolved one has a reason, and a rejected one has no iterations.
- A row's bounds are in order, and its reason is the one that its dates, price and bounds call for.
- A row has a vega exactly when it has a volatility, and is firm exactly when that is at least its tick.

These are only tested:
- Every well-formed quote is accepted and reads back as it was saved, and `remove` only deletes. After generated adds,
  fixes, deletes and restarts, each row has the terms that were asked for, and reprices by a separate pricer.
- Each kind of space is refused at an underlying's ends.
- Fixes that race all count. A batch is saved whole or not at all, and once if it's retried.

### Previous quotes

These are proved:
- A `previous` is one of the quotes that were found, of the same option and from an earlier day, with that quote's own
  numbers. Of all such quotes, it's the latest day's, and then the one with the highest id. It's null only if there
  are none.
- Working it out saves nothing, and leaves the quote beside it as it is.
- Nothing from the book is among the quotes that are found for a script's batch, and `previous_from` is `"batch"` for
  just those batches.

These are only tested:
- The right quotes are found, in the book and in a batch. They're compared with a plain model after generated adds,
  fixes and deletes.
- The service tells a key from a session, and doesn't show it the book's quotes even if it repeats its analyst's batch.
- A batch of 1,000 takes under two seconds with a million quotes in the book, and batches that are sent at once don't
  make each other start again.

### Marks

These are proved:
- A position is `expired` or `out_of_range` exactly when a quote would be, and is otherwise marked if any quote was
  found for it. An unmarked one has no numbers and no quotes, and isn't extrapolated.
- A mark names only quotes that were found for it, and its volatility is never below the lowest or above the highest
  that it names.
- Its price is the formula's at that volatility, or 0 if rounding took that below 0. Its value is price times quantity.
- Its `stale` has each of its quotes that was found to be stale, and no other.
- `total` is null exactly when a position is unmarked.

These are only tested:
- The quotes that are found are firm and of the position's underlying and day, the volatility follows the three steps,
  and the formula is given the position's own terms. They're compared with a plain model on generated books.
- The quotes in `stale`, and their order, agree with the `previous` that opening each quote shows.
- `total` is the sum of the values.
- A reply sees one moment while quotes are saved, and so does its `stale`.
- Marking 1,000 positions takes under two seconds with a million quotes in the book.

### Searches and exports

These are only tested:
- A search can filter and sort by each of a quote's 19 fields, and quotes with no value come last.
- Every route that searches the book refuses the parameters that it doesn't take. A filter is refused for a word just
  when it asks whether `kind`, `status` or `reason` is one that it can never be.
- An export shows one moment while quotes are fixed, deleted and added, and one that's cut off ends as a broken download.
- The right underlyings get a `'` in an export. No test opens one in a spreadsheet.
- The rest of the team is served while one analyst has many slow searches, marks or exports.

### Accounts and keys

These are only tested:
- Sessions and keys reach just what they should, and no password or token is logged or stored as it was sent.
- After any starts, an admin can shut out just the analysts and the earlier admins, and admins who are added at once
  aren't equals. A start warns about the admin's name only if no working admin has it.
- No reply depends on another analyst's keys or filters, except that a new filter's id counts the team's filters.

### Upgrades

These are proved:
- Of the quotes that an upgrade reads, it saves exactly those whose volatility fails the service's check. Each then
  has the solution of its own terms, and keeps its id, terms and tick.
- The service doesn't listen until that step has returned.

These are only tested, from the releases that src/releases.tests lists:
- That step reads every quote, and is skipped only once it has. Afterwards each volatility reprices by the exact formula.
- An upgrade of a million quotes finishes after it's killed, and when three copies run it at once.
- The vegas that old quotes are given agree with 100-digit references. They're worked out in SQL, and may differ from
  the service's in their last digits.
- Old quotes and filters can still be read, even with a name or a word that's now refused.
