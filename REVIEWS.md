# Reviews

## 2027-01-07, at f07774c

**No bug found.** These were tried on the running service:
- 30,000 generated quotes, many at a bound or rounded to a cent. Each stored volatility reprices to the tolerance by
  a 100-digit pricer, and each price that was rejected as too cheap really is.
- 2,000 random saves, batches, fixes, deletes and marks, against a separate model of `previous` and the three steps.
- Extreme numbers and dates, odd names, odd filters, repeated parameters, and paging by every field in both directions.
- A stranger, a key and a disabled analyst, another analyst's filter, and a handover to a new admin.
- Retries across keys and sessions, 16 copies of one batch at once, 64 callers saving at once, and the longest reply
  with ids of 8 digits. After a `kill -9` amid 100 batches, retrying them all saved each whole and once.
- A million quotes: 1,000 marks or a batch took about 0.1 s, and an export 7 s. One analyst's 300 slow searches didn't
  hold up another.

Not counted: 1,000 marks took up to 4 s on 30,000 quotes, after I had emptied a large book by hand, turned off
autovacuum and refilled it. It didn't happen on any of about 20 small books that grew in a new database.

The upgrade from an earlier release wasn't tried.

### For the owner to decide
README.md or NOTES.md names each of these, so they aren't bugs. I saw each one, and each could hurt a user.

1. **A script gets a missing or an older `previous`, and the reply doesn't say so.** An analyst saves an option on
   03-04. A key then sends it on 03-01 and 03-05 in one batch. The last one's `previous` is 03-01's, where the ticket
   asks for 03-04's, and sent alone it would be null. So a script that sends one day at a time never sees a stale
   price. An analyst who repeats the key's batch under its idempotency key gets that same reply. May a key see the
   book? That's the open question in NOTES.md.
2. **A stale price still marks positions.** In the ticket's case 1, a position on 03-02 is marked at 0.1439 from the
   stale quote, where the day before had 0.2000, and the mark has no warning. Should it have one?
3. **Batches that are sent at once can miss each other.** With 1,000 options for 03-01 in one and for 03-02 in the
   other, 5 tries of 10 gave 03-02 a null `previous`, though 03-01's quotes had the lower ids. Opening the quote
   goes by the book as it is. Is that enough for someone who loads several days in parallel?
4. **The default `tick` leaves out good quotes on a low-priced underlying.** A one-year call with spot and strike 1.1,
   rate 0.05 and price 0.0621 has a vega of 0.003. So it isn't firm, its position gets `no_firm_quotes`, and `total`
   is null. With a `tick` of 0.0001 it's marked. Should `tick` be required?
5. **A cent at the money on a large index is `unconverged`.** That's a two-day call with spot and strike 6000, rate 0
   and price 0.01. Its reason is `iteration_limit`, which doesn't tell a trader that the price is too small. Should
   the tolerance have a floor, or the reason say so?
6. **Any analyst can fix or delete any quote, and no history is kept.** That changes a past day's marks and other
   quotes' `previous`, and the old numbers can't be got back. Is that wanted in a risk team's book?

## 2027-01-07, at 8eddf44

**Two bugs found, both narrow.** This review looked where the one above didn't.

### Bugs
1. **An upgraded book keeps volatilities that don't reprice their quotes.** With the first release (e579568), save
   these two calls, quoted on 2027-03-01 with a rate of 0. Then start today's release on that database, and open them.

   | Spot | Strike | Expiry | Price | Today's release shows | Repricing error, as a share of the price | Saved anew, it's |
   |-|-|-|-|-|-|-|
   | 100000.01 | 100000 | 2028-02-29 | 0.01 | `solved` at 2.04e-8 | 1.8e-8 | `solved` at 0 |
   | 100 | 100 | 2028-01-28 | 2.1316282072803006e-14 | `solved` at 3.45e-16, and `firm` | 0.38 | `unconverged` |

   The right answers are in the last column. SPEC.md and rule 3 of NOTES.md say that a stored volatility reprices its
   quote within the tolerance, which is 1e-9, and README.md's section on upgrading makes no exception. The errors are
   by the 100-digit pricer in test/exact_prices.py. `POST /marks` also marks a position from the second quote, where
   it should say `no_firm_quotes`. A `PATCH` of `{}` corrects either quote, but nothing says which ones need it.

   It takes a book from before 92329a4, and a price that's hard for floats: none of 1,000 ordinary quotes in cents
   missed. The ticket for marks said that a saved quote's status and volatility don't change, so whoever fixes this
   has to weigh that against rule 3.
2. **An export doesn't protect an underlying that looks like a date.** Save a quote on `DEC27` or `MAR12`, as a
   futures month might be named, and ask for `GET /quotes.csv`. The cell should be `'DEC27`, since README.md says that
   an underlying which a spreadsheet would alter "is written with a `'` in front". It's plain `DEC27`. So are `SEP2`,
   `Mar-27` and `DEC 27`, while `0700`, `1E5` and `3-4` get their `'`. I saw the cells, but had no spreadsheet to open
   them in. That such a code is read as a date is from `stet doc csv.Writer.for_people`, whose example is `MAR12`.

### Also tried, with nothing wrong
- Upgrades from e579568 and be9dab5, with their sessions, keys, saved filters, extreme quotes and retries. An upgrade
  of 200,000 quotes that was killed three times and then run by two copies at once, and a handover from the old admin.
- Two copies on one database: 20 callers saving and fixing while batches arrived, one idempotency key at both, and an
  analyst shut out at one and tried at the other.
- Database connections cut amid 80 batches, whose retries saved each once. Cut amid an export, they broke the
  download, also over HTTP/1.0.
- The slow marks that the review above saw once. I couldn't bring them back: 1,000 took about 0.1 s on three shapes of
  growing book with stale statistics, and on a million quotes over 250 days, mostly of one underlying.
- Filters with numbers and dates at their limits, odd saved filters, odd fixes, and a run of wrong passwords.

Not counted: an export that its client drops can go on running in Postgres for some seconds after its turn has ended.
One analyst who asked for a filter of 130 `like`s and hung up, three to ten times a second, had about 50 queries running
on 1.6 million quotes, though the service has 16 connections and Postgres allowed 100. Others were still answered within
a second. It didn't happen with a plain export, or with searches.

The six questions above are still open, and I have none to add.
