# Reviews

## 2027-01-07, at f07774c

**No bug found.** These were tried on the running service:
- 30,000 generated quotes, many at a bound or rounded to a cent. Each stored volatility reprices to the tolerance by
  a 100-digit pricer, and each price that was rejected as too cheap really is.
- 2,000 random saves, batches, fixes, deletes and marks, against a separate model of `previous` and the three steps.
- Extreme numbers and dates, odd names, odd filters, repeated parameters, and paging by every field in both directions.
- A stranger, a key and a disabled analyst, another analyst's filter, and a handover to a new admin.
- Retries across keys and sessions, 16 copies of one batch at once, 64 callers saving at once, and the longest reply
  with ids of 8 digits. After a `kill -9` amid 100 batches, retrying them all saved each whole and once.
- A million quotes: 1,000 marks or a batch took about 0.1 s, and an export 7 s. One analyst's 300 slow searches didn't
  hold up another.

Not counted: 1,000 marks took up to 4 s on 30,000 quotes, after I had emptied a large book by hand, turned off
autovacuum and refilled it. It didn't happen on any of about 20 small books that grew in a new database.

The upgrade from an earlier release wasn't tried.

### For the owner to decide
README.md or NOTES.md names each of these, so they aren't bugs. I saw each one, and each could hurt a user.

1. **A script gets a missing or an older `previous`, and the reply doesn't say so.** An analyst saves an option on
   03-04. A key then sends it on 03-01 and 03-05 in one batch. The last one's `previous` is 03-01's, where the ticket
   asks for 03-04's, and sent alone it would be null. So a script that sends one day at a time never sees a stale
   price. An analyst who repeats the key's batch under its idempotency key gets that same reply. May a key see the
   book? That's the open question in NOTES.md.
2. **A stale price still marks positions.** In the ticket's case 1, a position on 03-02 is marked at 0.1439 from the
   stale quote, where the day before had 0.2000, and the mark has no warning. Should it have one?
3. **Batches that are sent at once can miss each other.** With 1,000 options for 03-01 in one and for 03-02 in the
   other, 5 tries of 10 gave 03-02 a null `previous`, though 03-01's quotes had the lower ids. Opening the quote
   goes by the book as it is. Is that enough for someone who loads several days in parallel?
4. **The default `tick` leaves out good quotes on a low-priced underlying.** A one-year call with spot and strike 1.1,
   rate 0.05 and price 0.0621 has a vega of 0.003. So it isn't firm, its position gets `no_firm_quotes`, and `total`
   is null. With a `tick` of 0.0001 it's marked. Should `tick` be required?
5. **A cent at the money on a large index is `unconverged`.** That's a two-day call with spot and strike 6000, rate 0
   and price 0.01. Its reason is `iteration_limit`, which doesn't tell a trader that the price is too small. Should
   the tolerance have a floor, or the reason say so?
6. **Any analyst can fix or delete any quote, and no history is kept.** That changes a past day's marks and other
   quotes' `previous`, and the old numbers can't be got back. Is that wanted in a risk team's book?
