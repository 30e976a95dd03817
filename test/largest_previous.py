#!/usr/bin/env python3
"""Sends batches of 1,000 to a book of a million quotes, and checks that each has its previous quotes
in under two seconds. Half of the book is ten days of 50,000 options, and the rest is one option."""
import datetime, json, random, time
from concurrent.futures import ThreadPoolExecutor
from desk import call, run_sql, running_service

TODAY = datetime.date(2027, 3, 1)
rng = random.Random(1)


def day(offset):
    return str(TODAY + datetime.timedelta(offset))


def quote(underlying, offset=0, **changes):
    usual = {"kind": "call", "strike": 100, "expiry": day(300), "spot": 100, "rate": 0.05, "price": 25}
    return usual | {"underlying": underlying, "quoted_on": day(offset)} | changes


def spread_out(offset):
    return quote(f"{rng.randrange(100):03}", offset, strike=rng.randrange(80, 130), expiry=day(30 * rng.randint(1, 10)))


def fill_book():
    """Solving a million would take too long, so these are made up. A price is its strike."""
    run_sql(f"""
        insert into quote (underlying, kind, strike, expiry, quoted_on, spot, rate, dividend_yield, price,
          status, volatility, lower_bound, upper_bound, iterations, vega, firm)
        select name, 'call', strike, date '{TODAY}' + days, date '{TODAY}' - ago, 200, 0.05, 0, strike,
          'solved', 0.2, 0, 200, 5, 0.001, false
        from (
          select to_char(number, 'FM000'), strike, days, ago
          from generate_series(0, 99) number, generate_series(80, 129) strike, generate_series(30, 300, 30) days,
            generate_series(1, 10) ago
          union all select 'DEEP', 100, 300, 1 + number % 1000 from generate_series(1, 500000) number
        ) made (name, strike, days, ago)""")


def send(token, quotes, retry_key=None):
    return json.loads(call("/quotes/bulk", token, {"quotes": quotes}, retry_key))["quotes"]


def timed(title, token, quotes, retry_key=None):
    began = time.monotonic()
    saved = send(token, quotes, retry_key)
    seconds = time.monotonic() - began
    print(f"{title} took {seconds:.2f} s")
    assert seconds < 2 and len(saved) == 1000
    return saved


def plan_while_small(token):
    """Leaves the service's connections with the plans that Postgres makes for a small book."""
    run_sql("alter table quote set (autovacuum_enabled = false)")
    send(token, [spread_out(0) for _ in range(60)])
    run_sql("analyze quote")
    for size in [1] * 80 + [1000] * 30:
        send(token, [spread_out(0) for _ in range(size)])


def check_batches_at_once(token):
    """A transaction that's run again takes new ids, so a gap would show that batches conflict."""
    batches = [[spread_out(rng.randrange(5)) for _ in range(1000)] for _ in range(16)]
    with ThreadPoolExecutor(8) as pool:
        ids = [saved["id"] for batch in pool.map(lambda quotes: send(token, quotes), batches) for saved in batch]
    assert max(ids) - min(ids) + 1 == len(ids) == 16000


def check_longest_reply(token):
    """Each character of this name takes six bytes of JSON, and each number has all its digits."""
    small = 1.2345678901234567e-6
    numbers = {"strike": small, "spot": small * 1.04, "price": small * 1.01, "rate": -small, "dividend_yield": -small}
    quotes = [quote("\x01" * 64, offset, tick=small, **numbers) for offset in range(-1000, 0)]
    send(token, quotes)
    saved = timed("the longest reply", token, quotes, "longest")
    assert [later["previous"]["id"] for later in saved[1:]] == [earlier["id"] for earlier in saved[:-1]]
    assert send(token, quotes, "longest") == saved, "a retry got another reply"


with running_service() as token:
    plan_while_small(token)
    fill_book()

    for saved in timed("1,000 options", token, [spread_out(0) for _ in range(1000)]):
        assert (saved["previous"]["quoted_on"], saved["previous"]["price"]) == (day(-1), saved["strike"]), saved

    last_of_yesterday = int(run_sql(f"select max(id) from quote where underlying = 'DEEP' and quoted_on = '{day(-1)}'"))
    for saved in timed("one option", token, [quote("DEEP")] * 1000):
        assert saved["previous"]["id"] == last_of_yesterday, saved

    unquoted = timed("a new strike", token, [quote("DEEP", strike=101)] * 1000)
    assert all(saved["previous"] is None for saved in unquoted)
    check_batches_at_once(token)
    check_longest_reply(token)
