#!/usr/bin/env python3
"""Sends batches of 1,000 to a book of a million quotes, and checks that each has its previous quotes
in under two seconds. Half of the book is ten days of 50,000 options, and the rest is one option."""
import datetime, random
from concurrent.futures import ThreadPoolExecutor
from desk import Service, make_up_quotes, run_sql, timed

TODAY = datetime.date(2027, 3, 1)
rng = random.Random(1)


def day(offset):
    return str(TODAY + datetime.timedelta(offset))


def quote(underlying, offset=0, **changes):
    usual = {"kind": "call", "strike": 100, "expiry": day(300), "spot": 100, "rate": 0.05, "price": 25}
    return usual | {"underlying": underlying, "quoted_on": day(offset)} | changes


def spread_out(offset):
    return quote(f"{rng.randrange(100):03}", offset, strike=rng.randrange(80, 130), expiry=day(30 * rng.randint(1, 10)))


def fill_book():
    """A price is its strike."""
    options = """(
        select to_char(number, 'FM000'), strike, days, ago
        from generate_series(0, 99) number, generate_series(80, 129) strike, generate_series(30, 300, 30) days,
          generate_series(1, 10) ago
        union all select 'DEEP', 100, 300, 1 + number % 1000 from generate_series(1, 500000) number
    ) made (name, strike, days, ago)"""
    make_up_quotes(
        options, underlying="name", strike="strike", expiry=f"date '{TODAY}' + days",
        quoted_on=f"date '{TODAY}' - ago", spot=200, price="strike", upper_bound=200, vega=0.001, firm="false")


def send(admin, quotes, retry_key=None):
    return admin.json("/quotes/bulk", {"quotes": quotes}, retry_key)["quotes"]


def timed_batch(title, admin, quotes, retry_key=None):
    with timed(title, limit=2):
        saved = send(admin, quotes, retry_key)
    assert len(saved) == 1000
    return saved


def plan_while_small(admin):
    """Leaves the service's connections with the plans that Postgres makes for a small book."""
    run_sql("alter table quote set (autovacuum_enabled = false)")
    send(admin, [spread_out(0) for _ in range(60)])
    run_sql("analyze quote")
    for size in [1] * 80 + [1000] * 30:
        send(admin, [spread_out(0) for _ in range(size)])


def check_batches_at_once(admin):
    """A transaction that's run again takes new ids, so a gap would show that batches conflict."""
    batches = [[spread_out(rng.randrange(5)) for _ in range(1000)] for _ in range(16)]
    with ThreadPoolExecutor(8) as pool:
        ids = [saved["id"] for batch in pool.map(lambda quotes: send(admin, quotes), batches) for saved in batch]
    assert max(ids) - min(ids) + 1 == len(ids) == 16000


def check_longest_reply(admin):
    """Each character of this name takes six bytes of JSON, and each number has all its digits."""
    small = 1.2345678901234567e-6
    numbers = {"strike": small, "spot": small * 1.04, "price": small * 1.01, "rate": -small, "dividend_yield": -small}
    quotes = [quote("\x01" * 64, offset, tick=small, **numbers) for offset in range(-1000, 0)]
    send(admin, quotes)
    saved = timed_batch("the longest reply", admin, quotes, "longest")
    assert [later["previous"]["id"] for later in saved[1:]] == [earlier["id"] for earlier in saved[:-1]]
    assert send(admin, quotes, "longest") == saved, "a retry got another reply"


with Service() as service:
    admin = service.sign_in()
    plan_while_small(admin)
    fill_book()

    for saved in timed_batch("1,000 options", admin, [spread_out(0) for _ in range(1000)]):
        assert (saved["previous"]["quoted_on"], saved["previous"]["price"]) == (day(-1), saved["strike"]), saved

    last_of_yesterday = int(run_sql(f"select max(id) from quote where underlying = 'DEEP' and quoted_on = '{day(-1)}'"))
    for saved in timed_batch("one option", admin, [quote("DEEP")] * 1000):
        assert saved["previous"]["id"] == last_of_yesterday, saved

    unquoted = timed_batch("a new strike", admin, [quote("DEEP", strike=101)] * 1000)
    assert all(saved["previous"] is None for saved in unquoted)
    check_batches_at_once(admin)
    check_longest_reply(admin)
