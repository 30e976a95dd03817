#!/usr/bin/env python3
"""Marks 1,000 positions from a book of a million quotes, and checks that it takes under two seconds.
Each of 200 underlyings has 5,000 quotes, all on one day. Ten of them also have the day before's."""
import datetime, json, random, time, urllib.error
from desk import call, run_sql, running_service

TODAY = datetime.date(2027, 3, 1)
rng = random.Random(1)


def position(underlying):
    return {
        "underlying": underlying,
        "kind": rng.choice(["call", "put"]),
        "strike": rng.uniform(50, 149),
        "expiry": str(TODAY + datetime.timedelta(30 * rng.randint(1, 49) + rng.randint(1, 29))),
        "spot": 100,
        "rate": 0.05,
        "quantity": rng.uniform(-1e12, 1e12),
    }


def fill_book():
    """Solving a million would take too long, so these are made up. The volatility is 0.002 of the strike."""
    run_sql(f"""
        insert into quote (underlying, kind, strike, expiry, quoted_on, spot, rate, dividend_yield, price,
          status, volatility, lower_bound, upper_bound, iterations, vega, firm)
        select to_char(number, 'FM000'), 'call', strike, date '{TODAY}' + days, '{TODAY}', 100, 0.05, 0, 10,
          'solved', strike * 0.002, 0, 100, 5, 0.3, true
        from generate_series(0, 199) number, generate_series(30, 1500, 30) days, generate_series(50, 149) strike""")


def add_day_before():
    """Each has the same price as today's, and those with an even id had another spot."""
    run_sql("""
        insert into quote (underlying, kind, strike, expiry, quoted_on, spot, rate, dividend_yield, price,
          status, volatility, lower_bound, upper_bound, iterations, vega, firm)
        select underlying, kind, strike, expiry, quoted_on - 1, 99 + id % 2, rate, dividend_yield, price,
          status, volatility, lower_bound, upper_bound, iterations, vega, firm
        from quote where underlying < '010'""")


def plan_while_small(token):
    """Leaves Postgres with the statistics and plans of a book that has one quote for each underlying."""
    run_sql("alter table quote set (autovacuum_enabled = false)")
    quote = {"kind": "call", "expiry": "2028-02-29", "spot": 100, "rate": 0, "price": 25}
    few = [quote | {"underlying": f"S{i}", "strike": 80 + i, "quoted_on": f"2027-03-0{1 + i}"} for i in range(2)]
    call("/quotes/bulk", token, {"quotes": few})
    run_sql("analyze quote")
    for _ in range(30):
        call("/marks", token, {"on": str(TODAY), "positions": [position("S1") for _ in range(1000)]})


def timed_marks(token, positions):
    began = time.monotonic()
    reply = json.loads(call("/marks", token, {"on": str(TODAY), "positions": positions}))
    seconds = time.monotonic() - began
    print(f"{len(positions)} positions took {seconds:.2f} s")
    assert seconds < 2 and len(reply["marks"]) == len(positions)
    return reply["marks"]


def status_at_size(token, size):
    body = json.dumps({"on": str(TODAY), "positions": [position("007")] * 1000}).encode()
    try:
        call("/marks", token, body.ljust(size))
    except urllib.error.HTTPError as refusal:
        return refusal.code
    return 200


with running_service() as token:
    plan_while_small(token)
    fill_book()
    add_day_before()
    for underlyings in [["007"] * 1000, [f"{i % 200:03}" for i in range(1000)]] * 4:
        positions = [position(underlying) for underlying in underlyings]
        for held, mark in zip(positions, timed_marks(token, positions)):
            assert len(mark["quotes"]) == 4 and not mark["extrapolated"], (held, mark)
            assert abs(mark["volatility"] - held["strike"] * 0.002) < 1e-12, (held, mark)
            stale = [quote for quote in mark["quotes"] if quote % 2 == 0 and held["underlying"] < "010"]
            assert mark["stale"] == stale, (held, mark)

    unquoted = timed_marks(token, [position("\N{BANK}" * 64) for _ in range(1000)])
    assert all(mark["reason"] == "no_firm_quotes" for mark in unquoted)
    assert status_at_size(token, 1 << 20) == 200 and status_at_size(token, (1 << 20) + 1) == 413
