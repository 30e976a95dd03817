#!/usr/bin/env python3
"""Marks 1,000 positions from a book of a million quotes, and checks that it takes under two seconds.
Each of 200 underlyings has 5,000 quotes, all on one day. Ten of them also have the day before's."""
import datetime, json, random
from desk import Service, make_up_quotes, run_sql, timed

TODAY = datetime.date(2027, 3, 1)
rng = random.Random(1)


def position(underlying):
    return {
        "underlying": underlying,
        "kind": rng.choice(["call", "put"]),
        "strike": rng.uniform(50, 149),
        "expiry": str(TODAY + datetime.timedelta(30 * rng.randint(1, 49) + rng.randint(1, 29))),
        "spot": 100,
        "rate": 0.05,
        "quantity": rng.uniform(-1e12, 1e12),
    }


def fill_book():
    """The volatility is 0.002 of the strike."""
    make_up_quotes(
        "generate_series(0, 199) number, generate_series(30, 1500, 30) days, generate_series(50, 149) strike",
        underlying="to_char(number, 'FM000')", strike="strike", expiry=f"date '{TODAY}' + days",
        quoted_on=f"'{TODAY}'", volatility="strike * 0.002")


def add_day_before():
    """Each has the same price as today's, and those with an even id had another spot."""
    make_up_quotes(
        "quote where underlying < '010'",
        underlying="underlying", strike="strike", expiry="expiry", quoted_on="quoted_on - 1",
        spot="99 + id % 2", volatility="volatility")


def plan_while_small(admin):
    """Leaves Postgres with the statistics and plans of a book that has one quote for each underlying."""
    run_sql("alter table quote set (autovacuum_enabled = false)")
    quote = {"kind": "call", "expiry": "2028-02-29", "spot": 100, "rate": 0, "price": 25}
    few = [quote | {"underlying": f"S{i}", "strike": 80 + i, "quoted_on": f"2027-03-0{1 + i}"} for i in range(2)]
    admin.text("/quotes/bulk", {"quotes": few})
    run_sql("analyze quote")
    for _ in range(30):
        admin.text("/marks", {"on": str(TODAY), "positions": [position("S1") for _ in range(1000)]})


def timed_marks(admin, positions):
    with timed(f"{len(positions)} positions", limit=2):
        reply = admin.json("/marks", {"on": str(TODAY), "positions": positions})
    assert len(reply["marks"]) == len(positions)
    return reply["marks"]


def refusal_at_size(admin, size):
    body = json.dumps({"on": str(TODAY), "positions": [position("007")] * 1000}).encode()
    return admin.refusal("/marks", body.ljust(size))


with Service() as service:
    admin = service.sign_in()
    plan_while_small(admin)
    fill_book()
    add_day_before()
    for underlyings in [["007"] * 1000, [f"{i % 200:03}" for i in range(1000)]] * 4:
        positions = [position(underlying) for underlying in underlyings]
        for held, mark in zip(positions, timed_marks(admin, positions)):
            assert len(mark["quotes"]) == 4 and not mark["extrapolated"], (held, mark)
            assert abs(mark["volatility"] - held["strike"] * 0.002) < 1e-12, (held, mark)
            stale = [quote for quote in mark["quotes"] if quote % 2 == 0 and held["underlying"] < "010"]
            assert mark["stale"] == stale, (held, mark)

    unquoted = timed_marks(admin, [position("\N{BANK}" * 64) for _ in range(1000)])
    assert all(mark["reason"] == "no_firm_quotes" for mark in unquoted)
    assert refusal_at_size(admin, 1 << 20) is None and refusal_at_size(admin, (1 << 20) + 1) == 413
