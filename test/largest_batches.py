#!/usr/bin/env python3
"""Has several scripts send the largest batches to the built service at once, and then checks every
exported quote against a pricer that shares no code with it."""
import csv, datetime, io, json, math, random
from concurrent.futures import ThreadPoolExecutor
from desk import PASSWORD, Client, Service

BATCHES, BATCH_SIZE = 20, 1000
TODAY = datetime.date(2027, 3, 1)


def normal(x):
    return math.erfc(-x / math.sqrt(2)) / 2


def black_scholes(quote, volatility):
    years = (datetime.date.fromisoformat(quote["expiry"]) - TODAY).days / 365
    spot = quote["spot"] * math.exp(-quote["dividend_yield"] * years)
    strike = quote["strike"] * math.exp(-quote["rate"] * years)
    sign = 1 if quote["kind"] == "call" else -1
    if volatility == 0:
        return max(sign * (spot - strike), 0)
    deviation = volatility * math.sqrt(years)
    d1 = math.log(spot / strike) / deviation + deviation / 2
    return sign * (spot * normal(sign * d1) - strike * normal(sign * (d1 - deviation)))


def random_quote(rng):
    """Returns a quote with the longest underlying, and the reason that it should be given, if any."""
    spot = 10 ** rng.uniform(-1, 5)
    quote = {
        "underlying": "\N{BANK}" * 64,
        "kind": rng.choice(["call", "put"]),
        "strike": spot * math.exp(rng.gauss(0, 0.3)),
        "expiry": str(TODAY + datetime.timedelta(int(10 ** rng.uniform(0, 3.6)))),
        "quoted_on": str(TODAY),
        "spot": spot,
        "rate": rng.uniform(-0.01, 0.1),
        "dividend_yield": rng.uniform(0, 0.05),
    }
    lower, upper = black_scholes(quote, 0), black_scholes(quote, 1e6)
    fair = max(black_scholes(quote, rng.uniform(0.03, 2)), lower + spot * 1e-12)
    quote["price"], reason = rng.choice(
        [(fair, "")] * 8
        + [(lower - spot * 1e-9, "below_discounted_intrinsic_value")]
        + [(upper + spot * 1e-9, "above_upper_bound")]
    )
    return quote, reason


def submit(script, number):
    rng = random.Random(number)
    made = [random_quote(rng) for _ in range(BATCH_SIZE)]
    body = {"quotes": [quote for quote, _ in made]}
    reply = script.text("/quotes/bulk", body, f"batch {number}")
    assert script.text("/quotes/bulk", body, f"batch {number}") == reply, "a retry got another reply"
    return {saved["id"]: sent for saved, sent in zip(json.loads(reply)["quotes"], made)}


def check_book(admin, script):
    sent = {}
    with ThreadPoolExecutor(4) as pool:
        for batch in pool.map(lambda number: submit(script, number), range(BATCHES)):
            sent.update(batch)

    assert len(admin.json("/quotes")["items"]) == 1000
    rows = list(csv.DictReader(io.StringIO(admin.text("/quotes.csv"))))
    assert len(rows) == len(sent) == BATCHES * BATCH_SIZE
    for row in rows:
        quote, reason = sent.pop(int(row["id"]))
        assert float(row["price"]) == quote["price"] and row["reason"] == reason, (quote, row)
        if reason:
            assert (row["status"], row["volatility"], row["iterations"]) == ("rejected", "", "0"), row
        else:
            # The tolerance, and a little more for this pricer's own rounding.
            error = black_scholes(quote, float(row["volatility"])) - quote["price"]
            assert row["status"] == "solved" and abs(error) <= 1.1e-9 * quote["price"], (error, row)


def check_slowest_batch(script):
    """Every quote here takes all 100 iterations, and together they have to fit a request's CPU limit."""
    quote = {
        "underlying": "ACME",
        "kind": "call",
        "strike": 100,
        "expiry": "2028-02-29",
        "quoted_on": str(TODAY),
        "spot": 100,
        "rate": 0,
        "price": 1e-20,
    }
    saved = script.json("/quotes/bulk", {"quotes": [quote] * BATCH_SIZE})["quotes"]
    outcomes = [(row["status"], row["volatility"], row["iterations"]) for row in saved]
    assert outcomes == [("unconverged", None, 100)] * BATCH_SIZE


with Service() as service:
    admin = service.sign_in()
    script = Client(service.url, admin.json("/keys", {"label": "pricer", "password": PASSWORD})["key"])
    check_book(admin, script)
    check_slowest_batch(script)
