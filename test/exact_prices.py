#!/usr/bin/env python3
"""Checks the built service against a pricer that works to 100 digits, on quotes of each kind that's hard for
floats. The claims can't do that, since they share the service's formula. The three checks are at the end."""
import csv, datetime, decimal, math, random
from decimal import Decimal
from desk import Service, run_sql
from releases import go_back_to

decimal.setcontext(decimal.Context(prec=100, Emin=decimal.MIN_EMIN, Emax=decimal.MAX_EMAX))
TOLERANCE = Decimal("1e-9")
TODAY = datetime.date(2027, 3, 1)
PI = Decimal(
    "3.14159265358979323846264338327950288419716939937510"
    "58209749445923078164062862089986280348253421170679"
)
ROOT_TAU = (2 * PI).sqrt()
rng = random.Random(1)


def normal(x):
    density = (-x * x / 2).exp() / ROOT_TAU
    if abs(x) < 10:
        total, term, n = 0, x, 1
        while total + term != total:
            total, term, n = total + term, term * x * x / (n + 2), n + 2
        return Decimal("0.5") + density * total
    fraction = abs(x)
    for n in range(200, 0, -1):
        fraction = abs(x) + n / fraction
    return density / fraction if x < 0 else 1 - density / fraction


def years(quote):
    return Decimal((datetime.date.fromisoformat(quote["expiry"]) - TODAY).days) / 365


def present_values(quote):
    spot = Decimal(quote["spot"]) * (-Decimal(quote["dividend_yield"]) * years(quote)).exp()
    strike = Decimal(quote["strike"]) * (-Decimal(quote["rate"]) * years(quote)).exp()
    return spot, strike


def exact_price(quote, volatility):
    spot, strike = present_values(quote)
    sign = 1 if quote["kind"] == "call" else -1
    if volatility == 0:
        return max(sign * (spot - strike), 0)
    deviation = Decimal(volatility) * years(quote).sqrt()
    d1 = (spot / strike).ln() / deviation + deviation / 2
    return sign * (spot * normal(sign * d1) - strike * normal(sign * (d1 - deviation)))


def exact_vega(quote):
    """Also returns how far off floats may be. The last digit of a present value moves d1, and so the vega.
    That shows at a minute volatility, or with a discount factor too small to have all its digits."""
    if quote["volatility"] == 0:
        return 0, 0
    spot, strike = present_values(quote)
    deviation = Decimal(quote["volatility"]) * years(quote).sqrt()
    d1 = (spot / strike).ln() / deviation + deviation / 2
    vega = spot * (-d1 * d1 / 2).exp() / ROOT_TAU * years(quote).sqrt() / 100
    last_digit = Decimal("1e-15") + Decimal("1e-323") * Decimal(quote["spot"]) / spot
    return vega, vega * (TOLERANCE + last_digit * (1 + abs(d1) / deviation)) + Decimal("1e-322")


def between_powers(low, high):
    return 10 ** rng.uniform(low, high)


def option(**changes):
    spot = between_powers(-1, 5)
    rate = rng.choice([0, rng.uniform(-0.01, 0.1)])
    return {
        "underlying": "ACME",
        "kind": rng.choice(["call", "put"]),
        "strike": spot * math.exp(rng.gauss(0, 0.3)),
        "expiry": str(TODAY + datetime.timedelta(int(between_powers(0, 3.6)))),
        "quoted_on": str(TODAY),
        "spot": spot,
        "rate": rate,
        "dividend_yield": rng.choice([0, rate, rng.uniform(0, 0.05)]),
    } | changes


def fairly_priced(quote, volatility):
    return quote | {"price": float(exact_price(quote, volatility))}


def growth(quote):
    return (quote["rate"] - quote["dividend_yield"]) * float(years(quote))


def struck_near_the_forward(distance):
    quote = option()
    return quote | {"strike": quote["spot"] * math.exp(growth(quote) + rng.gauss(0, distance))}


def everyday():
    return fairly_priced(option(), between_powers(-1.3, 0.5))


def barely_moving():
    volatility = between_powers(-16, -2)
    return fairly_priced(struck_near_the_forward(rng.choice([0, 1, 10]) * volatility), volatility)


def cents_in_the_money():
    strike, gain = round(between_powers(2, 7)), rng.randint(1, 20) / 100
    return option(kind="call", strike=strike, spot=strike + gain, rate=0, dividend_yield=0, price=gain)


def left_by_a_subtraction():
    quote = struck_near_the_forward(0)
    return quote | {"price": int(between_powers(0, 14) - 1) * math.ulp(quote["spot"] / 2)}


def minute():
    quote = struck_near_the_forward(between_powers(-5, 0))
    forward = quote["spot"] * math.exp(growth(quote))
    quote["kind"] = "call" if quote["strike"] > forward else "put"
    return quote | {"price": between_powers(*rng.choice([(-300, -10), (-324, -300)]))}


def vast():
    """The spot is up to 1e308, and its yield brings it back to anywhere in range."""
    quote = option(spot=between_powers(0, 308), strike=between_powers(-99, 99))
    carry = math.log(quote["spot"]) - math.log(between_powers(-99, 99))
    quote["dividend_yield"] = carry / float(years(quote))
    return fairly_priced(quote, between_powers(0, 1.7) / math.sqrt(years(quote)))


def barely_discounted():
    quote = option(rate=rng.choice([5e-324, -1e-310]), dividend_yield=rng.choice([-5e-324, 1e-200]))
    return fairly_priced(quote, between_powers(-1.3, 0.5))


def on_the_upper_bound():
    quote = option(kind="call", dividend_yield=0)
    return quote | {"price": quote["spot"]}


def check_firmness(quote, vega, firm):
    exact, allowance = exact_vega(quote)
    assert abs(Decimal(vega) - exact) <= allowance, (quote, vega, exact)
    assert firm == (vega >= 0.01), quote


def spoil_volatilities():
    """Puts each off by up to a half, or by as little as its last digits, and makes one up where there's none."""
    run_sql("""select setseed(0);
        update quote set volatility = volatility * (1 + (random() - 0.5) * 10 ^ (-15 * random())) where id % 4 > 0;
        update quote set status = 'solved', reason = null, vega = 0,
          volatility = greatest(price, 1e-200) / upper_bound * sqrt(2 * pi() * 365 / (expiry - quoted_on))
        where status = 'unconverged'""")


def whole_book(admin):
    quotes, after = [], ""
    while after is not None:
        page = admin.json(f"/quotes?after={after}")
        quotes, after = quotes + page["items"], page.get("next")
    return quotes


def misses(quote):
    price = Decimal(quote["price"])
    return abs(exact_price(quote, quote["volatility"]) - price) > TOLERANCE * price


def check_new_quotes(admin):
    """Each stored volatility reprices its quote, and has the right vega. Returns the solved quotes."""
    wrong, all_solved = {}, []
    for draw in [everyday, barely_moving, cents_in_the_money, left_by_a_subtraction, minute, vast,
                 barely_discounted, on_the_upper_bound]:
        batch = {"quotes": [draw() for _ in range(1000)]}
        quotes = admin.json("/quotes/bulk", batch)["quotes"]
        solved = [quote for quote in quotes if quote["status"] == "solved"]
        missed = list(filter(misses, solved))
        print(f"{draw.__name__}: {len(solved)} solved, of which {len(missed)} miss their price")
        if missed:
            wrong[draw.__name__] = missed[0]
        for quote in solved:
            check_firmness(quote, quote["vega"], quote["firm"])
        all_solved += solved

        # Giving up isn't a way to pass.
        assert len(solved) >= 100, draw.__name__
        for quote in quotes:
            if quote["status"] == "unconverged":
                least = 0 if draw is everyday else 1e-5 * quote["upper_bound"]
                assert quote["price"] < max(least, 1e-300 * quote["spot"]), quote

    assert not wrong, wrong
    return all_solved


def check_migrated_vegas(admin, solved_before):
    """The migration, which works in SQL, has given each solved quote the right vega, and the others none."""
    unseen = {quote["id"]: quote for quote in solved_before}
    for row in csv.DictReader(admin.text("/quotes.csv").splitlines()):
        if row["status"] == "solved":
            check_firmness(unseen.pop(int(row["id"])), float(row["vega"]), row["firm"] == "true")
        else:
            assert (row["vega"], row["firm"]) == ("", "false"), row
    assert not unseen


def check_mended_volatilities(admin, solved_before):
    """After an upgrade each volatility reprices its quote, and no fewer quotes have one."""
    solved = [quote for quote in whole_book(admin) if quote["status"] == "solved"]
    missed = list(filter(misses, solved))
    print(f"after an upgrade: {len(solved)} solved, of which {len(missed)} miss their price")
    assert not missed and len(solved) >= len(solved_before), missed[:1]


with Service() as service:
    solved_quotes = check_new_quotes(service.sign_in())

go_back_to("last_without_vegas")
with Service() as service:
    check_migrated_vegas(service.sign_in(), solved_quotes)

spoil_volatilities()
go_back_to("last_without_vegas")
with Service() as service:
    check_mended_volatilities(service.sign_in(), solved_quotes)
