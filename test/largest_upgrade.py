#!/usr/bin/env python3
"""Upgrades a book of a million quotes, of which one in fifty has a wrong volatility. One start is killed
partway and one is told to stop, and then three copies start at once. None may answer before it's done."""
import signal
from desk import Service, becomes_true, make_up_quotes, run_sql, timed
from releases import go_back_to

WRONG, RIGHT = 0.21, 0.2000004377930295
PATIENCE = 300  # seconds


def fill_old_book():
    with Service() as service:
        service.wait_until_ready()
    volatility = f"case when number % 50 = 0 then {WRONG} else {RIGHT} end"
    make_up_quotes("generate_series(1, 1000000) number", volatility=volatility)
    go_back_to("last_unchecked")


def count_with(volatility):
    return int(run_sql(f"select count(*) from quote where volatility = {volatility}"))


def is_mended(quote_id):
    return float(run_sql(f"select volatility from quote where id = {quote_id}")) != WRONG


def interrupt(stop, at_id):
    with Service() as service:
        assert becomes_true(lambda: is_mended(at_id), PATIENCE, [service])
        assert not service.answers()
        service.process.send_signal(stop)
        service.process.wait()
    assert count_with(WRONG) > 0


def finish_with_three_copies():
    with Service(0) as first, Service(1) as second, Service(2) as third:
        copies = [first, second, third]
        assert becomes_true(lambda: any(copy.answers() for copy in copies), PATIENCE, copies)
        assert count_with(WRONG) == 0
        assert becomes_true(lambda: all(copy.answers() for copy in copies), PATIENCE, copies)


fill_old_book()
interrupt(signal.SIGKILL, 50_000)
interrupt(signal.SIGTERM, 200_000)
with timed("the upgrade"):
    finish_with_three_copies()
assert count_with(RIGHT) == 980_000
assert run_sql("select count(*) from quote where abs(volatility - 0.2000004377930) < 1e-12") == "1000000\n"

with Service() as service, timed("a later start", limit=3):
    service.sign_in()
