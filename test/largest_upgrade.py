#!/usr/bin/env python3
"""Upgrades a book of a million quotes, of which one in fifty has a wrong volatility. One start is killed
partway and one is told to stop, and then three copies start at once. None may answer before it's done."""
import os, subprocess, time, urllib.error
from desk import opener, run_sql, running_service

PORTS = [int(os.environ["PORT"]) + i for i in range(3)]
WRONG, RIGHT = 0.21, 0.2000004377930295


def fill_book():
    run_sql(f"""
        insert into quote (underlying, kind, strike, expiry, quoted_on, spot, rate, dividend_yield, price,
          status, volatility, lower_bound, upper_bound, iterations, vega, firm)
        select 'ACME', 'call', 100, '2028-02-29', '2027-03-01', 100, 0.05, 0, 10.4506,
          'solved', case when number % 50 = 0 then {WRONG} else {RIGHT} end, 4.877057549928415, 100, 5, 0.375, true
        from generate_series(1, 1000000) number;
        drop table volatility_check;
        delete from st_step where name = 'create_volatility_check'""")


def count_with(volatility):
    return int(run_sql(f"select count(*) from quote where volatility = {volatility}"))


def launch(port):
    return subprocess.Popen([os.environ["PROGRAM"]], env=dict(os.environ, PORT=str(port)))


def answers(port):
    try:
        return bool(opener.open(f"http://127.0.0.1:{port}/healthz", timeout=60))
    except urllib.error.URLError:
        return False


def wait_for(servers, is_done):
    deadline = time.monotonic() + 300
    while not is_done():
        assert time.monotonic() < deadline and all(server.poll() is None for server in servers)
        time.sleep(0.02)


def interrupt(stop, at_id):
    server = launch(PORTS[0])
    try:
        wait_for([server], lambda: float(run_sql(f"select volatility from quote where id = {at_id}")) != WRONG)
        assert not answers(PORTS[0])
    finally:
        stop(server)
        server.wait()
    assert count_with(WRONG) > 0


def finish_with_three_copies():
    servers = [launch(port) for port in PORTS]
    try:
        wait_for(servers, lambda: any(map(answers, PORTS)))
        assert count_with(WRONG) == 0
        wait_for(servers, lambda: all(map(answers, PORTS)))
    finally:
        for server in servers:
            server.terminate()
            server.wait()


with running_service():
    pass

fill_book()
interrupt(subprocess.Popen.kill, 50_000)
interrupt(subprocess.Popen.terminate, 200_000)
began = time.monotonic()
finish_with_three_copies()
print(f"the upgrade took {time.monotonic() - began:.1f} s")
assert count_with(RIGHT) == 980_000
assert run_sql("select count(*) from quote where abs(volatility - 0.2000004377930) < 1e-12") == "1000000\n"

began = time.monotonic()
with running_service():
    seconds = time.monotonic() - began
    print(f"a later start took {seconds:.1f} s")
    assert seconds < 3
