#!/usr/bin/env python3
"""Has one analyst ask for many slow reads at once, by each route that searches the book, and checks
that the rest of the team is still served. A lock on the book makes the reads slow. This is a script
so that the requests land on all of the service's cores."""
import contextlib, subprocess, time
from concurrent.futures import ThreadPoolExecutor
from desk import PASSWORD, PSQL, Service, becomes_true, run_sql

AT_ONCE = 40
POSITION = dict(underlying="ZED", kind="call", strike=100, expiry="2028-02-29", spot=100, rate=0, quantity=1)


@contextlib.contextmanager
def locked_book():
    with subprocess.Popen(PSQL, stdin=subprocess.PIPE, stdout=subprocess.PIPE, text=True) as psql:
        print("begin; lock table quote; select 'locked';", file=psql.stdin, flush=True)
        assert psql.stdout.readline() == "locked\n"
        yield


def reads_begun():
    query = """select count(*) from pg_locks where not granted and relation = 'quote'::regclass
        and database = (select oid from pg_database where datname = current_database())"""
    return int(run_sql(query))


def new_analyst(service, name):
    """Returns their client, and the id of a filter of theirs."""
    service.sign_in().text("/analysts", {"name": name, "password": PASSWORD})
    client = service.sign_in(name)
    return client, client.json("/filters", {"name": "All"})["id"]


def read(route, analyst):
    client, filter_id = analyst
    if route == "/marks":
        return client.text(route, {"on": "2027-03-01", "positions": [POSITION]})
    return client.text(route.replace(":id", str(filter_id)))


def serves_others(route, ann, bo):
    expected = read(route, ann)
    with ThreadPoolExecutor(AT_ONCE + 2) as pool:
        with locked_book():
            reads = [pool.submit(read, route, ann) for _ in range(AT_ONCE)]
            assert becomes_true(reads_begun, 10)
            time.sleep(1)
            anns = reads_begun()
            reads.append(pool.submit(read, route, bo))
            write = pool.submit(bo[0].text, "/filters", {"name": route})
            is_served = becomes_true(lambda: write.done() and reads_begun() > anns, 10)

        # Nobody is refused for having asked for too much.
        write.result()
        assert all(each.result() == expected for each in reads), route

    print(f"{route}: Ann had {anns} connections, and Bo {'was served' if is_served else 'waited'}")
    return is_served


def reads_begun_by(routes, analyst):
    with ThreadPoolExecutor(AT_ONCE) as pool, locked_book():
        for route in routes * 4:
            pool.submit(read, route, analyst)
        assert becomes_true(lambda: reads_begun() >= 4, 10)
        time.sleep(1)
        return reads_begun()


with Service() as service:
    ann, bo = new_analyst(service, "ann"), new_analyst(service, "bo")
    routes = ["/quotes", "/quotes.csv", "/filters/:id/quotes", "/filters/:id/quotes.csv", "/marks"]
    assert all([serves_others(route, ann, bo) for route in routes])
    assert reads_begun_by(["/quotes", "/marks"], ann) == 4, "marks count among an analyst's searches"
