#!/usr/bin/env python3
"""Starts several copies of the service at once, each with a new admin, and checks that of any two
admins exactly one can shut out the other."""
import contextlib, itertools, json, os, subprocess, urllib.error
from desk import PASSWORD, call, running_service, wait_until_ready

NAMES = ["second", "third", "fourth"]
PORT, URL = int(os.environ["PORT"]), os.environ["URL"]


@contextlib.contextmanager
def running_copy(name, port):
    settings = dict(os.environ, ADMIN_NAME=name, ADMIN_PASSWORD=PASSWORD, PORT=str(port))
    with subprocess.Popen([os.environ["PROGRAM"]], env=settings) as copy:
        try:
            yield
        finally:
            copy.terminate()


def can_shut_out(name, other):
    token = json.loads(call("/login", body={"name": name, "password": PASSWORD}))["token"]
    ids = {each["name"]: each["id"] for each in json.loads(call("/analysts", token))["items"]}
    try:
        call(f"/analysts/{ids[other]}/disable", token, {})
    except urllib.error.HTTPError as refusal:
        assert refusal.code == 403
        return False
    call(f"/analysts/{ids[other]}/enable", token, {})
    return True


with running_service(), contextlib.ExitStack() as copies:
    ports = range(PORT + 1, PORT + 1 + len(NAMES))
    for name, port in zip(NAMES, ports):
        copies.enter_context(running_copy(name, port))
    for port in ports:
        os.environ["URL"] = URL.replace(f":{PORT}", f":{port}")
        wait_until_ready()

    assert all(can_shut_out(name, "admin") for name in NAMES)
    for one, other in itertools.combinations(NAMES, 2):
        assert can_shut_out(one, other) != can_shut_out(other, one), (one, other)
