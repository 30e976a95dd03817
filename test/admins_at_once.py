#!/usr/bin/env python3
"""Starts several copies of the service at once, each with a new admin, and checks that of any two
admins exactly one can shut out the other."""
import contextlib, itertools
from desk import Service

NAMES = ["second", "third", "fourth"]


def can_shut_out(service, name, other):
    admin = service.sign_in(name)
    ids = {each["name"]: each["id"] for each in admin.json("/analysts")["items"]}
    if status := admin.refusal(f"/analysts/{ids[other]}/disable", {}):
        assert status == 403
        return False
    admin.text(f"/analysts/{ids[other]}/enable", {})
    return True


with Service() as first, contextlib.ExitStack() as running:
    first.wait_until_ready()
    copies = [running.enter_context(Service(number, name)) for number, name in enumerate(NAMES, 1)]
    for copy in copies:
        copy.wait_until_ready()

    last = copies[-1]
    assert all(can_shut_out(last, name, "admin") for name in NAMES)
    for one, other in itertools.combinations(NAMES, 2):
        assert can_shut_out(last, one, other) != can_shut_out(last, other, one), (one, other)
