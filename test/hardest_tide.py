#!/usr/bin/env python3
"""Checks how many ships the built program's default effort is enough for."""
from support.clock import stamp
from support.ports import make_request
from support.program import checked_plan


def make_hardest_request(ship_count):
    """Every ship is at its best only in the last minute, so the search can rule out no group."""
    request = make_request(ship_count, gap=1, seed=0)
    conditions = request["conditions"]
    conditions["opens"], conditions["closes"] = stamp(100), stamp(100 + ship_count)
    request["weights"] = {"waiting": 100_000, "blocked_berth": 0, "priority": 0}
    for ship in request["ships"]:
        ship["full_draft"] = 12
        ship["tonnes_per_cm"] = 200
        ship["loading"].update(tonnes=ship["minimum_cargo"], tonnes_per_hour=6000)
    return request


# The default effort finishes even the hardest tide of 17 ships. One of 18 needs more.
assert checked_plan(make_hardest_request(17))["is_best"]
assert not checked_plan(make_hardest_request(18))["is_best"]
assert checked_plan(make_hardest_request(18), "--effort", "20000000")["is_best"]
