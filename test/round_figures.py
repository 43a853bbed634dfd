#!/usr/bin/env python3
"""Plans crowded tides whose loaders have steps, and checks that each cargo is rounded."""
import random

from support.checks import lightest, ships_and_entries
from support.ports import make_request, with_later_tides
from support.program import checked_plan


def make_deep_request(ship_count, seed):
    """Every ship is still loading, and many would be too deep if they were full."""
    request = with_later_tides(make_request(ship_count, 30, seed), 14.25)
    for ship in request["ships"]:
        ship["full_draft"] = round(ship["full_draft"] + 1, 2)
        ship["loading"]["tonnes"] = ship["full_cargo"] - 40_000
    return request


def with_steps(request, steps, seed):
    rng = random.Random(seed)
    for ship in request["ships"]:
        ship["loading"]["step"] = rng.choice(steps)
    return request


def count_rounded(request, plan):
    """Checks every sailing in the plan, and returns how many are stopped short at a multiple."""
    count = 0
    for ship, entry in ships_and_entries(request, plan):
        sailings = list(entry["outcome"].values()) if isinstance(entry["outcome"], dict) else []
        if "later_sailing" in entry:
            sailings.append(entry["later_sailing"])
        for sailing in sailings:
            if sailing["cargo"] not in (ship["full_cargo"], lightest(ship)):
                assert sailing["cargo"] % ship["loading"]["step"] == 0, entry["name"]
                count += 1
    return count


def windows(plan):
    return [(entry["full_windows"], entry["lightest_windows"]) for entry in plan["ships"]]


for ship_count, seed in [(20, 0), (20, 1), (200, 0)]:
    request = make_deep_request(ship_count, seed)
    unrounded = checked_plan(request)
    assert checked_plan(with_steps(request, [1], seed)) == unrounded

    plan = checked_plan(with_steps(request, [7, 250, 1000, 10_000], seed))
    assert windows(plan) == windows(unrounded)
    rounded = count_rounded(request, plan)
    print(ship_count, "ships, seed", seed, "sails", len(plan["sailing_order"]), "rounded", rounded)
    assert rounded >= 5
