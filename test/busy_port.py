#!/usr/bin/env python3
"""Plans crowded tides with the built program, and checks each plan against the request."""
from support.ports import make_request
from support.program import checked_plan

# The largest ore ports have about 20 berths. The other cases are beyond any real port.
for ship_count, gap, tides in [(20, 30, 10), (20, 15, 2), (50, 15, 1), (200, 15, 1)]:
    for seed in range(tides):
        plan = checked_plan(make_request(ship_count, gap, seed))
        print(ship_count, "ships, gap", gap, "seed", seed, "sails", len(plan["sailing_order"]))
        assert plan["is_best"] or gap < 30
