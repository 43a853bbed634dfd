#!/usr/bin/env python3
"""Plans twenty ships with 60 later tides that fall to neaps, and checks each later sailing."""
from support.ports import make_request, with_later_tides
from support.program import checked_plan

# Neaps really come about 14 tides after springs. The other tides fall far faster, or slower.
for tides_to_neaps in [14.25, 3, 60]:
    for seed in range(3):
        plan = checked_plan(with_later_tides(make_request(20, 30, seed), tides_to_neaps))
        print("neaps in", tides_to_neaps, "seed", seed, "sails", len(plan["sailing_order"]))
        assert plan["is_best"]
