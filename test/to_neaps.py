#!/usr/bin/env python3
"""Plans twenty ships with 60 later tides that fall to neaps, and checks each later sailing."""
import math
from fractions import Fraction

from busy_port import exact, least_clearance, make_request, minute_of, plan_for, stamp


def with_later_tides(request, tides_to_neaps):
    """This tide is at springs. The range falls from 5.6 m to 2 m at neaps, and then rises again."""
    request["later_tides"] = []
    for number in range(1, 61):
        swing = 1.9 + 0.9 * math.cos(number * math.pi / tides_to_neaps)
        start = number * 745
        tide = [
            {"time": stamp(start + minute), "height": round(3.9 - swing * math.cos(minute * math.tau / 745), 2)}
            for minute in range(0, 1000, 5)
        ]
        request["later_tides"].append({"opens": stamp(start), "closes": stamp(start + 744), "tide": tide})
    return request


def check_later_sailings(request, plan):
    channel = request["conditions"]["channel"]
    for ship, entry in zip(request["ships"], plan["ships"], strict=True):
        if "sails" in entry["outcome"]:
            assert "stop_loading_at" not in entry and "later_sailing" not in entry
            continue
        stop, loading = entry["stop_loading_at"], ship["loading"]
        lightest = max(ship["minimum_cargo"], loading["tonnes"])
        assert lightest <= stop <= ship["full_cargo"]
        if "later_sailing" not in entry:
            assert stop == lightest
            continue
        departs = minute_of(entry["later_sailing"]["departs"])
        number, minute = divmod(departs, 745)
        assert number >= 1
        conditions = {"channel": channel, "tide": request["later_tides"][number - 1]["tide"]}
        draft = exact(ship["full_draft"]) - (ship["full_cargo"] - stop) / exact(ship["tonnes_per_cm"]) / 100
        assert least_clearance(conditions, minute, draft) >= exact(channel["clearance"])
        hours = Fraction(departs - ship["minutes_to_leave"], 60)
        assert stop <= loading["tonnes"] + hours * loading["tonnes_per_hour"]


if __name__ == "__main__":
    # Neaps really come about 14 tides after springs. The other tides fall far faster, or slower.
    for tides_to_neaps in [14.25, 3, 60]:
        for seed in range(3):
            request = with_later_tides(make_request(20, 30, seed), tides_to_neaps)
            plan = plan_for(request)
            check_later_sailings(request, plan)
            print("neaps in", tides_to_neaps, "seed", seed, "sails", len(plan["sailing_order"]))
            assert plan["is_best"]
