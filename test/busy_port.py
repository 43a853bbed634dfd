#!/usr/bin/env python3
"""Plans crowded tides with the built program, and checks each plan against the request."""
import json
import math
import os
import random
import subprocess
from datetime import datetime, timedelta, timezone
from fractions import Fraction

START = datetime(2027, 1, 9, tzinfo=timezone(timedelta(hours=8)))


def stamp(minute):
    return (START + timedelta(minutes=minute)).isoformat()


def make_request(ship_count, gap, seed):
    rng = random.Random(seed)
    tide = [
        {"time": stamp(minute), "height": round(3.9 - 2.8 * math.cos(minute * math.tau / 745), 2)}
        for minute in range(0, 1000, 5)
    ]
    ships = []
    for number in range(ship_count):
        full = rng.randrange(160_000, 210_000)
        draft = rng.randrange(1650, 1870)
        ships.append({
            "name": f"ship {number}",
            "exporter": rng.choice("abcd"),
            "full_cargo": full,
            "minimum_cargo": full * 9 // 10,
            "full_draft": draft / 100,
            "tonnes_per_cm": round(full / draft / 0.82, 1),
            "loading": {
                "tonnes": rng.choice([full, full - rng.randrange(45_000)]),
                "time": stamp(0),
                "tonnes_per_hour": rng.randrange(7000, 12_000),
            },
            "minutes_to_leave": 60,
            "ships_waiting": rng.randrange(3),
        })
    reaches = [
        {"name": f"reach {number}", "depth": rng.randrange(1340, 1400) / 100, "minutes": 13}
        for number in range(10)
    ]
    return {
        "conditions": {
            "opens": stamp(0),
            "closes": stamp(744),
            "channel": {"clearance": 1.2, "gap_minutes": gap, "reaches": reaches},
            "tide": tide,
        },
        "weights": {"waiting": 3000, "blocked_berth": 2000, "priority": 4000},
        "exporters": [
            {"name": name, "share": share, "owed": rng.randrange(1000) / 1000}
            for name, share in zip("abcd", [45, 30, 15, 10])
        ],
        "ships": ships,
    }


def plan_for(request, *options):
    command = [os.environ["PROGRAM"], "--json", *options]
    output = subprocess.run(command, input=json.dumps(request).encode(), stdout=subprocess.PIPE, check=True)
    plan = json.loads(output.stdout)
    check(request, plan)
    return plan


def minute_of(text):
    return (datetime.fromisoformat(text) - START) // timedelta(minutes=1)


def exact(number):
    return Fraction(str(number))


def least_clearance(conditions, departs, draft):
    heights = [exact(reading["height"]) for reading in conditions["tide"]]
    least, enters = math.inf, departs
    for reach in conditions["channel"]["reaches"]:
        for minute in range(enters, enters + reach["minutes"] + 1):
            at, past = divmod(minute, 5)
            height = heights[at] + (heights[at + 1] - heights[at]) * past / 5
            least = min(least, exact(reach["depth"]) + height - draft)
        enters += reach["minutes"]
    return least


def check(request, plan):
    conditions = request["conditions"]
    gap = conditions["channel"]["gap_minutes"]
    departures, passed_over = {}, []
    for ship, entry in zip(request["ships"], plan["ships"], strict=True):
        if "passed_over" in entry["outcome"]:
            passed_over.append(entry)
        if "sails" not in entry["outcome"]:
            continue
        sailing = entry["outcome"]["sails"]
        departs, cargo, loading = minute_of(sailing["departs"]), sailing["cargo"], ship["loading"]
        rise = (ship["full_cargo"] - cargo) / exact(ship["tonnes_per_cm"]) / 100
        draft = exact(ship["full_draft"]) - rise
        assert least_clearance(conditions, departs, draft) >= exact(conditions["channel"]["clearance"])
        assert max(ship["minimum_cargo"], loading["tonnes"]) <= cargo <= ship["full_cargo"]
        hours = Fraction(departs - ship["minutes_to_leave"], 60)
        assert cargo <= loading["tonnes"] + hours * loading["tonnes_per_hour"]
        departures[ship["name"]] = departs

    assert sorted(departures, key=departures.get) == plan["sailing_order"]
    times = sorted(departures.values())
    assert all(later - earlier >= gap for earlier, later in zip(times, times[1:]))

    # No ship is passed over while a minute of its full window is free.
    for entry in passed_over:
        for window in entry["full_windows"]:
            for minute in range(minute_of(window["opens"]), minute_of(window["closes"]) + 1):
                assert any(abs(minute - taken) < gap for taken in times), entry["name"]

    # Nor does one that sails wait while an earlier minute of its full window is free.
    for entry in plan["ships"]:
        if (departs := departures.get(entry["name"])) is None:
            continue
        for window in entry["full_windows"]:
            for minute in range(minute_of(window["opens"]), min(departs, minute_of(window["closes"]) + 1)):
                assert any(abs(minute - taken) < gap for taken in times if taken != departs), entry["name"]

    for before, after in zip(request["exporters"], plan["exporters"], strict=True):
        if after["owed"] > before["owed"]:
            assert any(entry["exporter"] == before["name"] for entry in passed_over)


if __name__ == "__main__":
    # The largest ore ports have about 20 berths. The other cases are beyond any real port.
    for ship_count, gap, tides in [(20, 30, 10), (20, 15, 2), (50, 15, 1), (200, 15, 1)]:
        for seed in range(tides):
            plan = plan_for(make_request(ship_count, gap, seed))
            print(ship_count, "ships, gap", gap, "seed", seed, "sails", len(plan["sailing_order"]))
            assert plan["is_best"] or gap < 30
