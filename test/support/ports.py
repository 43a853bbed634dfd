"""Requests for the scripts to plan."""
import math
import random

from .clock import stamp

TIDE_MINUTES = 745  # from one low water to the next


def high_tide(number, swing):
    """The tide that comes this many after the first, and goes `swing` metres each side of its mean."""
    start = number * TIDE_MINUTES
    readings = [
        {
            "time": stamp(start + minute),
            "height": round(3.9 - swing * math.cos(minute * math.tau / TIDE_MINUTES), 2),
        }
        for minute in range(0, 1000, 5)
    ]
    return {"opens": stamp(start), "closes": stamp(start + TIDE_MINUTES - 1), "tide": readings}


def make_request(ship_count, gap, seed):
    """A port at spring tides, with ships of real sizes that are drawn from the seed."""
    rng = random.Random(seed)
    ships = []
    for number in range(ship_count):
        full = rng.randrange(160_000, 210_000)
        draft = rng.randrange(1650, 1870)
        ships.append({
            "name": f"ship {number}",
            "exporter": rng.choice("abcd"),
            "full_cargo": full,
            "minimum_cargo": full * 9 // 10,
            "full_draft": draft / 100,
            "tonnes_per_cm": round(full / draft / 0.82, 1),
            "loading": {
                "tonnes": rng.choice([full, full - rng.randrange(45_000)]),
                "time": stamp(0),
                "tonnes_per_hour": rng.randrange(7000, 12_000),
            },
            "minutes_to_leave": 60,
            "ships_waiting": rng.randrange(3),
        })
    reaches = [
        {"name": f"reach {number}", "depth": rng.randrange(1340, 1400) / 100, "minutes": 13}
        for number in range(10)
    ]
    return {
        "conditions": {
            **high_tide(number=0, swing=2.8),
            "channel": {"clearance": 1.2, "gap_minutes": gap, "reaches": reaches},
        },
        "weights": {"waiting": 3000, "blocked_berth": 2000, "priority": 4000},
        "exporters": [
            {"name": name, "share": share, "owed": rng.randrange(1000) / 1000}
            for name, share in zip("abcd", [45, 30, 15, 10])
        ],
        "ships": ships,
    }


def with_later_tides(request, tides_to_neaps):
    """Adds 60 later tides. Their range falls from 5.6 m to 2 m at neaps, and then rises again."""
    request["later_tides"] = [
        high_tide(number, swing=1.9 + 0.9 * math.cos(number * math.pi / tides_to_neaps))
        for number in range(1, 61)
    ]
    return request
