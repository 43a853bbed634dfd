"""Checks a plan against its request, in exact fractions and with none of the program's code."""
from bisect import bisect_left
from fractions import Fraction

from .clock import minute_of


def check_plan(request, plan):
    check_sailings(request, plan)
    check_sailing_order(plan)
    check_gap(request, plan)
    check_leaves_no_opening(request, plan)
    check_holds_no_ship(request, plan)
    check_priority(request, plan)
    if "later_tides" in request:
        check_stops(request, plan)


def check_sailings(request, plan):
    """Each ship that sails can be loaded in time, and has the clearance."""
    conditions = request["conditions"]
    for ship, entry in ships_and_entries(request, plan):
        if "sails" in entry["outcome"]:
            sailing = entry["outcome"]["sails"]
            departs = minute_of(sailing["departs"])
            check_loading(ship, sailing["cargo"], departs)
            check_clearance(conditions["channel"], conditions["tide"], ship, sailing["cargo"], departs)


def check_sailing_order(plan):
    minutes = departures(plan)
    assert sorted(minutes, key=minutes.get) == plan["sailing_order"]


def check_gap(request, plan):
    minutes = sorted(departures(plan).values())
    assert all(later - earlier >= gap_of(request) for earlier, later in zip(minutes, minutes[1:]))


def check_leaves_no_opening(request, plan):
    """No ship is passed over while a minute of its full window is free."""
    taken = departures(plan).values()
    for entry in passed_over(plan):
        for minute in minutes_in(entry["full_windows"]):
            assert not is_free(request, minute, taken), entry["name"]


def check_holds_no_ship(request, plan):
    """No ship that sails waits while an earlier minute of its full window is free."""
    minutes = departures(plan)
    for entry in plan["ships"]:
        if entry["name"] not in minutes:
            continue
        others = [minute for name, minute in minutes.items() if name != entry["name"]]
        for minute in minutes_in(entry["full_windows"]):
            if minute < minutes[entry["name"]]:
                assert not is_free(request, minute, others), entry["name"]


def check_priority(request, plan):
    """An exporter earns priority only if one of its ships is passed over."""
    for before, after in zip(request["exporters"], plan["exporters"], strict=True):
        if after["owed"] > before["owed"]:
            assert any(entry["exporter"] == before["name"] for entry in passed_over(plan))


def check_stops(request, plan):
    """Just the ships that stay are told where to stop, and each can then make its later sailing."""
    for ship, entry in ships_and_entries(request, plan):
        if "sails" in entry["outcome"]:
            assert "stop_loading_at" not in entry and "later_sailing" not in entry
        elif "later_sailing" not in entry:
            assert entry["stop_loading_at"] == lightest(ship)
        else:
            stop, departs = entry["stop_loading_at"], minute_of(entry["later_sailing"]["departs"])
            [later] = [each for each in request["later_tides"] if departs in minutes_of(each)]
            check_loading(ship, stop, departs)
            check_clearance(request["conditions"]["channel"], later["tide"], ship, stop, departs)


def check_loading(ship, cargo, departs):
    loading = ship["loading"]
    hours = Fraction(departs - ship["minutes_to_leave"] - minute_of(loading["time"]), 60)
    assert lightest(ship) <= cargo <= ship["full_cargo"], ship["name"]
    assert cargo <= loading["tonnes"] + hours * loading["tonnes_per_hour"], ship["name"]


def check_clearance(channel, tide, ship, cargo, departs):
    rise = (ship["full_cargo"] - cargo) / exact(ship["tonnes_per_cm"]) / 100
    needed = exact(ship["full_draft"]) - rise + exact(channel["clearance"])
    times = [minute_of(reading["time"]) for reading in tide]
    heights = [exact(reading["height"]) for reading in tide]
    enters = departs
    for reach in channel["reaches"]:
        for minute in range(enters, enters + reach["minutes"] + 1):
            assert exact(reach["depth"]) + height_at(times, heights, minute) >= needed, ship["name"]
        enters += reach["minutes"]


def height_at(times, heights, minute):
    """The tide runs straight between the readings on either side, however far apart they are."""
    assert times[0] <= minute <= times[-1]
    later = max(1, bisect_left(times, minute))
    fraction = Fraction(minute - times[later - 1], times[later] - times[later - 1])
    return heights[later - 1] + (heights[later] - heights[later - 1]) * fraction


def ships_and_entries(request, plan):
    return zip(request["ships"], plan["ships"], strict=True)


def lightest(ship):
    return max(ship["minimum_cargo"], ship["loading"]["tonnes"])


def departures(plan):
    """The minute at which each ship that sails leaves, by its name."""
    return {
        entry["name"]: minute_of(entry["outcome"]["sails"]["departs"])
        for entry in plan["ships"]
        if "sails" in entry["outcome"]
    }


def passed_over(plan):
    return [entry for entry in plan["ships"] if "passed_over" in entry["outcome"]]


def minutes_of(span):
    return range(minute_of(span["opens"]), minute_of(span["closes"]) + 1)


def minutes_in(windows):
    return [minute for window in windows for minute in minutes_of(window)]


def gap_of(request):
    return request["conditions"]["channel"]["gap_minutes"]


def is_free(request, minute, taken):
    return all(abs(minute - other) >= gap_of(request) for other in taken)


def exact(number):
    return Fraction(str(number))
