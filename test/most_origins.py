#!/usr/bin/env python3
"""Ranks the origins on a day of the largest size, where nearly every event is one.

One vehicle runs 4,500 trains in turn. It loses a second at every event and makes up none, so
each train starts out with all the origins of those before it. Each also misses its turn on a line.
"""
import sys

sys.dont_write_bytecode = True
from served import call, clock, name, post_reports, slowest, start

DAY, TRAINS, STEPS = "2027-01-01", 4500, 38


def station(train, stop):
    """Every other train runs back again."""
    return name("station", 19 - stop if train % 2 else stop)


trains, reports, taken, now = [], [], [], 0
for train in range(TRAINS):
    calls = [{"station": station(train, stop), "arrives": clock(DAY, 0), "departs": clock(DAY, 0)}
             for stop in range(20)]
    del calls[0]["arrives"], calls[-1]["departs"]
    calls[-2]["line"] = name("line", train)
    trains.append({"name": name("train", train), "calls": calls})
    for step in range(STEPS):
        now += 1
        if step == STEPS - 2:
            taken.append(now)
            now += 1
        reports.append({"train": name("train", train), "station": station(train, (step + 1) // 2),
                        "event": ["departure", "arrival"][step % 2], "at": clock(DAY, now)})

# Each of the other trains runs on time, and takes that line from 50 of those, a second before them.
for first in range(0, TRAINS, 50):
    other, calls = name("other", first), []
    for train in range(first, first + 50):
        at = clock(DAY, taken[train])
        calls += [{"station": station(train, 18), "arrives": at, "departs": at, "line": name("line", train)},
                  {"station": station(train, 19), "arrives": at, "departs": at}]
        reports.append({"train": other, "station": station(train, 18), "event": "departure",
                        "visit": (train - first) // 2 + 1, "at": at})
    del calls[0]["arrives"], calls[-1]["departs"]
    trains.append({"name": other, "calls": calls})

timetable = {
    "trains": trains,
    "tracks": [{"name": name("line", train), "min_gap_seconds": 1} for train in range(TRAINS)],
    "turnarounds": [{"from_train": name("train", train), "to_train": name("train", train + 1),
                     "min_gap_seconds": 0} for train in range(TRAINS - 1)],
}

server = start()
try:
    assert call("planner", "PUT", f"/days/{DAY}/timetable", timetable)["calls"] == 99_000
    post_reports(DAY, reports)
    found = call("manager", "GET", f"/days/{DAY}/unexplained?limit=1000")

    # Train n loses n + 1 times what the first did. The very first origin is the oldest, so it gets
    # the first missed turn, and then leads at all the others.
    in_all = TRAINS * (TRAINS + 1) // 2
    assert (found["seconds"], found["count"]) == ((STEPS + 1) * in_all, STEPS * TRAINS)
    assert [(each["seconds"], each["trains"]) for each in found["origins"]] == [
        (TRAINS - n // STEPS + (in_all if n == 0 else 0), TRAINS - n // STEPS) for n in range(1000)]
finally:
    print({route: round(seconds, 2) for route, seconds in slowest.items()})
    server.kill()
    server.wait()
