#!/usr/bin/env python3
"""Traces a day of the largest size, where every train catches up with the one ahead at every event.

The first of 5,000 trains loses time at each event, and a hundred incidents explain some of that.
The others follow nose to tail. Each is planned with a little slack, which comes and goes, so its
waits take seconds from both sides of those that it carries. At the last station there's no slack,
so by then every train has taken each of the first one's seconds just once.
"""
import random, sys

sys.dont_write_bytecode = True
from served import call, clock, name, post_reports, slowest, start

DAY, TRAINS, STATIONS, STEPS, GAP = "2027-01-01", 5000, 20, 38, 10
AT_FIRST, AT_EACH, INCIDENTS = 3000, 250, 100
path = f"/days/{DAY}"

rng, late = random.Random(1), [[AT_FIRST + AT_EACH * step for step in range(STEPS)]]
for _ in range(TRAINS - 1):
    late.append([seconds - rng.randrange(2) for seconds in late[-1][:-1]] + late[-1][-1:])
assert all(0 < each[0] and each == sorted(each) for each in late)


def actual(train, step):
    """Step 0 is the first departure, step 1 the next arrival, and so on."""
    return AT_FIRST + train * GAP + step * 4000


def stop(train, station):
    each = {"station": name("station", station)}
    for field, step in [("arrives", 2 * station - 1), ("departs", 2 * station)]:
        if 0 <= step < STEPS:
            each[field] = clock(DAY, actual(train, step) - late[train][step])
    if station < STATIONS - 1:
        each["line"] = name("line", station)
    return each


timetable = {
    "trains": [{"name": name("train", t), "calls": [stop(t, s) for s in range(STATIONS)]}
               for t in range(TRAINS)],
    "tracks": [{"name": name("line", n), "min_gap_seconds": GAP} for n in range(STATIONS - 1)],
}
reports = [{"train": name("train", t), "station": name("station", (step + 1) // 2),
            "event": ["departure", "arrival"][step % 2], "at": clock(DAY, actual(t, step))}
           for t in range(TRAINS) for step in range(STEPS)]
lost = [AT_FIRST] + [AT_EACH] * (STEPS - 1)

server = start()
try:
    assert call("planner", "PUT", f"{path}/timetable", timetable)["calls"] == 100_000
    post_reports(DAY, reports)
    found = call("manager", "GET", f"{path}/unexplained?limit=1000")
    assert [(each["seconds"], each["trains"]) for each in found["origins"]] == [
        (TRAINS * seconds, TRAINS) for seconds in lost]

    # Each incident has 50 seconds of one loss.
    for n in range(INCIDENTS):
        ended = actual(0, n % STEPS) - 60 * (n // STEPS)
        incident = {"title": "Door", "train": name("train", 0),
                    "started": clock(DAY, ended - 50), "ended": clock(DAY, ended)}
        door = call("controller", "POST", f"{path}/incidents", incident, 201)["id"]
        lost[n % STEPS] -= 50

    summary = call("manager", "GET", f"{path}/summary")
    assert [each["seconds"] for each in summary["incidents"]] == [TRAINS * 50] * INCIDENTS
    found = call("manager", "GET", f"{path}/unexplained?limit=1000")
    assert [each["seconds"] for each in found["origins"]] == [TRAINS * it for it in sorted(lost, reverse=True)]

    nodes = call("manager", "GET", f"{path}/incidents/{door}/tree")["nodes"]
    assert nodes[0]["branch_seconds"] == TRAINS * 50
    assert len(call("manager", "GET", f"{path}/losses?limit=1000")["losses"]) == 1000
    places = call("manager", "GET", f"/places?from={DAY}")["places"]
    assert sum(each["knock_on_seconds"] for each in places) == (TRAINS - 1) * late[0][-1]
finally:
    print({route: round(seconds, 2) for route, seconds in slowest.items()})
    server.kill()
    server.wait()
