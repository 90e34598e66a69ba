#!/usr/bin/env python3
"""Traces a day of the largest size, where two causes take turns all the way down a queue.

5,000 trains run nose to tail down one line. Each waits for the one ahead at the first station, and
then loses a second, which for every other train is an incident's. So the last starts out with 5,000
changes of cause. At each later event, the first train loses two seconds with no cause. The others
wait for one second, and then lose another.
"""
import sys

sys.dont_write_bytecode = True
from served import call, clock, name, post_reports, slowest, start

DAY, TRAINS, STATIONS, STEPS, GAP = "2027-01-01", 5000, 20, 38, 10
path = f"/days/{DAY}"


def planned(train, step):
    """Step 0 is the first departure, step 1 the next arrival, and so on."""
    return train * GAP + step // 2 * 125 + step % 2 * 120


def late(train, step):
    return train + 1 + 2 * step


def stop(train, station):
    each = {"station": name("station", station)}
    if station == 0:
        each["platform"] = name("platform", train % 2)
    else:
        each["arrives"] = clock(DAY, planned(train, 2 * station - 1))
    if station < STATIONS - 1:
        each |= {"departs": clock(DAY, planned(train, 2 * station)), "line": name("line", station)}
    return each


timetable = {
    "trains": [{"name": name("train", t), "calls": [stop(t, s) for s in range(STATIONS)]}
               for t in range(TRAINS)],
    "tracks": [{"name": name(kind, n), "min_gap_seconds": GAP}
               for kind in ["line", "platform"] for n in range(STATIONS)],
}
reports = [{"train": name("train", t), "station": name("station", (step + 1) // 2),
            "event": ["departure", "arrival"][step % 2], "at": clock(DAY, planned(t, step) + late(t, step))}
           for t in range(TRAINS) for step in range(STEPS)]
lost = sum(late(train, STEPS - 1) for train in range(TRAINS))
cost = sum(train // 2 + 1 for train in range(TRAINS))

server = start()
try:
    assert call("planner", "PUT", f"{path}/timetable", timetable)["calls"] == 100_000
    post_reports(DAY, reports)
    incident = {"title": "Dim signal", "started": clock(DAY, 0), "track": name("platform", 0)}
    signal = call("controller", "POST", f"{path}/incidents", incident, 201)["id"]

    summary = call("manager", "GET", f"{path}/summary")
    assert (summary["lost_seconds"], summary["incidents"][0]["seconds"]) == (lost, cost)
    found = call("manager", "GET", f"{path}/unexplained?limit=1000")
    assert (found["seconds"], found["count"]) == (lost - cost, TRAINS // 2 + TRAINS * (STEPS - 1))

    # A wait has one node for the incident, however often that took its turn.
    nodes = call("manager", "GET", f"{path}/incidents/{signal}/tree")["nodes"]
    assert len(nodes) == TRAINS // 2 + TRAINS - 1
    assert len(call("manager", "GET", f"{path}/losses?limit=1000")["losses"]) == 1000
    places = call("manager", "GET", f"/places?from={DAY}")["places"]
    assert sum(each["knock_on_seconds"] for each in places) == lost - TRAINS * STEPS - (STEPS - 1)
finally:
    print({route: round(seconds, 2) for route, seconds in slowest.items()})
    server.kill()
    server.wait()
