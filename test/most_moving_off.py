#!/usr/bin/env python3
"""Traces a day of the largest size, where nearly every loss is a wait and then moving off.

5,000 trains run nose to tail down one line. The first loses two seconds at every event. Each of the
others waits for the one ahead at every event, and then takes a second to move off.
"""
import sys

sys.dont_write_bytecode = True
from served import call, clock, name, post_reports, slowest, start

DAY, TRAINS, STATIONS, STEPS, GAP = "2027-01-01", 5000, 20, 38, 10
path = f"/days/{DAY}"


def planned(train, step):
    """Step 0 is the first departure, step 1 the next arrival, and so on."""
    return train * GAP + step // 2 * 125 + step % 2 * 120


def late(train, step):
    return 2 * (step + 1) + train


def stop(train, station):
    each = {"station": name("station", station)}
    if station > 0:
        each["arrives"] = clock(DAY, planned(train, 2 * station - 1))
    if station < STATIONS - 1:
        each |= {"departs": clock(DAY, planned(train, 2 * station)), "line": name("line", station)}
    return each


timetable = {
    "trains": [{"name": name("train", t), "calls": [stop(t, s) for s in range(STATIONS)]}
               for t in range(TRAINS)],
    "tracks": [{"name": name("line", n), "min_gap_seconds": GAP} for n in range(STATIONS - 1)],
}
reports = [{"train": name("train", t), "station": name("station", (step + 1) // 2),
            "event": ["departure", "arrival"][step % 2], "at": clock(DAY, planned(t, step) + late(t, step))}
           for t in range(TRAINS) for step in range(STEPS)]
lost = sum(late(train, STEPS - 1) for train in range(TRAINS))

server = start()
try:
    assert call("planner", "PUT", f"{path}/timetable", timetable)["calls"] == 100_000
    post_reports(DAY, reports)
    found = call("manager", "GET", f"{path}/unexplained?limit=1000")
    assert (found["seconds"], found["count"]) == (lost, STEPS * TRAINS)

    # With an allowance, it all began with the first train.
    call("planner", "PUT", f"{path}/timetable", timetable | {"move_off_seconds": 120})
    found = call("manager", "GET", f"{path}/unexplained?limit=1000")
    assert (found["seconds"], found["count"]) == (lost, STEPS)
    assert all(each["trains"] == TRAINS for each in found["origins"])

    incident = {"title": "Weak motor", "started": clock(DAY, 0), "train": name("train", 0)}
    motor = call("controller", "POST", f"{path}/incidents", incident, 201)["id"]
    summary = call("manager", "GET", f"{path}/summary")
    assert summary["incidents"][0]["seconds"] == summary["lost_seconds"] == lost

    nodes = call("manager", "GET", f"{path}/incidents/{motor}/tree")["nodes"]
    assert sum(node["seconds"] for node in nodes if node["moving_off"]) == STEPS * (TRAINS - 1)
    assert len(call("manager", "GET", f"{path}/losses?limit=1000")["losses"]) == 1000

    places = call("manager", "GET", f"/places?from={DAY}")["places"]
    assert sum(each["knock_on_seconds"] for each in places) == lost - 2 * STEPS
finally:
    print({route: round(seconds, 2) for route, seconds in slowest.items()})
    server.kill()
    server.wait()
