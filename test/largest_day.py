#!/usr/bin/env python3
"""Runs the largest day that the limits allow through the built server, and checks its totals.

5,000 trains run nose to tail down one line of 20 stations, 10 seconds apart. Each loses a few
seconds of its own, so the queue never clears. With DAYS=31, it ranks a month of such days.
"""
import os, random, sys
from concurrent.futures import ThreadPoolExecutor

sys.dont_write_bytecode = True
from served import call, clock, name, post_reports, slowest, start

TRAINS, STATIONS, GAP = 5000, 20, 10
DAYS = int(os.environ.get("DAYS", 1))


def planned(train, step):
    """Step 0 is the first departure, step 1 the next arrival, and so on."""
    return train * GAP + step // 2 * 125 + step % 2 * 120


def event(train, step):
    return {"train": name("train", train), "station": name("station", (step + 1) // 2),
            "event": ["departure", "arrival"][step % 2]}


def losses(runs):
    for train, times in enumerate(runs):
        late = [0] + [at - planned(train, step) for step, at in enumerate(times)]
        yield from ((train, step, late[step + 1] - late[step])
                    for step in range(len(times)) if late[step + 1] > late[step])


def run_trains():
    """Returns each train's actual times, keeping the gap on every line and platform."""
    rng, runs, steps = random.Random(1), [], 2 * STATIONS - 2
    for train in range(TRAINS):
        times, late = [], 0
        for step in range(steps):
            at = planned(train, step) + late + (rng.random() < 0.1)
            if runs:
                at = max(at, runs[-1][step] + GAP)
                if step % 2 == 1 and step + 1 < steps:
                    at = max(at, runs[-1][step + 1] + GAP // 2)
            times.append(at)
            late = at - planned(train, step)
        runs.append(times)
    return runs


def post_day(day, runs):
    def stop(train, station):
        each = {"station": name("station", station), "platform": name("platform", station)}
        if station > 0:
            each["arrives"] = clock(day, planned(train, 2 * station - 1))
        if station < STATIONS - 1:
            each |= {"departs": clock(day, planned(train, 2 * station)), "line": name("line", station)}
        return each

    timetable = {
        "trains": [{"name": name("train", t), "calls": [stop(t, s) for s in range(STATIONS)]}
                   for t in range(TRAINS)],
        "tracks": [{"name": name(kind, n), "min_gap_seconds": gap}
                   for kind, gap in [("line", GAP), ("platform", GAP // 2)] for n in range(10_000)],
        "connections": [{"station": name("station", s), "from_train": name("train", t),
                         "to_train": name("train", t + 1), "min_gap_seconds": GAP}
                        for s in range(1, 6) for t in range(4000)],
    }
    path = f"/days/{day}"
    assert call("planner", "PUT", f"{path}/timetable", timetable)["calls"] == 100_000

    # Each batch is for 1,000 different trains, which is the most work.
    post_reports(day, [event(t, step) | {"at": clock(day, runs[t][step])}
                       for step in range(len(runs[0])) for t in range(TRAINS)])
    assert call("manager", "GET", f"{path}/unexplained?limit=1000")["seconds"] == lost

    ids = []
    for n in range(1000):
        incident = {"title": "Slow boarding", "started": clock(day, n * 50), "ended": clock(day, n * 50 + 600),
                    "station": name("station", n % STATIONS)}
        ids.append(call("controller", "POST", f"{path}/incidents", incident, 201)["id"])
    call("controller", "POST", f"{path}/incidents", incident, 409)

    def rule(loss, expected=200):
        train, step, seconds = loss
        latest_incident = ids[(runs[train][step] - 1) // 50 % 1000]
        ruling = {"lost_seconds": seconds, "incident": latest_incident, "note": "x" * 500, "takes": "all"}
        call("controller", "PUT", f"{path}/rulings", event(train, step) | ruling, expected)

    with ThreadPoolExecutor(16) as pool:
        list(pool.map(rule, ruled))
    rule(ruled[0])
    rule(one_too_many, 409)
    call("controller", "DELETE", f"{path}/incidents/{ids[500]}", expected=409)
    return timetable


runs = run_trains()
lost = sum(times[-1] - planned(train, len(times) - 1) for train, times in enumerate(runs))
one_too_many, *ruled = random.Random(2).sample(list(losses(runs)), 10_001)
days = [f"2027-01-{n + 1:02}" for n in range(DAYS)]
path = f"/days/{days[-1]}"
server = start()
try:
    for day in days:
        timetable = post_day(day, runs)

    server.kill()
    server.wait()
    server = start()
    assert call("planner", "GET", f"{path}/timetable")["trains"] == timetable["trains"]
    for train in timetable["trains"]:
        del train["calls"][0]["platform"]
    call("planner", "PUT", f"{path}/timetable", timetable)

    # No train makes up time, so what's lost is just what the trains are late by at the end.
    summary = call("manager", "GET", f"{path}/summary")
    assert summary["reported_events"] == summary["planned_events"] == 190_000
    assert summary["lost_seconds"] == lost
    assert sum(each["seconds"] for each in summary["incidents"]) + summary["unexplained"]["seconds"] == lost

    worst = summary["incidents"][0]
    nodes = call("manager", "GET", f"{path}/incidents/{worst['id']}/tree")["nodes"]
    assert sum(node["branch_seconds"] for node in nodes if node["parent"] is None) == worst["seconds"] > 0
    assert len(call("manager", "GET", f"{path}/losses?limit=1000")["losses"]) == 1000
    assert len(call("manager", "GET", f"{path}/incidents")["incidents"]) == 1000

    listed = call("manager", "GET", f"{path}/rulings")["rulings"]
    assert [(each["train"], each["lost_seconds"], each["stale"]) for each in listed] == [
        (name("train", train), seconds, False) for train, _, seconds in sorted(ruled)]
    assert sum(each["ruled_seconds"] for each in summary["incidents"]) == sum(loss[2] for loss in ruled)
    unexplained = call("manager", "GET", f"{path}/unexplained?limit=1000")
    assert unexplained["seconds"] == summary["unexplained"]["seconds"]
    assert len(unexplained["origins"]) == 1000

    ranking = call("manager", "GET", f"/places?from={days[0]}&through={days[-1]}")
    assert ranking["days"] == DAYS and ranking["places"][0]["multiplier"] > 1
    print(f"{lost} s lost; the worst tree has {len(nodes)} nodes")
finally:
    print({route: round(seconds, 2) for route, seconds in slowest.items()})
    server.kill()
    server.wait()
