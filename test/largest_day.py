#!/usr/bin/env python3
"""Runs the largest day that the limits allow through the built server, and checks its totals.

5,000 trains run nose to tail down one line of 20 stations, 10 seconds apart. Each loses a few
seconds of its own, so the queue never clears. With DAYS=31, it ranks a month of such days.
"""
import datetime, http.client, json, os, random, subprocess, time

TRAINS, STATIONS, GAP = 5000, 20, 10
DAYS = int(os.environ.get("DAYS", 1))
ROLES = ["manager", "planner", "trackside", "controller"]
slowest = {}


def call(role, method, path, body=None, expected=200):
    connection = http.client.HTTPConnection("127.0.0.1", int(os.environ["PORT"]), timeout=120)
    headers = {"authorization": f"Bearer token-of-the-{role}", "content-type": "application/json"}
    payload, began = body and json.dumps(body), time.monotonic()
    connection.request(method, path, payload, headers)
    reply = connection.getresponse()
    text = reply.read()
    connection.close()
    route = f"{method} {path.split('?')[0].split('/')[-1]}"
    slowest[route] = max(slowest.get(route, 0), time.monotonic() - began)
    assert reply.status == expected, (method, path, reply.status, text[:300])
    return json.loads(text)


def start():
    tokens = {f"{role.upper()}_TOKENS": f"{role}:token-of-the-{role}" for role in ROLES}
    server = subprocess.Popen(
        [os.environ["PROGRAM"]], env={**os.environ, **tokens}, stderr=open("server.log", "a"))
    for _ in range(600):
        try:
            call("manager", "GET", "/places?from=2000-01-01")
            return server
        except ConnectionError:
            time.sleep(0.1)
    server.kill()
    raise SystemExit("the server didn't start")


def name(kind, number):
    return f"{kind} {number:04} ".ljust(64, "-")


def planned(train, step):
    """Step 0 is the first departure, step 1 the next arrival, and so on."""
    return train * GAP + step // 2 * 125 + step % 2 * 120


def run_trains():
    """Returns each train's actual times, keeping the gap on every line and platform."""
    rng, runs, steps = random.Random(1), [], 2 * STATIONS - 2
    for train in range(TRAINS):
        times, late = [], 0
        for step in range(steps):
            at = planned(train, step) + late + (rng.random() < 0.1)
            if runs:
                at = max(at, runs[-1][step] + GAP)
                if step % 2 == 1 and step + 1 < steps:
                    at = max(at, runs[-1][step + 1] + GAP // 2)
            times.append(at)
            late = at - planned(train, step)
        runs.append(times)
    return runs


def post_day(day, runs):
    def clock(second):
        return (datetime.datetime.fromisoformat(day) + datetime.timedelta(seconds=second)).isoformat() + "Z"

    def stop(train, station):
        each = {"station": name("station", station), "platform": name("platform", station)}
        if station > 0:
            each["arrives"] = clock(planned(train, 2 * station - 1))
        if station < STATIONS - 1:
            each |= {"departs": clock(planned(train, 2 * station)), "line": name("line", station)}
        return each

    timetable = {
        "trains": [{"name": name("train", t), "calls": [stop(t, s) for s in range(STATIONS)]}
                   for t in range(TRAINS)],
        "tracks": [{"name": name(kind, n), "min_gap_seconds": gap}
                   for kind, gap in [("line", GAP), ("platform", GAP // 2)] for n in range(10_000)],
        "connections": [{"station": name("station", s), "from_train": name("train", t),
                         "to_train": name("train", t + 1), "min_gap_seconds": GAP}
                        for s in range(1, 6) for t in range(4000)],
    }
    path = f"/days/{day}"
    assert call("planner", "PUT", f"{path}/timetable", timetable)["calls"] == 100_000

    # Each batch is for 1,000 different trains, which is the most work.
    reports = [{"train": name("train", t), "station": name("station", (step + 1) // 2),
                "event": ["departure", "arrival"][step % 2], "at": clock(runs[t][step])}
               for step in range(len(runs[0])) for t in range(TRAINS)]
    for first in range(0, len(reports), 1000):
        call("trackside", "POST", f"{path}/reports", {"reports": reports[first:first + 1000]})

    for n in range(1000):
        incident = {"title": "Slow boarding", "started": clock(n * 50), "ended": clock(n * 50 + 600),
                    "station": name("station", n % STATIONS)}
        call("controller", "POST", f"{path}/incidents", incident, 201)
    call("controller", "POST", f"{path}/incidents", incident, 409)
    return timetable


runs = run_trains()
lost = sum(times[-1] - planned(train, len(times) - 1) for train, times in enumerate(runs))
days = [f"2027-01-{n + 1:02}" for n in range(DAYS)]
path = f"/days/{days[-1]}"
server = start()
try:
    for day in days:
        timetable = post_day(day, runs)

    server.kill()
    server.wait()
    server = start()
    assert call("planner", "GET", f"{path}/timetable")["trains"] == timetable["trains"]
    for train in timetable["trains"]:
        del train["calls"][0]["platform"]
    call("planner", "PUT", f"{path}/timetable", timetable)

    # No train makes up time, so what's lost is just what the trains are late by at the end.
    summary = call("manager", "GET", f"{path}/summary")
    assert summary["reported_events"] == summary["planned_events"] == 190_000
    assert summary["lost_seconds"] == lost
    assert sum(each["seconds"] for each in summary["incidents"]) + summary["unexplained"]["seconds"] == lost

    worst = summary["incidents"][0]
    nodes = call("manager", "GET", f"{path}/incidents/{worst['id']}/tree")["nodes"]
    assert sum(node["branch_seconds"] for node in nodes if node["parent"] is None) == worst["seconds"] > 0
    assert len(call("manager", "GET", f"{path}/losses?limit=1000")["losses"]) == 1000
    assert len(call("manager", "GET", f"{path}/incidents")["incidents"]) == 1000
    ranking = call("manager", "GET", f"/places?from={days[0]}&through={days[-1]}")
    assert ranking["days"] == DAYS and ranking["places"][0]["multiplier"] > 1
    print(f"{lost} s lost; the worst tree has {len(nodes)} nodes")
finally:
    print({route: round(seconds, 2) for route, seconds in slowest.items()})
    server.kill()
    server.wait()
