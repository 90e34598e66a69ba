#!/usr/bin/env python3
"""Runs the largest day that the limits allow through the built server, and checks its totals.

5,000 trains run nose to tail down one line of 20 stations, 10 seconds apart. Each loses a few
seconds of its own, so the queue never clears. With DAYS=31, it ranks a month of such days.
"""
import os, random, sys
from concurrent.futures import ThreadPoolExecutor

sys.dont_write_bytecode = True
from railway import GAP, STATIONS, STEPS, TRAINS, down_one_line, event, name, nose_to_tail, tracks
from served import Day, Server, call

DAYS = int(os.environ.get("DAYS", 1))


def largest_timetable():
    """Every call has a platform, and there are as many tracks and connections as there may be."""
    timetable = down_one_line(nose_to_tail)
    for train in timetable["trains"]:
        for station, each in enumerate(train["calls"]):
            each["platform"] = name("platform", station)
    return timetable | {
        "tracks": tracks("line", 10_000) + tracks("platform", 10_000, GAP // 2),
        "connections": [{"station": name("station", s), "from_train": name("train", t),
                         "to_train": name("train", t + 1), "min_gap_seconds": GAP}
                        for s in range(1, 6) for t in range(4000)],
    }


def run_trains():
    """Returns each train's actual times, keeping the gap on every line and platform."""
    rng, runs = random.Random(1), []
    for train in range(TRAINS):
        times, late = [], 0
        for step in range(STEPS):
            at = nose_to_tail(train, step) + late + (rng.random() < 0.1)
            if runs:
                at = max(at, runs[-1][step] + GAP)
                if step % 2 == 1 and step + 1 < STEPS:
                    at = max(at, runs[-1][step + 1] + GAP // 2)
            times.append(at)
            late = at - nose_to_tail(train, step)
        runs.append(times)
    return runs


def losses():
    for train, times in enumerate(runs):
        late = [0] + [at - nose_to_tail(train, step) for step, at in enumerate(times)]
        yield from ((train, step, late[step + 1] - late[step])
                    for step in range(STEPS) if late[step + 1] > late[step])


def fill(day):
    """Gives the day as many reports, incidents and rulings as it may have."""
    assert day.plan(timetable) == 100_000

    # Each batch is for 1,000 different trains, which is the most work.
    day.report([event(t, step) | {"at": runs[t][step]} for step in range(STEPS) for t in range(TRAINS)])
    assert day.unexplained()["seconds"] == lost

    incidents = [{"title": "Slow boarding", "started": n * 50, "ended": n * 50 + 600,
                  "station": name("station", n % STATIONS)} for n in range(1000)]
    ids = [day.post_incident(**each) for each in incidents]
    day.post_incident(**incidents[-1], expected=409)

    def rule(loss, expected=200):
        train, step, seconds = loss
        latest_incident = ids[(runs[train][step] - 1) // 50 % 1000]
        ruling = {"lost_seconds": seconds, "incident": latest_incident, "note": "x" * 500, "takes": "all"}
        call("controller", "PUT", f"{day.path}/rulings", event(train, step) | ruling, expected)

    with ThreadPoolExecutor(16) as pool:
        list(pool.map(rule, ruled))
    rule(ruled[0])
    rule(one_too_many, 409)
    call("controller", "DELETE", f"{day.path}/incidents/{ids[500]}", expected=409)


timetable, runs = largest_timetable(), run_trains()
lost = sum(times[-1] - nose_to_tail(train, STEPS - 1) for train, times in enumerate(runs))
one_too_many, *ruled = random.Random(2).sample(list(losses()), 10_001)
days = [Day(f"2027-01-{n + 1:02}") for n in range(DAYS)]

with Server() as server:
    for day in days:
        fill(day)

    day = days[-1]
    server.kill()
    server.start()
    assert day.ask("timetable")["trains"] == day.as_sent(timetable["trains"])
    for train in timetable["trains"]:
        del train["calls"][0]["platform"]
    day.plan(timetable)

    # No train makes up time, so what's lost is just what the trains are late by at the end.
    summary = day.ask("summary")
    assert summary["reported_events"] == summary["planned_events"] == 190_000
    assert summary["lost_seconds"] == lost
    assert sum(each["seconds"] for each in summary["incidents"]) + summary["unexplained"]["seconds"] == lost

    worst = summary["incidents"][0]
    nodes = day.tree(worst["id"])
    assert sum(node["branch_seconds"] for node in nodes if node["parent"] is None) == worst["seconds"] > 0
    assert len(day.losses()) == 1000
    assert len(day.ask("incidents")["incidents"]) == 1000

    assert [(each["train"], each["lost_seconds"], each["stale"]) for each in day.ask("rulings")["rulings"]] == [
        (name("train", train), seconds, False) for train, _, seconds in sorted(ruled)]
    assert sum(each["ruled_seconds"] for each in summary["incidents"]) == sum(loss[2] for loss in ruled)
    unexplained = day.unexplained()
    assert unexplained["seconds"] == summary["unexplained"]["seconds"]
    assert len(unexplained["origins"]) == 1000

    ranking = call("manager", "GET", f"/places?from={days[0].date}&through={day.date}")
    assert ranking["days"] == DAYS and ranking["places"][0]["multiplier"] > 1
    print(f"{lost} s lost; the worst tree has {len(nodes)} nodes")
