#!/usr/bin/env python3
"""Ranks the origins on a day of the largest size, where nearly every event is one.

One vehicle runs 4,500 trains in turn. It loses a second at every event and makes up none, so
each train starts out with all the origins of those before it. Each also misses its turn on a line.
"""
import sys

sys.dont_write_bytecode = True
from railway import STATIONS, STEPS, calls, event, name, tracks
from served import Day, Server

RUNS = 4500


def stations(run):
    """Every other train runs back again."""
    return range(STATIONS)[::-1 if run % 2 else 1]


# Each is planned at midnight, and has a line of its own to its last station.
trains, reports, taken, now = [], [], [], 0
for run in range(RUNS):
    trains.append({"name": name("train", run), "calls": calls(stations(run), [0] * STEPS)})
    trains[-1]["calls"][-2]["line"] = name("line", run)
    for step in range(STEPS):
        now += 1
        if step == STEPS - 2:
            taken.append(now)
            now += 1
        reports.append(event(run, step, stations(run)) | {"at": now})

# Each of the other trains runs on time, and takes that line from 50 of those, a second before them.
for first in range(0, RUNS, 50):
    other, runs = name("other", first), range(first, first + 50)
    times = [taken[run] for run in runs for _ in range(4)][1:-1]
    trains.append({"name": other, "calls": calls([end for run in runs for end in stations(run)[-2:]], times)})
    for n, run in enumerate(runs):
        trains[-1]["calls"][2 * n]["line"] = name("line", run)
        reports.append(event(run, STEPS - 2, stations(run)) | {"train": other, "visit": n // 2 + 1, "at": taken[run]})

turnarounds = [{"from_train": name("train", run), "to_train": name("train", run + 1), "min_gap_seconds": 0}
               for run in range(RUNS - 1)]
day = Day()

with Server():
    assert day.plan({"trains": trains, "tracks": tracks("line", RUNS, 1), "turnarounds": turnarounds}) == 99_000
    day.report(reports)
    found = day.unexplained()

    # Train n loses n + 1 times what the first did. The very first origin is the oldest, so it gets
    # the first missed turn, and then leads at all the others.
    in_all = RUNS * (RUNS + 1) // 2
    assert (found["seconds"], found["count"]) == ((STEPS + 1) * in_all, STEPS * RUNS)
    assert [(each["seconds"], each["trains"]) for each in found["origins"]] == [
        (RUNS - n // STEPS + (in_all if n == 0 else 0), RUNS - n // STEPS) for n in range(1000)]
