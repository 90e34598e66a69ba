#!/usr/bin/env python3
"""Traces a day of the largest size, where every train catches up with the one ahead at every event.

The first of 5,000 trains loses time at each event, and a hundred incidents explain some of that.
The others follow nose to tail. Each is planned with a little slack, which comes and goes, so its
waits take seconds from both sides of those that it carries. At the last station there's no slack,
so by then every train has taken each of the first one's seconds just once.
"""
import random, sys

sys.dont_write_bytecode = True
from railway import GAP, STEPS, TRAINS, down_one_line, name, reports
from served import Day, Server

AT_FIRST, AT_EACH, INCIDENTS = 3000, 250, 100

rng, late = random.Random(1), [[AT_FIRST + AT_EACH * step for step in range(STEPS)]]
for _ in range(TRAINS - 1):
    late.append([seconds - rng.randrange(2) for seconds in late[-1][:-1]] + late[-1][-1:])
assert all(0 < each[0] and each == sorted(each) for each in late)


def actual(train, step):
    return AT_FIRST + train * GAP + step * 4000


day = Day()
lost = [AT_FIRST] + [AT_EACH] * (STEPS - 1)

with Server():
    assert day.plan(down_one_line(lambda train, step: actual(train, step) - late[train][step])) == 100_000
    day.report(reports(actual))
    assert [(each["seconds"], each["trains"]) for each in day.unexplained()["origins"]] == [
        (TRAINS * seconds, TRAINS) for seconds in lost]

    # Each incident has 50 seconds of one loss.
    for n in range(INCIDENTS):
        ended = actual(0, n % STEPS) - 60 * (n // STEPS)
        door = day.post_incident(title="Door", train=name("train", 0), started=ended - 50, ended=ended)
        lost[n % STEPS] -= 50

    assert [each["seconds"] for each in day.ask("summary")["incidents"]] == [TRAINS * 50] * INCIDENTS
    assert [each["seconds"] for each in day.unexplained()["origins"]] == [
        TRAINS * seconds for seconds in sorted(lost, reverse=True)]
    assert day.tree(door)[0]["branch_seconds"] == TRAINS * 50
    assert len(day.losses()) == 1000
    assert day.ranked_knock_on() == (TRAINS - 1) * late[0][-1]
