#!/usr/bin/env python3
"""Traces a day of the largest size, where two causes take turns all the way down a queue.

5,000 trains run nose to tail down one line. Each waits for the one ahead at the first station, and
then loses a second, which for every other train is an incident's. So the last starts out with 5,000
changes of cause. At each later event, the first train loses two seconds with no cause. The others
wait for one second, and then lose another.
"""
import sys

sys.dont_write_bytecode = True
from railway import STATIONS, STEPS, TRAINS, down_one_line, name, nose_to_tail, reports, tracks
from served import Day, Server


def late(train, step):
    return train + 1 + 2 * step


# The trains set out from two platforms in turn, and the incident is at the first.
day, timetable = Day(), down_one_line(nose_to_tail)
timetable["tracks"] = tracks("line", STATIONS) + tracks("platform", STATIONS)
for number, train in enumerate(timetable["trains"]):
    train["calls"][0]["platform"] = name("platform", number % 2)
lost = sum(late(train, STEPS - 1) for train in range(TRAINS))
cost = sum(train // 2 + 1 for train in range(TRAINS))

with Server():
    assert day.plan(timetable) == 100_000
    day.report(reports(lambda train, step: nose_to_tail(train, step) + late(train, step)))
    signal = day.post_incident(title="Dim signal", started=0, track=name("platform", 0))

    summary = day.ask("summary")
    assert (summary["lost_seconds"], summary["incidents"][0]["seconds"]) == (lost, cost)
    found = day.unexplained()
    assert (found["seconds"], found["count"]) == (lost - cost, TRAINS // 2 + TRAINS * (STEPS - 1))

    # A wait has one node for the incident, however often that took its turn.
    assert len(day.tree(signal)) == TRAINS // 2 + TRAINS - 1
    assert len(day.losses()) == 1000
    assert day.ranked_knock_on() == lost - TRAINS * STEPS - (STEPS - 1)
