#!/usr/bin/env python3
"""Traces a day of the largest size, where nearly every loss is a wait and then moving off.

5,000 trains run nose to tail down one line. The first loses two seconds at every event. Each of the
others waits for the one ahead at every event, and then takes a second to move off.
"""
import sys

sys.dont_write_bytecode = True
from railway import STEPS, TRAINS, down_one_line, name, nose_to_tail, reports
from served import Day, Server


def late(train, step):
    return 2 * (step + 1) + train


day, timetable = Day(), down_one_line(nose_to_tail)
lost = sum(late(train, STEPS - 1) for train in range(TRAINS))

with Server():
    assert day.plan(timetable) == 100_000
    day.report(reports(lambda train, step: nose_to_tail(train, step) + late(train, step)))
    found = day.unexplained()
    assert (found["seconds"], found["count"]) == (lost, STEPS * TRAINS)

    # With an allowance, it all began with the first train.
    day.plan(timetable | {"move_off_seconds": 120})
    found = day.unexplained()
    assert (found["seconds"], found["count"]) == (lost, STEPS)
    assert all(each["trains"] == TRAINS for each in found["origins"])

    motor = day.post_incident(title="Weak motor", started=0, train=name("train", 0))
    summary = day.ask("summary")
    assert summary["incidents"][0]["seconds"] == summary["lost_seconds"] == lost
    assert sum(node["seconds"] for node in day.tree(motor) if node["moving_off"]) == STEPS * (TRAINS - 1)
    assert len(day.losses()) == 1000
    assert day.ranked_knock_on() == lost - 2 * STEPS
