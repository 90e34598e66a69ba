"""Builds timetables and reports of the largest size, for the scripts beside this file.

A train's events are its steps: step 0 is its first departure, step 1 the next arrival, and so on.
"""
TRAINS, STATIONS, GAP = 5000, 20, 10
STEPS = 2 * STATIONS - 2


def name(kind, number):
    """Returns a name of the greatest length."""
    return f"{kind} {number:04} ".ljust(64, "-")


def tracks(kind, count, gap=GAP):
    return [{"name": name(kind, n), "min_gap_seconds": gap} for n in range(count)]


def calls(stations, times):
    """Returns the calls of a train that has these times for its steps."""
    made = [{"station": name("station", station)} for station in stations]
    for step, time in enumerate(times):
        made[(step + 1) // 2][["departs", "arrives"][step % 2]] = time
    return made


def event(train, step, stations=range(STATIONS)):
    return {"train": name("train", train), "station": name("station", stations[(step + 1) // 2]),
            "event": ["departure", "arrival"][step % 2]}


def nose_to_tail(train, step):
    """Plans each train just the gap behind the last. A run takes 120 seconds, and a stop 5."""
    return train * GAP + step // 2 * 125 + step % 2 * 120


def down_one_line(planned):
    """Returns a timetable whose trains all take one line through every station, with no platforms."""
    trains = []
    for train in range(TRAINS):
        made = calls(range(STATIONS), [planned(train, step) for step in range(STEPS)])
        for station, each in enumerate(made[:-1]):
            each["line"] = name("line", station)
        trains.append({"name": name("train", train), "calls": made})
    return {"trains": trains, "tracks": tracks("line", STATIONS - 1)}


def reports(actual):
    """Returns a report for every event of that timetable."""
    return [event(train, step) | {"at": actual(train, step)} for train in range(TRAINS) for step in range(STEPS)]
