import ./reports { Report }
import ./samples {
  at, connection, costs, day_of, door_jam, failure, fault, railway, ran, shown_at, train,
  turnaround,
}
import ./timetable { Timetable }
import ./trace { Trace }

type Small = Int where 0 <= it <= 12

test "each second goes to the first candidate that covers it" (
  from: Small,
  until: Small,
  ranges: List<(Small, Small)>,
) {
  candidates = List.filled_by(ranges.size, i => Span {
    from: ranges[i].0,
    until: ranges[i].1,
    cause: :incident(i),
  })

  var second: Int = from
  for piece in divide(from, until, candidates) {
    expect piece.from == second and piece.seconds() > 0
    while second < piece.until {
      first = candidates.first_where(each => each.from <= second < each.until)
      expect piece.cause == (first?.cause else Cause.unknown)
      second += 1
    }
  }

  expect second == max(from, until)
}

// Describes the shares of the day's last loss.
fn last_loss(timetable: Timetable, reports: [Report], incidents: [Incident]) -> List<Text> {
  day = day_of(timetable, reports, incidents)
  shown_at(day, Trace(day), day.losses().last() else return [])
}

fn lone_train() -> Timetable {
  railway([train("1", "Ash 08:00 >up, Birch 08:10 08:15, Cedar 08:25")])
}

test "a standing train is charged to an incident only while it's overdue and that's in force" {
  reports = ran(["1: Ash 08:00, Birch 08:10 08:25, Cedar 08:35"])
  for (incident, expected) in [
    (door_jam("1", "Birch", "08:12", "08:21"), "360 i0, 240 unexplained"),
    (door_jam("1", "Birch", "08:17", "09:00"), "120 unexplained, 480 i0"),
    (Incident { ..door_jam("1", "Birch", "08:00", "08:01"), ended: none }, "600 i0"),
    (door_jam("1", "Birch", "08:10", "08:15"), "600 unexplained"),
    (door_jam("1", "Birch", "08:25", "08:30"), "600 unexplained"),
    (door_jam("1", "Ash", "08:00", "09:00"), "600 unexplained"),
    (door_jam("2", "Birch", "08:00", "09:00"), "600 unexplained"),
  ] {
    expect last_loss(lone_train(), reports, [incident]).join(", ") == expected
  }
}

test "a fault during a long stop only gets what makes its train later than it arrived" {
  (leaves, for_door) = each(("08:35", 0), ("08:36", 60))
  timetable = railway([train("1A", "Ash 08:00, Birch 08:10 08:25, Cedar 08:35")])
  faults = [failure("1A", "08:00", "08:10"), failure("1A", "08:25", leaves)]
  expect costs(day_of(timetable, ran(["1A: Ash 08:10, Birch 08:20 {leaves}"]), faults))
    == [600, for_door, 0]
}

test "a moving train is charged to incidents for as long as they lasted during its run" {
  reports = ran(["1: Ash 08:00, Birch 08:20 08:25, Cedar 08:35"])
  incidents = [fault("up", "07:00", "08:03"), fault("up", "08:05", "08:09")]
  expect last_loss(lone_train(), reports, incidents) == ["180 unexplained", "240 i1", "180 i0"]
}

test "incidents that were in force together don't explain a moving train's seconds twice" {
  reports = ran(["1: Ash 08:00, Birch 08:20 08:25, Cedar 08:35"])
  signal = fault("up", "08:02", "08:05")
  expect last_loss(lone_train(), reports, [signal, signal]) == ["420 unexplained", "180 i0"]
  breakdown = Incident { ..door_jam("1", "Birch", "08:04", "08:06"), station: none }
  expect last_loss(lone_train(), reports, [signal, breakdown])
    == ["360 unexplained", "120 i0", "120 i1"]
}

test "an incident is found at a station whose reports are missing" {
  reports = ran(["1: Ash 08:00, Birch 08:10 08:25, Cedar 08:35"])
  jam = door_jam("1", "Birch", "08:15", "08:25")
  expect last_loss(lone_train(), [reports[0], reports[3]], [jam]) == ["600 i0"]
  expect last_loss(lone_train(), [reports[3]], [jam]) == ["600 i0"]
}

test "a train's own incident comes before a late train, and that before an incident at the place" {
  timetable = Timetable {
    trains: [train("in", "Ash 08:00, Birch 08:10"), train("out", "Birch 08:15, Cedar 08:25")],
    connections: [connection("in", "out", "Birch")],
  }

  reports = ran(["in: Ash 08:10, Birch 08:20", "out: Birch 08:30, Cedar 08:40"])
  crowding = Incident {
    title: "Crowding",
    started: at("07:00"),
    ended: at("08:28"),
    station: "Birch",
  }

  expect last_loss(timetable, reports, [crowding, door_jam("out", "Birch", "08:15", "08:17")])
    == ["120 i1", "360 unexplained by in connection late_train", "300 i0", "120 unexplained"]
}

test "a train waited for whichever let it go last" {
  timetable = Timetable {
    trains: [
      train("vehicle", "Ash 08:00, Birch 08:10"),
      train("feeder", "Dale 08:00, Birch 08:10"),
      train("out", "Birch 08:15, Cedar 08:25"),
    ],
    connections: [connection("feeder", "out", "Birch")],
    turnarounds: [turnaround("vehicle", "out")],
  }

  for (feeder_arrives, expected) in [
    ("08:21", "600 unexplained by vehicle turnaround late_train, 60 unexplained"),
    ("08:22", "600 unexplained by vehicle turnaround late_train, 60 unexplained"),
    ("08:23", "660 unexplained by feeder connection late_train"),
  ] {
    feeder = "feeder: Dale 08:00, Birch {feeder_arrives}"
    reports = ran(["vehicle: Ash 08:00, Birch 08:20", feeder, "out: Birch 08:26, Cedar 08:36"])
    expect last_loss(timetable, reports, []).join(", ") == expected
  }
}

fn alarm(started: Str, ended: Str) -> Incident {
  Incident { title: "Alarm", started: at(started), ended: at(ended), station: "Birch" }
}

fn long_run() -> Timetable {
  railway([train("6D", "Ash 08:00 >up, Birch 08:30 08:35 @p, Cedar 08:45")])
}

test "an incident at a stop explains nothing if it had ended when the train was due" {
  reports = ran(["6D: Ash 08:00, Birch 08:40"])
  for (incident, expected) in [
    (alarm("08:02", "08:12"), "600 unexplained"),
    (alarm("08:20", "08:30"), "600 unexplained"),
    (Incident { ..alarm("08:02", "08:12"), train: "6D" }, "600 unexplained"),
    (fault("p", "08:02", "08:12"), "600 unexplained"),
    (alarm("08:26", "08:31"), "300 unexplained, 300 i0"),
    (fault("up", "08:02", "08:12"), "600 i0"),
    (Incident { ..alarm("08:02", "08:12"), track: "up" }, "600 i0"),
    (Incident { ..alarm("08:02", "08:12"), station: none, train: "6D" }, "600 i0"),
  ] {
    expect last_loss(long_run(), reports, [incident]).join(", ") == expected
  }
}

test "a train is due as late as it last was, at each event whose report is missing too" {
  reports = ran(["6D: Ash 08:05, Birch 08:45 08:50, Cedar 09:00"])
  expect last_loss(long_run(), reports, [alarm("08:30", "08:35")]) == ["600 unexplained"]

  ends = [reports[0], reports[3]]
  expect last_loss(long_run(), ends, [alarm("08:30", "08:35")]) == ["600 unexplained"]
  expect last_loss(long_run(), ends, [alarm("08:30", "08:36")]) == ["240 unexplained", "360 i0"]
}

test "an incident at an unreported stop explains nothing if it started after the train had gone" {
  timetable = railway([train("1A", "Ash 08:00 >up, Birch 08:10 08:11 @p, Cedar 09:00")])
  reports = ran(["1A: Ash 08:00, Birch 08:10 08:11, Cedar 09:05"])
  for (incident, expected) in [
    (alarm("08:50", "09:00"), "300 unexplained"),
    (Incident { ..alarm("08:50", "09:00"), train: "1A" }, "300 unexplained"),
    (fault("p", "08:50", "09:00"), "300 unexplained"),
    (alarm("08:16", "08:30"), "300 unexplained"),
    (alarm("08:15:59", "08:30"), "300 i0"),
    (samples.failure("1A", "08:50", "09:00"), "300 i0"),
    (Incident { ..alarm("08:50", "09:00"), track: "up" }, "300 i0"),
  ] {
    expect last_loss(timetable, [reports[0], reports[3]], [incident]).join(", ") == expected
  }
}

test "an incident between two unreported visits was too late for one, and over for the other" {
  circle = "Ash 08:00, Birch 08:10 08:11, Cedar 08:20 08:21, Birch 08:40 08:41, Dale"
  reports = ran(["1A: {circle} 08:55"])
  ends = [reports[0], reports[7]]
  timetable = railway([train("1A", "{circle} 08:50")])
  expect last_loss(timetable, ends, [alarm("08:20", "08:40")]) == ["300 unexplained"]
  expect last_loss(timetable, ends, [alarm("08:20", "08:40:01")]) == ["300 i0"]
}
