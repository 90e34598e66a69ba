import ./refusal { message_of }
import ./samples { at, connection, railway, today, train, turnaround }

// Returns why the timetable is refused, or "" if it isn't.
fn objection(timetable: Timetable, day: Date = today) -> Text {
  timetable.validate(day) catch e { return message_of(e) else "no message" }
  ""
}

fn objection_to(only: Train) -> Text { objection(railway([only])) }

test "a train runs forward, from a departure to an arrival" {
  expect objection_to(train("1", "Ash 08:00, Birch 08:05 08:05, Cedar 08:10")) == ""
  expect objection_to(train("1", "Ash 08:00")) == "train 1 needs 2 to 200 calls"
  expect objection_to(train("1", "Ash 08:00, Birch 08:05 08:04, Cedar 08:10"))
    == "train 1 goes back in time at Birch"
  expect objection_to(train("1", "Ash 08:00, Birch 08:05, Cedar 08:10"))
    == "train 1 has to depart from every call but its last"
  expect objection_to(train("1", "Ash 08:00, Ash 08:05")) == "train 1 calls at Ash twice in a row"

  var from_nowhere = train("1", "Ash 08:00, Birch 08:05")
  from_nowhere.calls[0].arrives = at("07:59")
  expect objection_to(from_nowhere) == "train 1 has to arrive at every call but its first"
}

test "a train's name is used once a day" {
  one = train("1", "Ash 08:00, Birch 08:05")
  expect objection(Timetable { trains: [one, one] }) == "train 1 is listed twice"
}

test "a timetable may spill into the days around its own" {
  timetable = Timetable { trains: [train("1", "Ash 00:00, Birch 23:59:59")] }
  for shift in -3..=2 {
    day = today.plus_days(shift) else panic("that's a date")
    expected = if -2 <= shift <= 1 { "" } else { "train 1 is at Ash too far from {day}" }
    expect objection(timetable, day) == expected
  }
}

test "a day has a limit on its trains and calls" {
  short = train("1", "Ash 08:00, Birch 08:05")
  expect objection(Timetable { trains: List.filled(5_001, short) })
    == "a day can have 5000 trains at most"

  long = Train { name: "1", calls: List.filled(201, short.calls[0]) }
  expect objection_to(long) == "train 1 needs 2 to 200 calls"
  expect objection(Timetable { trains: List.filled(498, long) })
    == "a day can have 100000 calls at most"
}

test "visits to a station are counted for arrivals and departures apart" {
  loop_line = train("1", "Ash 08:00, Birch 08:05 08:06, Ash 08:10 08:11, Birch 08:15")
  expect loop_line.timings().map(each => each.timing.visit) == [1, 1, 1, 1, 2, 2]
}

test "a track is listed once, and lies in one place" {
  out = train("out", "Ash 08:00 @a >single, Birch 08:05")
  expect objection(railway([out, train("back", "Birch 08:10 >single, Ash 08:15 @a")])) == ""
  expect objection(Timetable { trains: [out] }) == "track a isn't listed"
  expect objection(railway([out, train("2", "Ash 08:10 >single, Cedar 08:15")]))
    == "train 2 has track single in a second place"
  expect objection(railway([out, train("2", "Ash 08:10 @single, Birch 08:15")]))
    == "train 2 has track single in a second place"
  expect objection_to(train("1", "Ash 08:00, Birch 08:05 >on"))
    == "train 1 takes a line from its last call"

  tracks = railway([out]).tracks
  expect objection(Timetable { trains: [out], tracks: tracks + tracks })
    == "track a is listed twice"
  expect objection(Timetable { trains: [out], tracks: List.filled(20_001, tracks[0]) })
    == "a day can have 20000 tracks at most"
}

test "a link joins an arrival to another train's later departure from that station" {
  trains: List<Train> = [
    train("in", "Ash 08:00, Birch 08:05 08:06, Cedar 08:10"),
    train("out", "Cedar 08:20, Birch 08:25 08:26, Ash 08:30"),
    train("branch", "Birch 08:15, Dale 08:20"),
  ]

  for (link, expected) in [
    (connection("in", "branch", "Birch"), ""),
    (connection("in", "ghost", "Birch"), "train ghost isn't in the timetable"),
    (connection("in", "branch", "Cedar"), "train branch has no departure at Cedar"),
    (
      Connection { ..connection("in", "out", "Birch"), from_visit: 2 },
      "train in has no arrival at Birch (visit 2)",
    ),
    (
      connection("out", "branch", "Birch"),
      "a connection needs out to arrive where branch then departs",
    ),
    (connection("in", "in", "Birch"), "a connection needs in to arrive where in then departs"),
  ] {
    expect objection(Timetable { trains, connections: [link] }) == expected
  }

  expect objection(Timetable { trains, turnarounds: [turnaround("in", "out")] }) == ""
  expect objection(Timetable { trains, turnarounds: [turnaround("in", "branch")] })
    == "a turnaround needs in to arrive where branch then departs"
  expect objection(Timetable { trains, turnarounds: List.filled(20_001, turnaround("in", "out")) })
    == "a day can have 20000 connections and turnarounds at most"
}
