import ./refusal { message_of }
import ./samples { at, today, train }

// Returns why the timetable is refused, or "" if it isn't.
fn objection(timetable: Timetable, day: Date = today) -> Text {
  timetable.validate(day) catch e { return message_of(e) else "no message" }
  ""
}

fn objection_to(only: Train) -> Text { objection(Timetable { trains: [only] }) }

test "a train runs forward, from a departure to an arrival" {
  expect objection_to(train("1", "Ash 08:00, Birch 08:05 08:05, Cedar 08:10")) == ""
  expect objection_to(train("1", "Ash 08:00")) == "train 1 needs 2 to 200 calls"
  expect objection_to(train("1", "Ash 08:00, Birch 08:05 08:04, Cedar 08:10"))
    == "train 1 goes back in time at Birch"
  expect objection_to(train("1", "Ash 08:00, Birch 08:05, Cedar 08:10"))
    == "train 1 has to depart from every call but its last"

  var from_nowhere = train("1", "Ash 08:00, Birch 08:05")
  from_nowhere.calls[0].arrives = at("07:59")
  expect objection_to(from_nowhere) == "train 1 has to arrive at every call but its first"
}

test "a train's name is used once a day" {
  one = train("1", "Ash 08:00, Birch 08:05")
  expect objection(Timetable { trains: [one, one] }) == "train 1 is listed twice"
}

test "a timetable may spill into the days around its own" {
  timetable = Timetable { trains: [train("1", "Ash 00:00, Birch 23:59:59")] }
  for shift in -3..=2 {
    day = today.plus_days(shift) else panic("that's a date")
    expected = if -2 <= shift <= 1 { "" } else { "train 1 is at Ash too far from {day}" }
    expect objection(timetable, day) == expected
  }
}

test "a day has a limit on its trains and calls" {
  short = train("1", "Ash 08:00, Birch 08:05")
  expect objection(Timetable { trains: List.filled(5_001, short) })
    == "a day can have 5000 trains at most"

  long = Train { name: "1", calls: List.filled(201, short.calls[0]) }
  expect objection_to(long) == "train 1 needs 2 to 200 calls"
  expect objection(Timetable { trains: List.filled(498, long) })
    == "a day can have 100000 calls at most"
}

test "visits to a station are counted for arrivals and departures apart" {
  loop_line = train("1", "Ash 08:00, Birch 08:05 08:06, Ash 08:10 08:11, Birch 08:15")
  expect loop_line.timings().map(each => each.timing.visit) == [1, 1, 1, 1, 2, 2]
}
