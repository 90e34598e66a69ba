import ./samples { day_of, railway, reports_of, train }

const planned = "Ash 08:00, Birch 08:10 08:11, Cedar 08:20 08:21, Dale 08:30"

// Returns the minutes lost at each point, if the reports at `missing` never come.
fn minutes_lost(actual: Str, missing: [Int] = []) -> List<Int> {
  var reports = reports_of(train("1", actual))
  for index in missing.reversed() { _ = reports.remove(index) }
  day = day_of(railway([train("1", planned)]), reports)
  List.filled_by(day.points.size, point => day.newly_lost(point) / 60)
}

test "carried delay isn't counted again" {
  expect minutes_lost("Ash 08:05, Birch 08:15 08:16, Cedar 08:25 08:28, Dale 08:37")
    == [5, 0, 0, 0, 2, 0]
}

test "time that's made up and lost again is newly lost" {
  expect minutes_lost("Ash 08:05, Birch 08:12 08:13, Cedar 08:25 08:26, Dale 08:30")
    == [5, 0, 0, 3, 0, 0]
}

test "an early train loses nothing until it's late" {
  expect minutes_lost("Ash 07:58, Birch 08:07 08:11, Cedar 08:17 08:22, Dale 08:31")
    == [0, 0, 0, 0, 1, 0]
}

test "a loss between reports is counted at the next one" {
  actual = "Ash 08:05, Birch 08:16 08:18, Cedar 08:27 08:28, Dale 08:37"
  expect minutes_lost(actual, missing: [1, 2]) == [5, 0, 0, 2, 0, 0]
  expect minutes_lost(actual, missing: [0, 5]) == [0, 6, 1, 0, 0, 0]
}

test "one train's lateness isn't carried by the next in the timetable" {
  timetable = railway([train("1", "Ash 08:00, Birch 08:10"), train("2", "Ash 07:00, Birch 07:10")])
  reports = reports_of(train("1", "Ash 08:05, Birch 08:15"))
    + reports_of(train("2", "Ash 07:05, Birch 07:15"))
  expect day_of(timetable, reports).losses() == [2, 0]
}
