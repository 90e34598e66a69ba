import ./samples { connection, day_of, door_jam, fault, railway, ran, train, turnaround }

test "each branch is listed whole before the next, and only for its own incident" {
  var timetable = railway([
    train("a", "Ash 08:00 >up, Birch 08:10"),
    train("b", "Birch 08:15, Cedar 08:25"),
    train("c", "Birch 08:15, Dale 08:25"),
    train("d", "Cedar 08:30, Birch 08:40"),
    train("e", "Ash 09:00 >up, Birch 09:10"),
  ])

  timetable.connections = [connection("a", "b", "Birch")]
  timetable.turnarounds = [turnaround("a", "c"), turnaround("b", "d")]
  reports = ran([
    "a: Ash 08:00, Birch 08:20",
    "b: Birch 08:23, Cedar 08:33",
    "c: Birch 08:25, Dale 08:35",
    "d: Cedar 08:40, Birch 08:50",
    "e: Ash 09:00, Birch 09:11",
  ])

  day = day_of(timetable, reports, [
    fault("up", "08:00", "10:00"),
    door_jam("d", "Cedar", "08:38", "08:40"),
    door_jam("d", "Cedar", "11:00", "11:01"),
  ])

  expect outline(day, 0) == ["a 36", "  b 16", "    d 8", "  c 10", "e 1"]
  expect outline(day, 1) == ["d 2"]
  expect outline(day, 2).is_empty()
}

// Each node's train, indented, with the minutes in its branch.
fn outline(day: Day, incident: Size) -> List<Text> {
  consequences(day, Trace(day), incident).map(node => {
    "{"  ".repeat(node.depth)}{day.points[node.share.point].train} {node.branch_seconds / 60}"
  })
}
