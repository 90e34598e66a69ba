import server/scenarios
import ./clients { ask, cost, post_incident, with_day }
import ./incident { Incident }
import ./reports { Report }
import ./samples { connection, day_of, door_jam, failure, railway, ran, shown, train }
import ./timetable { Connection, Timetable }
import ./views

// 1A needs the platform that 3B has, and 3B waits there for 1A's passengers.
fn ring() -> Timetable {
  var timetable = railway([
    train("1A", "Ash 08:00, Birch 08:10 @p"),
    train("3B", "Dale 07:55, Birch 08:05 08:12 @p, Cedar 08:20"),
  ])

  timetable.tracks[0].min_gap_seconds = 0
  timetable.connections = [tight_connection("1A", "3B")]
  timetable
}

fn tight_connection(from: Str, to: Str) -> Connection {
  Connection { ..connection(from, to, "Birch"), min_gap_seconds: 0 }
}

fn ring_reports() -> List<Report> {
  ran(["1A: Ash 08:05, Birch 08:20", "3B: Dale 07:55, Birch 08:05 08:20"])
}

fn door() -> Incident { door_jam("1A", "Ash", "08:00", "08:05") }

test "a ring loses its wait for the event that was planned later" {
  var timetable = ring(), reports = ring_reports()
  if each(false, true) { timetable.trains.reverse() }
  if each(false, true) { reports.reverse() }
  day = day_of(timetable, reports, [door()])
  expect shown(day, "1A") == ["300 i0", "300 unexplained"]
  expect shown(day, "3B")
    == ["180 i0 by 1A connection late_train", "300 unexplained by 1A connection late_train"]

  summary = views.summary(samples.today, day)
  expect summary.lost_seconds == 1080 and summary.unexplained.seconds == 600
  expect summary.incidents[0].total.value.seconds == 480
  expect views.tree_view(day, 0).nodes.map(node => node.branch_seconds) == [480, 180]
}

test "waits that lead into a ring or out of it still count" {
  var timetable = ring()
  timetable.trains.insert(0, train("4C", "Birch 08:11, Elm 08:20"))
  timetable.trains.push(train("5D", "Elm 07:50, Birch 08:00 08:13 @p, Fir 08:20"))
  timetable.connections.push(tight_connection("1A", "4C"))
  others = ran(["4C: Birch 08:20", "5D: Elm 07:50, Birch 08:00 08:20"])
  jam = door_jam("5D", "Birch", "08:13", "08:20")
  day = day_of(timetable, ring_reports() + others, [door(), jam])
  expect shown(day, "1A") == ["300 i0", "300 i1 by 5D train_ahead late_train"]
  expect shown(day, "4C")
    == ["240 i0 by 1A connection late_train", "300 i1 by 1A connection late_train"]
}

test "there's no ring if a train's own incident has all of its wait" {
  jam = door_jam("3B", "Birch", "08:12", "08:20")
  expect shown(day_of(ring(), ring_reports(), [door(), jam]), "1A")
    == ["300 i0", "300 i1 by 3B train_ahead late_train"]
}

// This needs the server, since it's the store that puts the trains in order of their names.
test "a tie in a ring goes by the trains' names, and not by how they're listed" with scenarios {
  (name, for_door, unexplained) = each(("1A", 600, 600), ("9A", 300, 900))
  var timetable = railway([
    train(name, "Ash 08:00, Birch 08:10 @p"),
    train("3B", "Dale 07:55, Birch 08:05 08:10 @p, Cedar 08:20"),
  ])

  timetable.tracks[0].min_gap_seconds = 0
  timetable.connections = [tight_connection(name, "3B")]
  if each(false, true) { timetable.trains.reverse() }
  leaves_birch = ran(["3B: Dale 07:55, Birch 08:05 08:20"])[1..]
  with_day(timetable, ran(["{name}: Ash 08:05, Birch 08:20"]) + leaves_birch, () => {
    expect cost(post_incident(failure(name, "08:00", "08:05")).text_at("id")) == for_door
    expect ask("summary").int_at("unexplained.seconds") == unexplained
  })
}
