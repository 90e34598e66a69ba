import server/scenarios
import ./clients { ask, cost, post_incident, with_day }
import ./incident { Incident }
import ./reports { Report }
import ./samples {
  connection, costs, day_of, failure, past_eight, railway, ran, shown, train, turnaround,
}
import ./timetable { Gap, Timetable, Turnaround }
import ./times

// Describes each hold, for the seconds in which its train was overdue. Each loss is taken alone.
fn all_holds(timetable: Timetable, reports: [Report]) -> List<Text> {
  day = day_of(timetable, reports)
  (traffic, eight) = (Traffic(day), times.second_of(samples.at("08:00")))
  day.losses().flat_map(point => {
    holds_at(day, point, traffic, Waited(day), Dropped(), is_stopped: false).map(hold => {
      ends = [max(hold.from, day.due(point)), hold.until]
      seconds = ends.map(second => past_eight((second - eight).floor_div(60))).join("-")
      why = "{hold.relation.kind().name} {hold.reason.name}"
      "{day.points[hold.by].train} held {day.points[point].train} {seconds} {why}"
    })
  })
}

fn two_on_a_line() -> Timetable {
  railway([train("1", "Ash 08:00 >up, Birch 08:10"), train("2", "Ash 08:05 >up, Birch 08:15")])
}

test "a late train holds the one behind it, at either end of the line" {
  expect all_holds(two_on_a_line(), ran(["1: Ash 08:10, Birch 08:20", "2: Ash 08:13, Birch 08:23"]))
    == ["1 held 2 08:05-08:12 train_ahead late_train"]
  expect all_holds(two_on_a_line(), ran(["1: Ash 08:00, Birch 08:20", "2: Ash 08:05, Birch 08:22"]))
    == ["1 held 2 08:15-08:22 train_ahead late_train"]
}

test "a train that was due first but went second holds nobody" {
  expect all_holds(two_on_a_line(), ran(["1: Ash 08:30, Birch 08:40", "2: Ash 08:09, Birch 08:19"]))
    == ["2 held 1 08:09-08:11 train_ahead missed_turn"]
}

test "a train that went out of turn answers for the time that it then lost on the track" {
  reports = ran(["2: Ash 08:05, Birch 08:35", "1: Ash 08:07, Birch 08:37"])
  expect all_holds(two_on_a_line(), reports) == [
    "2 held 1 08:05-08:07 train_ahead missed_turn",
    "2 held 1 08:17-08:37 train_ahead late_train",
  ]
}

test "nobody is blamed unless the reports show who was first" {
  tied = ran(["1: Ash 08:10, Birch 08:20", "2: Ash 08:10, Birch 08:22"])
  expect all_holds(two_on_a_line(), tied).is_empty()

  overtaken = ran(["1: Ash 08:06, Birch 08:20", "2: Ash 08:05, Birch 08:22"])
  expect all_holds(two_on_a_line(), overtaken).all(hold => hold.starts_with("2 held 1"))

  reports = ran(["1: Ash 08:00, Birch 08:20", "2: Ash 08:05, Birch 08:22"])
  expect all_holds(two_on_a_line(), [reports[0], reports[1], reports[3]]).is_empty()
}

test "a single line has to be clear before a train enters from the other end" {
  timetable =
    railway([train("1", "Ash 08:00 >one, Birch 08:10"), train("2", "Birch 08:15 >one, Ash 08:25")])
  expect all_holds(timetable, ran(["1: Ash 08:00, Birch 08:20", "2: Birch 08:22, Ash 08:32"]))
    == ["1 held 2 08:15-08:22 train_ahead late_train"]
}

// This needs the server, since it's the store that puts the trains in order of their names.
test "of two trains that leave a track in one second, the name that sorts last is blamed"
    with scenarios {
  (name, blamed, expected) = each(("1A", "2A", [900, 1350]), ("9A", "9A", [1530, 720]))
  var timetable = railway([
    train(name, "Ash 08:00 >one, Birch 08:10"),
    train("2A", "Ash 08:03 >one, Birch 08:13"),
    train("5B", "Birch 08:15 >one, Ash 08:25"),
  ])

  timetable.tracks[0].min_gap_seconds = 30
  reports =
    ran(["{name}: Ash 08:00, Birch 08:25", "2A: Ash 08:03, Birch 08:25", "5B: Birch 08:25:30"])
  with_day(timetable, reports, () => {
    ids = [name, "2A"].map(on => post_incident(failure(on, "08:05", "08:20")).text_at("id"))
    expect ids.map(id => cost(id)) == expected
    waited = ask("losses?train=5B")
    expect waited.int_at("losses.0.shares.0.seconds") == 630
    expect waited.text_at("losses.0.shares.0.held_by.train") == blamed
  })
}

test "a train waits outside for its platform, even if the other's arrival went unreported" {
  timetable = railway([
    train("1", "Ash 08:00, Birch 08:05 08:06 @b1, Cedar 08:10"),
    train("2", "Dale 08:00, Birch 08:10 @b1"),
  ])

  var reports = ran(["1: Ash 08:00, Birch 08:05 08:16, Cedar 08:20", "2: Dale 08:00, Birch 08:18"])
  if each(false, true) { _ = reports.remove(1) }
  expect all_holds(timetable, reports) == ["1 held 2 08:10-08:18 train_ahead late_train"]
}

test "a queue that's let go out of order still leads back to the train that stopped it" {
  var timetable = two_on_a_line()
  timetable.trains.push(train("3", "Ash 08:10 >up, Birch 08:20"))
  reports =
    ran(["1: Ash 08:15, Birch 08:25", "3: Ash 08:17, Birch 08:27", "2: Ash 08:19, Birch 08:29"])
  expect all_holds(timetable, reports) == [
    "1 held 3 08:10-08:17 train_ahead late_train",
    "3 held 2 08:17-08:19 train_ahead missed_turn",
    "1 held 2 08:05-08:17 train_ahead late_train",
  ]
}

test "a tight timetable or an early train is nobody's delay" {
  tight =
    railway([train("1", "Ash 08:00 >up, Birch 08:10"), train("2", "Ash 08:01 >up, Birch 08:11")])
  expect all_holds(tight, ran(["1: Ash 08:03, Birch 08:13", "2: Ash 08:05, Birch 08:15"]))
    == ["1 held 2 08:02-08:05 train_ahead late_train", "1 held 2 08:01-08:02 train_ahead no_room"]
  expect all_holds(two_on_a_line(), ran(["2: Ash 07:59, Birch 08:09", "1: Ash 08:01, Birch 08:11"]))
    == ["2 held 1 08:00-08:01 train_ahead no_room"]
}

test "a train waits for its vehicle or a connection, but not for one that it left without" {
  trains = [train("in", "Ash 08:00, Birch 08:10"), train("out", "Birch 08:15, Cedar 08:25")]
  turning = Timetable { trains, turnarounds: [turnaround("in", "out")] }
  connecting = Timetable { trains, connections: [connection("in", "out", "Birch")] }
  waited = ran(["in: Ash 08:00, Birch 08:20", "out: Birch 08:24, Cedar 08:34"])
  expect all_holds(turning, waited) == ["in held out 08:15-08:24 turnaround late_train"]
  expect all_holds(connecting, waited) == ["in held out 08:15-08:23 connection late_train"]
  expect all_holds(connecting, ran([
    "in: Ash 08:00, Birch 08:20:01",
    "out: Birch 08:20, Cedar 08:30",
  ])).is_empty()
}

test "a train doesn't hold itself" {
  shuttle = railway([train("1", "Ash 08:00 >one, Birch 08:10 08:11 @b1 >one, Ash 08:21")])
  expect all_holds(shuttle, ran(["1: Ash 08:00, Birch 08:12 08:14, Ash 08:24"])).is_empty()
}

test "a train's own vehicle isn't the train ahead of it, though the track's gap is the longer" {
  (incoming, outgoing) = each(
    ("Ash 08:00, Birch 08:10 @b1", "Birch 08:15 @b1, Ash 08:25"),
    ("Ash 08:00 >one, Birch 08:10", "Birch 08:15 >one, Ash 08:25"),
  )

  var timetable = railway([train("in", incoming), train("out", outgoing)])
  timetable.turnarounds = [Turnaround { ..turnaround("in", "out"), min_gap_seconds: 60 }]
  expect all_holds(timetable, ran(["in: Ash 08:10, Birch 08:20", "out: Birch 08:22, Ash 08:32"]))
    == ["in held out 08:15-08:21 turnaround late_train"]
}

// The vehicle of `in` becomes `out` at the platform b1, which `other` uses too.
fn terminus(other: Str) -> Timetable {
  var timetable = railway([
    train("in", "Ash 08:00, Birch 08:10 @b1"),
    train("out", "Birch 08:20 @b1, Ash 08:30"),
    train("other", other),
  ])

  timetable.turnarounds = [turnaround("in", "out")]
  timetable
}

test "a train isn't held by one that came onto the platform after its vehicle" {
  reports = ran([
    "in: Ash 08:00, Birch 08:10",
    "other: Dale 08:20, Birch 08:30",
    "out: Birch 08:31, Ash 08:41",
  ])

  expect all_holds(terminus("Dale 08:05, Birch 08:15 @b1"), reports).is_empty()
}

test "a vehicle keeps its platform for as long as it takes to turn round" {
  reports = ran([
    "in: Ash 08:00, Birch 08:10",
    "out: Birch 08:20, Ash 08:30",
    "other: Dale 08:00, Birch 08:22",
  ])

  expect all_holds(terminus("Dale 07:50, Birch 08:00 @b1"), reports)
    .has("out held other 08:10-08:22 train_ahead missed_turn")
}

test "a vehicle may have been in a siding if another train left its platform meanwhile" {
  reports = ran([
    "in: Ash 08:00, Birch 08:10",
    "other: Dale 08:05, Birch 08:14 08:25, Elm 08:35",
    "out: Birch 08:27, Ash 08:37",
  ])

  expect all_holds(terminus("Dale 08:05, Birch 08:14 08:15 @b1, Elm 08:25"), reports)
    == ["other held out 08:20-08:27 train_ahead late_train"]
}

test "a train that leaves a platform together with a turning vehicle isn't held by it" {
  reports = ran([
    "in: Ash 08:00, Birch 08:10",
    "other: Dale 08:05, Birch 08:14 08:25, Elm 08:35",
    "out: Birch 08:25, Ash 08:35",
  ])

  expect all_holds(terminus("Dale 08:05, Birch 08:14 08:15 @b1, Elm 08:25"), reports).is_empty()
}

type Minute = Int where 0 <= it <= 15

// Returns each second for which a train was held on a track, why, and whether it was `other`.
fn seconds_held(timetable: Timetable, reports: [Report]) -> Set<(Int, Reason, Bool)> {
  day = day_of(timetable, reports)
  traffic = Traffic(day)
  var held = Set<(Int, Reason, Bool)>()
  for point in day.losses() {
    for hold in holds_at(day, point, traffic, Waited(day), Dropped(), is_stopped: false)
        .filter(it => it.relation.kind() is :train_ahead) {
      for second in max(hold.from, day.due(point))..hold.until {
        held.add((second, hold.reason, day.points[point].train == "other"))
      }
    }
  }

  held
}

test "a vehicle that turns round holds and is held just as a train that calls there is" (
  planned: Minute,
  late: Minute,
  overstay: Minute,
) {
  (due, arrives) = (planned * 2, planned * 2 + late)
  var turning = terminus("Dale 07:50, Birch 08:{due.zero_pad(2)} @b1")

  // A late vehicle only carries all of its lateness on if it needs the whole stop to turn round.
  (comes_in, gap) = each(("08:10", 300), ("08:16", 600))
  turning.turnarounds[0].min_gap_seconds = gap
  calling = railway([train("in", "Ash 08:00, Birch 08:10 08:20 @b1, Ash 08:30"), turning.trains[2]])

  other = "other: Dale 07:50, Birch 08:{arrives.zero_pad(2)}"
  inward = "in: Ash 08:00, Birch {comes_in}"
  onward = "08:{20 + overstay}, Ash 08:{30 + overstay}"
  expect seconds_held(turning, ran([other, inward, "out: Birch {onward}"]))
    == seconds_held(calling, ran([other, "{inward} {onward}"]))
}

test "a train isn't held by the one that its vehicle is joined to" {
  var timetable = terminus("Dale 08:00, Birch 08:12 @b1")
  timetable.turnarounds.push(turnaround("other", "out"))
  reports =
    ran(["in: Ash 08:00, Birch 08:10", "other: Dale 08:00, Birch 08:25", "out: Birch 08:25"])
  expect all_holds(timetable, reports).all(hold => hold.starts_with("other held out"))
}

// 1A was due at the platform first, but 2A's vehicle gets there before it, and leaves as 3B.
fn turning_out_of_turn(min_gap_seconds: Gap = 300) -> Timetable {
  var timetable = railway([
    train("1A", "Ash 07:50, Birch 08:00 08:01 @p, Cedar 08:10"),
    train("2A", "Dale 08:00, Birch 08:10 @p"),
    train("3B", "Birch 08:30 @p, Dale 08:40"),
  ])

  timetable.tracks[0].min_gap_seconds = 60
  timetable.turnarounds = [Turnaround { ..turnaround("2A", "3B"), min_gap_seconds }]
  timetable
}

test "a fault that keeps a late vehicle at its platform is charged with the wait for that" {
  reports = ran(["1A: Ash 08:15, Birch 08:41", "2A: Dale 08:10, Birch 08:20", "3B: Birch 08:40"])
  faults = [failure("1A", "07:50", "08:15"), failure("3B", "08:30", "08:40")]
  day = day_of(turning_out_of_turn(), reports, faults)
  expect shown(day, "1A")
    == ["1500 i0", "360 i0 by 3B train_ahead missed_turn", "600 i1 by 3B train_ahead late_train"]
  expect costs(day) == [1860, 1200, 600]
}

test "time that a vehicle's late arrival forced on its next run wasn't lost at the platform" {
  reports = ran(["1A: Ash 08:18, Birch 08:41", "2A: Dale 08:18, Birch 08:28", "3B: Birch 08:40"])
  faults = [failure("1A", "07:50", "08:18"), failure("3B", "08:33", "08:40")]
  day = day_of(turning_out_of_turn(), reports, faults)
  expect shown(day, "1A").last() == "420 i1 by 3B train_ahead late_train"
  expect costs(day) == [2040, 840, 1260]
}

test "if a turnaround is listed twice, its longer gap says what was lost at the platform" {
  gaps = each([300, 480], [480, 300])
  var timetable = turning_out_of_turn(gaps[0])
  timetable.turnarounds.extend(turning_out_of_turn(gaps[1]).turnarounds)
  reports = ran(["1A: Ash 08:18, Birch 08:41", "2A: Dale 08:18, Birch 08:28", "3B: Birch 08:40"])
  faults = [failure("1A", "07:50", "08:18"), failure("3B", "08:30", "08:40")]
  day = day_of(timetable, reports, faults)
  expect shown(day, "1A")
    == ["1680 i0", "540 i0 by 3B train_ahead missed_turn", "240 i1 by 3B train_ahead late_train"]
  expect costs(day) == [2220, 840, 1080]
}

test "a fault at a platform gets what it cost both trains, however late its vehicle came in" (
  late: Minute,
  gap: Minute,
  lasts: Minute,
) {
  arrives = 10 + 2 * late
  ready = max(30, arrives + 2 * gap)
  leaves = ready + 1 + lasts
  reports = ran([
    "1A: Ash 08:00, Birch {past_eight(leaves + 1)}",
    "2A: Dale {past_eight(arrives - 10)}, Birch {past_eight(arrives)}",
    "3B: Birch {past_eight(leaves)}",
  ])

  door = failure("3B", past_eight(ready), past_eight(leaves))
  day = day_of(turning_out_of_turn(120 * gap), reports, [door])
  expect costs(day)[0] == 2 * 60 * (leaves - ready)
}

// 2A is planned to set out from a platform with no gap just as 1A is planned onto it. 1A gets there
// first, and 2A leaves as it does.
fn handed_over(arrives: Str, incidents: [Incident]) -> Day {
  var timetable = railway([
    train("1A", "Ash 07:56, Birch 08:06 08:16 @p, Cedar 08:30"),
    train("2A", "Birch 08:06 @p, Cedar 08:20"),
  ])

  timetable.tracks[0].min_gap_seconds = 0
  day_of(timetable, ran(["1A: Ash 07:56, Birch {arrives} 08:16", "2A: Birch 08:16"]), incidents)
}

test "a late train has missed its turn, though it was planned out as the other was planned in" {
  day = handed_over("08:06", [failure("2A", "08:00", "08:07")])
  expect shown(day, "2A") == ["60 i0", "540 i0 by 1A train_ahead missed_turn"]
  expect costs(day) == [600, 0]
}

test "that wait is unexplained if the train wasn't late when it began, or the other ran early" {
  no_room = "unexplained by 1A train_ahead no_room"
  expect shown(handed_over("08:06", []), "2A") == ["600 {no_room}"]
  expect shown(handed_over("08:06", [failure("2A", "08:07", "08:10")]), "2A")
    == ["60 {no_room}", "180 i0", "360 {no_room}"]
  expect shown(handed_over("08:05", [failure("2A", "08:00", "08:07")]), "2A")
    == ["60 i0", "540 {no_room}"]
}

type Margin = Int where 0 <= it <= 2

test "a fault that costs a train its platform gets the wait, in any timetable that can be kept" (
  gap: Margin,
  slack: Margin,
  late: Margin,
  overlap: Margin,
) {
  due = 6 + gap + slack
  (arrives, leaves) = (due + late, due + late + 10)
  var timetable = railway([train("2A", "Birch 08:06 @p, Cedar 08:20")])
  timetable.tracks[0].min_gap_seconds = 60 * gap
  var reports = ran(["2A: Birch {past_eight(leaves + gap)}"])
  if each(false, true) {
    stop = "Birch {past_eight(due)} {past_eight(due + 10)} @p"
    timetable.trains.push(train("1A", "Ash 07:56, {stop}, Cedar 08:30"))
    reports.append(ran(["1A: Ash 07:56, Birch {past_eight(arrives)} {past_eight(leaves)}"]))
  } else {
    timetable.trains.push(train("1A", "Ash 07:56, Birch {past_eight(due)} @p"))
    timetable.trains.push(train("3B", "Birch {past_eight(due + 10)} @p, Ash 08:30"))
    timetable.turnarounds = [Turnaround { ..turnaround("1A", "3B"), min_gap_seconds: 600 }]
    reports.append(ran(["1A: Ash 07:56, Birch {past_eight(arrives)}"]))
    reports.append(ran(["3B: Birch {past_eight(leaves)}"]))
  }

  door = failure("2A", "08:00", past_eight(max(arrives + overlap, 7)))
  expect costs(day_of(timetable, reports, [door]))[0] == 60 * (leaves + gap - 6)
}
