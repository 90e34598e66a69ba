// How delay is followed from train to train, by examples and against the slow model.
import ./incident { Incident }
import ./model { Held, Model, Second }
import ./reports { Report }
import ./rulings { Rulings }
import ./samples {
  all_shown, connection, costs, crew, day_of, door_jam, failure, leaving, past_eight, railway, ran,
  ruling, shown, train, turnaround,
}
import ./timetable { Timetable, Train }
import ./views
import ./worlds { World, before_and_after_rulings, random_convoy }

test "a delay is followed through shared track, a connection and a turnaround" {
  var timetable = railway([
    train("a", "Ash 08:00 >up, Birch 08:10"),
    train("b", "Ash 08:05 >up, Birch 08:15"),
    train("c", "Birch 08:20, Cedar 08:30"),
    train("d", "Cedar 08:36, Birch 08:46"),
  ])

  timetable.connections = [connection("b", "c", "Birch")]
  timetable.turnarounds = [turnaround("c", "d")]
  reports = ran([
    "a: Ash 08:10, Birch 08:20",
    "b: Ash 08:12, Birch 08:22",
    "c: Birch 08:25, Cedar 08:35",
    "d: Cedar 08:41, Birch 08:51",
  ])

  expect all_shown(day_of(timetable, reports, [door_jam("a", "Ash", "08:00", "08:10")])) == [
    "a: 600 i0",
    "b: 420 i0 by a train_ahead late_train",
    "c: 300 i0 by b connection late_train",
    "d: 240 i0 by c turnaround late_train",
    "d: 60 unexplained",
  ]
  expect all_shown(day_of(timetable, reports)).all(line => line.contains("unexplained"))
}

// Train a has a jam of 3 minutes at Ash and one of 4 at Birch, and its vehicle then becomes b.
fn after_two_jams(a_arrives: Str, b_departs: Str, others: [Incident] = []) -> List<Text> {
  timetable = Timetable {
    trains: [
      train("a", "Ash 08:00, Birch 08:10 08:10, Cedar 08:20"),
      train("b", "Cedar 08:25, Ash 09:00"),
    ],
    turnarounds: [turnaround("a", "b")],
  }

  reports =
    ran(["a: Ash 08:03, Birch 08:13 08:17, Cedar {a_arrives}", "b: Cedar {b_departs}, Ash 09:00"])
  jams: List<Incident> = [
    door_jam("a", "Ash", "08:00", "08:03"),
    door_jam("a", "Birch", "08:13", "08:17"),
  ]
  shown(day_of(timetable, reports, jams + others), "b")
}

const by_vehicle: Str = "by a turnaround late_train"

test "a train passes on each incident's part of its lateness, and sheds the oldest first" {
  expect after_two_jams("08:27", "08:32") == ["180 i0 {by_vehicle}", "240 i1 {by_vehicle}"]
  expect after_two_jams("08:25", "08:30") == ["60 i0 {by_vehicle}", "240 i1 {by_vehicle}"]
  expect after_two_jams("08:22", "08:27") == ["120 i1 {by_vehicle}"]
}

test "a hold that's interrupted doesn't pass on the same seconds twice" {
  expect after_two_jams("08:27", "08:32", [door_jam("b", "Cedar", "08:27", "08:29")])
    == ["120 i0 {by_vehicle}", "120 i2", "180 i1 {by_vehicle}"]
}

test "a missed turn goes to what made the train late, and not to the train that went ahead" {
  timetable =
    railway([train("a", "Ash 08:00 >up, Birch 08:10"), train("b", "Ash 08:05 >up, Birch 08:15")])
  reports = ran(["b: Ash 08:07, Birch 08:17", "a: Ash 08:09, Birch 08:19"])
  jams = [door_jam("a", "Ash", "08:00", "08:06"), door_jam("b", "Ash", "08:05", "08:07")]
  expect all_shown(day_of(timetable, reports, jams))
    == ["b: 120 i1", "a: 360 i0", "a: 60 unexplained", "a: 120 i0 by b train_ahead missed_turn"]
}

test "a train that breaks down on its way, and so misses its turn, charges the wait to that" {
  timetable = railway([
    train("a", "Ash 08:00, Birch 08:10 @p"),
    train("b", "Dale 08:00, Birch 08:18 08:28 @p, Elm 08:40"),
  ])
  reports = ran(["a: Ash 08:00, Birch 08:30", "b: Dale 08:00, Birch 08:18 08:28, Elm 08:40"])
  breakdown = Incident { ..door_jam("a", "Ash", "08:02", "08:12"), station: none }
  expect all_shown(day_of(timetable, reports, [breakdown]))
    == ["a: 600 i0", "a: 600 i0 by b train_ahead missed_turn"]
}

test "one jammed door delays forty trains" {
  var trains = List<Train>(), reports = List<Report>()
  for n in 0..=45 {
    (planned, actual) = (3 * n, max(3 * n, 41 + 2 * n))
    trains.push(train("{n}", "Ash {past_eight(planned)} >up, Birch {past_eight(planned + 10)}"))
    reports.append(ran(["{n}: Ash {past_eight(actual)}, Birch {past_eight(actual + 10)}"]))
  }

  lines = all_shown(day_of(railway(trains), reports, [door_jam("0", "Ash", "08:00", "08:41")]))
  expect lines[1..]
    == List.filled_by(40, n => "{n + 1}: {60 * (40 - n)} i0 by {n} train_ahead late_train")
}

test "a train that's let go last of the forty still charges its wait to the jammed door" {
  var trains = List<Train>(), reports = List<Report>()
  for turn, n in [0] + List.filled_by(39, n => n + 2) + [1] {
    (planned, actual) = (3 * n, 50 + 2 * turn)
    trains.push(train("{n}", "Ash {past_eight(planned)} >up, Birch {past_eight(planned + 10)}"))
    reports.append(ran(["{n}: Ash {past_eight(actual)}, Birch {past_eight(actual + 10)}"]))
  }

  lines = shown(day_of(railway(trains), reports, [door_jam("0", "Ash", "08:00", "08:50")]), "1")
  expect lines[0] == "2940 i0 by 0 train_ahead late_train"
  expect lines[1..] == List.filled_by(39, n => "120 i0 by {n + 2} train_ahead missed_turn")
}

// 1A leaves 15 minutes late, and the others follow it two minutes apart. From 3A on, they were
// planned late enough to take on only its newest seven.
fn queue(size: Int, incidents: [Incident], rulings: Rulings = Map()) -> Day {
  var trains = List<Train>(), reports = List<Report>()
  for n in 0..size {
    planned = 2 * n + if n < 2 { 0 } else { 8 }
    trains.push(
      train("{n + 1}A", "Ash {past_eight(planned)} >up, Birch {past_eight(planned + 10)}")
    )
    reports.append(ran(["{n + 1}A: Ash {past_eight(2 * n + 15)}"]))
  }

  day_of(railway(trains), reports, incidents, rulings)
}

fn door_logged_late() -> Incident { failure("1A", "08:01", "08:08") }

test "a queue passes on its newest delay, though that cause also came before another" {
  day = queue(3, [door_logged_late()])
  expect costs(day) == [840, 1380] and views.unexplained(day, 20).count == 1
  expect shown(day, "2A")
    == ["480 unexplained by 1A train_ahead late_train", "420 i0 by 1A train_ahead late_train"]
  expect shown(day, "3A") == ["420 unexplained by 2A train_ahead late_train"]
  expect costs(queue(40, [door_logged_late()]))[0] == 840
  expect costs(queue(3, [failure("1A", "08:00", "08:08")]))[0] == 960
}

test "a ruling on what's unexplained at the head of a queue leaves the door's total alone" {
  rulings: Rulings = Map.of_pairs([(("1A", leaving("Ash")), ruling(900, "i0"))])
  incidents = [crew("Ash"), door_logged_late()]
  expect costs(queue(3, incidents, rulings)) == [1380, 840, 0]
  expect costs(queue(3, incidents)) == [0, 840, 1380]
}

test "moving off goes to the cause of a wait's last second" {
  timetable = Timetable { ..queue(2, []).timetable, move_off_seconds: 20 }
  day = day_of(timetable, ran(["1A: Ash 08:15", "2A: Ash 08:17:15"]), [door_logged_late()])
  expect shown(day, "2A").last() == "15 unexplained by 1A train_ahead late_train, moving off"
  expect costs(day) == [840, 975]
}

test "every second is assigned as the slow model assigns it" (seed: u32) {
  for offset in 0..10 {
    for world in before_and_after_rulings(u64(seed) * 10 + u64(offset)) { check(world) }
  }
}

test "so is every second of a convoy, whose causes are interleaved" (seed: u32) {
  check(random_convoy(u64(seed)))
}

test "so is every second where trains keep passing each other" (seed: u32) {
  for ahead in 0..8 {
    var world = worlds.random_scramble(u64(seed) * 8 + u64(ahead))
    world.mark_each_second("t{ahead}")
    check(world)
  }
}

test "so is every second of a chase, whose waits leave out many" (seed: u32) {
  var world = worlds.random_chase(u64(seed))
  world.mark_each_second("t0")
  check(world)
}

fn check(world: World) {
  expect seconds_of(Trace(world.day()))
    == Model(world).lost.map(seconds => seconds.map(it => Second { ..it, origin: none }))
}

fn seconds_of(trace: Trace) -> List<List<Second>> {
  var lost = List.filled(trace.losses.size, List<Second>())
  for point, loss in trace.losses {
    for stretch in loss.stretches {
      share = loss.shares[stretch.share]
      lost[point].grow_by(stretch.seconds, Second {
        share: (point, Int(stretch.share)),
        incident: share.incident.map(each => Int(each)),
        held: share.hold.map(hold => {
          Held {
            by: hold.by,
            kind: hold.relation.kind().name,
            track: hold.relation.track(),
            reason: hold.reason.name,
          }
        }),
        parent: share.parent.map(id => (Int(id.point), Int(id.index))),
        ruled: share.ruled,
        moving_off: share.moving_off,
      })
    }
  }

  lost
}
