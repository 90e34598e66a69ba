import ./incident { Incident }
import ./model { Held, Model, Second }
import ./ranking { Ranking }
import ./reports { Report }
import ./rulings { Rulings }
import ./samples {
  all_shown, origins_of, past_eight, connection, costs, crew, day_of, door_jam, failure, leaving,
  railway, ran, ruling, shown, train, turnaround,
}
import ./timetable { Connection, Timetable, Train, Turnaround }
import ./views
import ./worlds { World, before_and_after_rulings, random_convoy, random_world }

test "a delay is followed through shared track, a connection and a turnaround" {
  var timetable = railway([
    train("a", "Ash 08:00 >up, Birch 08:10"),
    train("b", "Ash 08:05 >up, Birch 08:15"),
    train("c", "Birch 08:20, Cedar 08:30"),
    train("d", "Cedar 08:36, Birch 08:46"),
  ])

  timetable.connections = [connection("b", "c", "Birch")]
  timetable.turnarounds = [turnaround("c", "d")]
  reports = ran([
    "a: Ash 08:10, Birch 08:20",
    "b: Ash 08:12, Birch 08:22",
    "c: Birch 08:25, Cedar 08:35",
    "d: Cedar 08:41, Birch 08:51",
  ])

  expect all_shown(day_of(timetable, reports, [door_jam("a", "Ash", "08:00", "08:10")])) == [
    "a: 600 i0",
    "b: 420 i0 by a train_ahead late_train",
    "c: 300 i0 by b connection late_train",
    "d: 240 i0 by c turnaround late_train",
    "d: 60 unexplained",
  ]
  expect all_shown(day_of(timetable, reports)).all(line => line.contains("unexplained"))
}

// Train a has a jam of 3 minutes at Ash and one of 4 at Birch, and its vehicle then becomes b.
fn after_two_jams(a_arrives: Str, b_departs: Str, others: [Incident] = []) -> List<Text> {
  timetable = Timetable {
    trains: [
      train("a", "Ash 08:00, Birch 08:10 08:10, Cedar 08:20"),
      train("b", "Cedar 08:25, Ash 09:00"),
    ],
    turnarounds: [turnaround("a", "b")],
  }

  reports =
    ran(["a: Ash 08:03, Birch 08:13 08:17, Cedar {a_arrives}", "b: Cedar {b_departs}, Ash 09:00"])
  jams: List<Incident> = [
    door_jam("a", "Ash", "08:00", "08:03"),
    door_jam("a", "Birch", "08:13", "08:17"),
  ]
  shown(day_of(timetable, reports, jams + others), "b")
}

const by_vehicle: Str = "by a turnaround late_train"

test "a train passes on each incident's part of its lateness, and sheds the oldest first" {
  expect after_two_jams("08:27", "08:32") == ["180 i0 {by_vehicle}", "240 i1 {by_vehicle}"]
  expect after_two_jams("08:25", "08:30") == ["60 i0 {by_vehicle}", "240 i1 {by_vehicle}"]
  expect after_two_jams("08:22", "08:27") == ["120 i1 {by_vehicle}"]
}

test "a hold that's interrupted doesn't pass on the same seconds twice" {
  expect after_two_jams("08:27", "08:32", [door_jam("b", "Cedar", "08:27", "08:29")])
    == ["120 i0 {by_vehicle}", "120 i2", "180 i1 {by_vehicle}"]
}

test "a missed turn goes to what made the train late, and not to the train that went ahead" {
  timetable =
    railway([train("a", "Ash 08:00 >up, Birch 08:10"), train("b", "Ash 08:05 >up, Birch 08:15")])
  reports = ran(["b: Ash 08:07, Birch 08:17", "a: Ash 08:09, Birch 08:19"])
  jams = [door_jam("a", "Ash", "08:00", "08:06"), door_jam("b", "Ash", "08:05", "08:07")]
  expect all_shown(day_of(timetable, reports, jams))
    == ["b: 120 i1", "a: 360 i0", "a: 60 unexplained", "a: 120 i0 by b train_ahead missed_turn"]
}

test "a train that breaks down on its way, and so misses its turn, charges the wait to that" {
  timetable = railway([
    train("a", "Ash 08:00, Birch 08:10 @p"),
    train("b", "Dale 08:00, Birch 08:18 08:28 @p, Elm 08:40"),
  ])
  reports = ran(["a: Ash 08:00, Birch 08:30", "b: Dale 08:00, Birch 08:18 08:28, Elm 08:40"])
  breakdown = Incident { ..door_jam("a", "Ash", "08:02", "08:12"), station: none }
  expect all_shown(day_of(timetable, reports, [breakdown]))
    == ["a: 600 i0", "a: 600 i0 by b train_ahead missed_turn"]
}

test "one jammed door delays forty trains" {
  var trains = List<Train>(), reports = List<Report>()
  for n in 0..=45 {
    (planned, actual) = (3 * n, max(3 * n, 41 + 2 * n))
    trains.push(train("{n}", "Ash {past_eight(planned)} >up, Birch {past_eight(planned + 10)}"))
    reports.append(ran(["{n}: Ash {past_eight(actual)}, Birch {past_eight(actual + 10)}"]))
  }

  lines = all_shown(day_of(railway(trains), reports, [door_jam("0", "Ash", "08:00", "08:41")]))
  expect lines[1..]
    == List.filled_by(40, n => "{n + 1}: {60 * (40 - n)} i0 by {n} train_ahead late_train")
}

test "a train that's let go last of the forty still charges its wait to the jammed door" {
  var trains = List<Train>(), reports = List<Report>()
  for turn, n in [0] + List.filled_by(39, n => n + 2) + [1] {
    (planned, actual) = (3 * n, 50 + 2 * turn)
    trains.push(train("{n}", "Ash {past_eight(planned)} >up, Birch {past_eight(planned + 10)}"))
    reports.append(ran(["{n}: Ash {past_eight(actual)}, Birch {past_eight(actual + 10)}"]))
  }

  lines = shown(day_of(railway(trains), reports, [door_jam("0", "Ash", "08:00", "08:50")]), "1")
  expect lines[0] == "2940 i0 by 0 train_ahead late_train"
  expect lines[1..] == List.filled_by(39, n => "120 i0 by {n + 2} train_ahead missed_turn")
}

// 1A leaves 15 minutes late, and the others follow it two minutes apart. From 3A on, they were
// planned late enough to take on only its newest seven.
fn queue(size: Int, incidents: [Incident], rulings: Rulings = Map()) -> Day {
  var trains = List<Train>(), reports = List<Report>()
  for n in 0..size {
    planned = 2 * n + if n < 2 { 0 } else { 8 }
    trains.push(
      train("{n + 1}A", "Ash {past_eight(planned)} >up, Birch {past_eight(planned + 10)}")
    )
    reports.append(ran(["{n + 1}A: Ash {past_eight(2 * n + 15)}"]))
  }

  day_of(railway(trains), reports, incidents, rulings)
}

fn door_logged_late() -> Incident { failure("1A", "08:01", "08:08") }

test "a queue passes on its newest delay, though that cause also came before another" {
  day = queue(3, [door_logged_late()])
  expect costs(day) == [840, 1380] and views.unexplained(day, 20).count == 1
  expect shown(day, "2A")
    == ["480 unexplained by 1A train_ahead late_train", "420 i0 by 1A train_ahead late_train"]
  expect shown(day, "3A") == ["420 unexplained by 2A train_ahead late_train"]
  expect costs(queue(40, [door_logged_late()]))[0] == 840
  expect costs(queue(3, [failure("1A", "08:00", "08:08")]))[0] == 960
}

test "a ruling on what's unexplained at the head of a queue leaves the door's total alone" {
  rulings: Rulings = Map.of_pairs([(("1A", leaving("Ash")), ruling(900, "i0"))])
  incidents = [crew("Ash"), door_logged_late()]
  expect costs(queue(3, incidents, rulings)) == [1380, 840, 0]
  expect costs(queue(3, incidents)) == [0, 840, 1380]
}

test "moving off goes to the cause of a wait's last second" {
  timetable = Timetable { ..queue(2, []).timetable, move_off_seconds: 20 }
  day = day_of(timetable, ran(["1A: Ash 08:15", "2A: Ash 08:17:15"]), [door_logged_late()])
  expect shown(day, "2A").last() == "15 unexplained by 1A train_ahead late_train, moving off"
  expect costs(day) == [840, 975]
}

// The timetable puts 2A a minute nearer to 1A at each station, so it can't be kept. 1A's door,
// which is the second incident, makes it a minute late. Both are later by `extra` from Cedar on.
fn closing_up(others: [Incident] = [], extra: Str = "", rulings: Rulings = Map()) -> Day {
  timetable = railway([
    train("1A", "Ash 08:00 >ab, Birch 08:10 08:10 >bc, Cedar 08:20 08:20 >cd, Dale 08:30"),
    train("2A", "Ash 08:02 >ab, Birch 08:11 08:11 >bc, Cedar 08:20 08:20 >cd, Dale 08:29"),
  ])

  reports = ran([
    "1A: Ash 08:01, Birch 08:11 08:11, Cedar 08:21{extra} 08:21{extra}, Dale 08:31{extra}",
    "2A: Ash 08:03, Birch 08:13 08:13, Cedar 08:23{extra} 08:23{extra}, Dale 08:33{extra}",
  ])

  day_of(timetable, reports, [crew("Ash"), failure("1A", "08:00", "08:01")] + others, rulings)
}

const for_door: Str = "60 i1 by 1A train_ahead late_train"
const for_timetable: Str = "60 unexplained by 1A train_ahead no_room"

test "a late train doesn't pass on again what the held one still carries" {
  day = closing_up()
  expect costs(day) == [0, 120, 180]
  expect shown(day, "2A") == [for_door, for_timetable, for_timetable, for_timetable]
  expect origins_of(day)
    == ["Birch", "Cedar", "Dale"].map(it => "2A {it} arrival: 60 + 0 = 60 by 1")
}

test "what the held train carries is counted before rulings" {
  rulings: Rulings = Map.of_pairs([(("2A", leaving("Ash")), ruling(60, "i0", :all))])
  expect costs(closing_up(rulings: rulings)) == [60, 60, 180]
}

test "the seconds that a late train no longer covers go to the next cause" {
  day = closing_up([samples.fault("bc", "08:15", "08:20")])
  expect shown(day, "2A") == [for_door, for_timetable, "60 i2", for_timetable]
  expect costs(day) == [0, 120, 60, 120]
}

test "a late train still passes on what it has lost since" {
  day = closing_up([failure("1A", "08:15", "08:16")], ":30")
  expect shown(day, "2A")
    == [for_door, for_timetable, for_timetable, "30 i2 by 1A train_ahead late_train", for_timetable]
  expect costs(day) == [0, 120, 60, 180]
}

test "of one train's several holds in a loss, only the last to end passes on its lateness" {
  var timetable = railway([
    train("1A", "Ash 08:00 >one, Birch 08:10"),
    train("2B", "Birch 08:11 >one, Ash 08:21"),
  ])

  timetable.connections = [connection("1A", "2B", "Birch")]
  reports = ran(["1A: Ash 08:01, Birch 08:11", "2B: Birch 08:14"])
  day = day_of(timetable, reports, [failure("1A", "08:00", "08:01")])
  expect shown(day, "2B")
    == ["120 unexplained by 1A connection no_room", "60 i0 by 1A connection late_train"]
  expect costs(day) == [120, 120]
}

// 2A is faster than 1A, and catches up with it. The timetable can be kept. Each list has a train's
// times at Ash, Birch, Cedar and Dale.
data Chase {
  planned: List<Text> = ["08:05", "08:14", "08:23", "08:32"],
  slow: List<Text> = ["08:04", "08:14", "08:24", "08:34"],
  fast: List<Text> = ["08:06", "08:16", "08:26", "08:36"],
  incidents: List<Incident> = [failure("1A", "08:00", "08:03"), failure("1A", "08:03", "08:04")],
  rulings: Rulings = Map(),
}

fn to_dale(name: timetable.Name, times: [Text]) -> Train {
  [ash, birch, cedar, dale] = times else panic("there are four stations")
  train(name, "Ash {ash} >ab, Birch {birch} {birch} >bc, Cedar {cedar} {cedar} >cd, Dale {dale}")
}

// Crew is the first incident, and by default a door and brakes are the others.
fn Chase.world(self) -> World {
  World {
    timetable: railway([
      to_dale("1A", ["08:00", "08:10", "08:20", "08:30"]),
      to_dale("2A", @planned),
    ]),
    reports: [to_dale("1A", @slow), to_dale("2A", @fast)].flat_map(samples.reports_of),
    incidents: [crew("Ash")] + @incidents,
    rulings: @rulings,
  }
}

fn Chase.day(self) -> Day { @world().day() }

fn behind_1a(shares: [Str]) -> List<Text> { shares.map(it => "{it} by 1A train_ahead late_train") }

test "a train that catches up takes each minute of a slow one's delay just once" {
  day = Chase {}.day()
  expect shown(day, "2A") == behind_1a(["60 i2", "60 i1", "60 i1", "60 i1"])
  expect costs(day) == [0, 360, 120, 0]

  without_brakes = Chase {
    slow: ["08:03", "08:13", "08:23", "08:33"],
    fast: ["08:05", "08:15", "08:25", "08:35"],
    incidents: [failure("1A", "08:00", "08:03")],
  }

  expect costs(without_brakes.day()) == [0, 360, 0]
}

test "it takes an unexplained minute just once, whether or not that's ruled on" {
  var chase = Chase { incidents: [failure("1A", "08:00", "08:03")] }
  expect costs(chase.day()) == [0, 360, 120]
  expect origins_of(chase.day()) == ["1A Ash departure: 60 + 60 = 120 by 2"]

  chase.rulings[("1A", leaving("Ash"))] = ruling(240, "i0")
  expect costs(chase.day()) == [120, 360, 0]
}

test "the seconds on both sides of those that it carries keep their order and their origins" {
  var chase = Chase {
    slow: ["08:03", "08:14", "08:24:30", "08:34:30"],
    fast: ["08:05", "08:16", "08:26:30", "08:36:30"],
    incidents: [],
  }

  expect origins_of(chase.day()) == [
    "1A Ash departure: 180 + 180 = 360 by 2",
    "1A Birch arrival: 60 + 60 = 120 by 2",
    "1A Cedar arrival: 30 + 30 = 60 by 2",
  ]

  chase.rulings[("1A", leaving("Ash"))] = ruling(180, "i0")
  expect costs(chase.day()) == [360, 180]
  expect shown(chase.day(), "2A")
    == behind_1a(["60 i0", "60 unexplained", "60 i0", "30 unexplained", "60 i0"])
}

test "a minute that it has made up can be passed to it again" {
  day = Chase {
    planned: ["08:05", "08:17", "08:25", "08:34"],
    fast: ["08:06", "08:17", "08:26", "08:36"],
  }.day()

  expect shown(day, "2A") == behind_1a(["60 i2", "60 i2", "60 i1"])
  expect costs(day) == [0, 240, 180, 0]
}

test "it still carries a minute that a ruling took, but not one that its own incident took" {
  var ruled = Chase {}, alarmed = Chase {}
  ruled.rulings[("2A", leaving("Ash"))] = ruling(60, "i0", :all)
  expect shown(ruled.day(), "2A") == ["60 i0, ruled"] + behind_1a(["60 i1", "60 i1", "60 i1"])
  expect costs(ruled.day()) == [60, 360, 60, 0]

  alarmed.incidents.push(failure("2A", "08:05", "08:06"))
  expect shown(alarmed.day(), "2A") == ["60 i3"] + behind_1a(["60 i2", "60 i1", "60 i1"])
  expect costs(alarmed.day()) == [0, 300, 120, 60, 0]
}

test "moving off stands for none of the slow train's seconds" {
  var world = Chase { fast: ["08:06:10", "08:16:10", "08:26:10", "08:36:10"] }.world()
  world.timetable.move_off_seconds = 20
  day = world.day()
  expect shown(day, "2A")
    == [(60, "i2"), (50, "i1"), (50, "i1"), (50, "i1")].flat_map(((waited, id)) => {
      behind = "{id} by 1A train_ahead late_train"
      List<Text>() + ["{waited} {behind}", "10 {behind}, moving off"]
    })

  expect shown(day, "1A") == ["180 i1", "60 i2"]
  expect costs(day) == [0, 360, 130, 0]
}

test "a connection leaves out what was passed on along the line" {
  var world = Chase {}.world()
  world.timetable.connections = [
    Connection { ..connection("1A", "2A", "Birch"), min_gap_seconds: 240 },
  ]
  world.reports.retain(it => it.train == "1A")
  world.reports.append(ran(["2A: Ash 08:06, Birch 08:16 08:18"]))
  expect shown(world.day(), "2A")
    == behind_1a(["60 i2", "60 i1"]) + ["120 i1 by 1A connection late_train"]
  expect costs(world.day()) == [0, 360, 120, 0]
}

test "the seconds that a stronger cause takes from the middle of a wait are left for the next" {
  var chase = Chase {}
  chase.incidents = [
    failure("1A", "08:00", "08:03:20"),
    failure("1A", "08:03:20", "08:03:40"),
    failure("2A", "08:05:20", "08:05:40"),
  ]

  expect shown(chase.day(), "2A")
    == behind_1a(["20 i1"])
      + ["20 i3"]
      + behind_1a(["20 unexplained", "40 i1", "20 i2", "60 i1", "60 i1"])
}

test "time that was lost out of turn is left out of a later wait too" {
  timetable = railway([
    train("1A", "Ash 08:01 >ab, Birch 08:11 08:11 >bc, Cedar 08:21"),
    train("2A", "Ash 08:00 >ab, Birch 08:10 08:12 >bc, Cedar 08:20"),
  ])

  reports = ran([
    "1A: Ash 08:03, Birch 08:14 08:14, Cedar 08:24",
    "2A: Ash 08:05, Birch 08:16 08:16, Cedar 08:26",
  ])

  day = day_of(timetable, reports, [
    failure("1A", "08:01", "08:03"),
    failure("1A", "08:05", "08:06"),
  ])
  expect shown(day, "2A")[2..] == behind_1a(["60 i1", "120 i0"])
}

test "time that was lost out of turn is passed on with nothing left out" {
  var timetable = railway([
    train("1A", "Ash 07:50, Birch 08:01 08:02 @p, Cedar 08:12"),
    train("2A", "Dale 07:50, Birch 08:00 08:01 @p, Elm 08:11"),
  ])

  timetable.tracks[0].min_gap_seconds = 180
  reports = ran(["1A: Ash 07:52, Birch 08:03 08:05", "2A: Dale 07:55, Birch 08:06 08:08"])
  incidents = [failure("1A", "07:50", "07:52"), failure("1A", "08:04", "08:05")]
  expect shown(day_of(timetable, reports, incidents), "2A")
    == ["300 unexplained"] + behind_1a(["60 i1", "60 i1"])
}

// 1A is planned onto the line after 2A, but into the platform with it, so this can't be kept.
test "a train only carries what it lost before, so two waits in one loss may take the same minute" {
  timetable = railway([
    train("1A", "Ash 08:01 >ab, Birch 08:12 08:14 @p, Cedar 08:24"),
    train("2A", "Ash 08:00 >ab, Birch 08:12 @p"),
  ])

  reports = ran(["1A: Ash 08:01, Birch 08:13 08:15", "2A: Ash 08:02, Birch 08:17"])
  expect shown(day_of(timetable, reports, [failure("1A", "08:05", "08:06")]), "2A")[2..]
    == behind_1a(["60 i0"]) + ["60 unexplained by 1A train_ahead no_room"] + behind_1a(["60 i0"])
}

fn first_total(day: Day) -> Int {
  views.summary(samples.today, day).incidents[0].total.value.seconds
}

fn door() -> Incident { door_jam("1A", "Ash", "08:00", "08:10") }

// 3B waits at Birch for 1A, by a link of this kind.
fn linked(kind: Str, min_gap_seconds: timetable.Gap) -> Timetable {
  var timetable =
    railway([train("1A", "Ash 08:00, Birch 08:10"), train("3B", "Birch 08:12, Cedar 08:20")])
  if kind == "turnaround" {
    timetable.turnarounds = [Turnaround { ..turnaround("1A", "3B"), min_gap_seconds }]
  } else {
    timetable.connections = [Connection { ..connection("1A", "3B", "Birch"), min_gap_seconds }]
  }

  timetable
}

test "a train that leaves in the second that its connection or vehicle arrives was held by it" {
  kind = each("connection", "turnaround")
  var timetable = linked(kind, 0)
  if each(false, true) { timetable.trains.reverse() }
  day = day_of(timetable, ran(["1A: Ash 08:10, Birch 08:20", "3B: Birch 08:20"]), [door()])
  expect shown(day, "3B") == ["480 i0 by 1A {kind} late_train"]
  expect first_total(day) == 1080
}

test "a train that arrives in the second that its platform is left was held by that train" {
  var timetable = railway([
    train("5C", "Ash 07:55, Birch 08:05 08:06 @p, Cedar 08:16"),
    train("4C", "Ash 07:50, Birch 08:00 08:01 @p, Cedar 08:11"),
  ])

  timetable.tracks[0].min_gap_seconds = 45
  reports = ran(["4C: Ash 07:50, Birch 08:00 08:11", "5C: Ash 07:55, Birch 08:11"])
  day = day_of(timetable, reports, [door_jam("4C", "Birch", "08:01", "08:11")])
  expect shown(day, "5C") == ["360 i0 by 4C train_ahead late_train"]
}

// 3B's departure from Birch isn't reported.
fn reaches_cedar() -> List<Report> { copy ran(["3B: Birch 08:23, Cedar 08:31"])[1..] }

fn waited_for_vehicle() -> List<Text> { ["600 i0 by 1A turnaround late_train", "60 unexplained"] }

test "a wait for a vehicle is found, and ranked where it turns, if the departure isn't reported" {
  incoming = ran([each("1A: Ash 08:10, Birch 08:20", "1A: Ash 08:10")])
  day = day_of(linked("turnaround", 120), incoming + reaches_cedar(), [door()])
  expect shown(day, "3B") == waited_for_vehicle()

  var ranking = Ranking()
  ranking.add(day)
  expect ranking.ranked(:knock_on).map(it => "{it.place.value.name} {it.knock_on_seconds}")
    == ["Birch 600"]
}

test "a vehicle is taken to arrive as late as it last was, until its arrival is reported" {
  timetable = linked("turnaround", 120)
  guessed = day_of(timetable, ran(["1A: Ash 08:10", "3B: Birch 08:23"]), [door()])
  expect shown(guessed, "3B") == waited_for_vehicle()

  known = day_of(timetable, ran(["1A: Ash 08:10, Birch 08:15", "3B: Birch 08:23"]), [door()])
  expect shown(known, "3B") == ["300 i0 by 1A turnaround late_train", "360 unexplained"]
}

test "a guessed wait makes no new loss, and passes on no more than the vehicle was late" {
  (late, tight) = ("i0 by 1A turnaround late_train", "unexplained by 1A turnaround no_room")
  for (gap, leaves_ash, arrives, expected) in [
    (120, "08:10", "08:24", "240 {late}"),
    (300, "08:01", "08:25", "180 {tight}, 60 {late}, 60 unexplained"),
    (300, "07:55", "08:23", "180 {tight}"),
    (120, "08:10", "08:20", ""),
  ] {
    reports = ran(["1A: Ash {leaves_ash}"]) + ran(["3B: Birch 08:12, Cedar {arrives}"])[1..]
    expect shown(day_of(linked("turnaround", gap), reports, [door()]), "3B").join(", ") == expected
  }
}

test "a train that's reported leaving before its vehicle's guessed arrival didn't wait for it" {
  reports = ran(["1A: Ash 08:10", "3B: Birch 08:19"])
  expect shown(day_of(linked("turnaround", 120), reports, [door()]), "3B") == ["420 unexplained"]
}

test "nothing is guessed without a report, from a later report, or for a connection" {
  outgoing = each(ran(["3B: Birch 08:23"]), reaches_cedar())
  for (kind, incoming) in [
    ("turnaround", List<Report>()),
    ("turnaround", ran(["1A: Ash 08:31:01"])),
    ("connection", ran(["1A: Ash 08:10"])),
  ] {
    expect shown(day_of(linked(kind, 120), incoming + outgoing, [door()]), "3B")
      == ["660 unexplained"]
  }

  later = ran(["1A: Ash 08:24", "3B: Birch 08:23"])
  expect shown(day_of(linked("turnaround", 120), later, [door()]), "3B") == ["660 unexplained"]
}

test "every second is assigned as the slow model assigns it" (seed: u32) {
  for offset in 0..10 {
    for world in before_and_after_rulings(u64(seed) * 10 + u64(offset)) { check(world) }
  }
}

test "so is every second of a convoy, whose causes are interleaved" (seed: u32) {
  check(random_convoy(u64(seed)))
}

test "so is every second where trains keep passing each other" (seed: u32) {
  for ahead in 0..8 {
    var world = worlds.random_scramble(u64(seed) * 8 + u64(ahead))
    world.mark_each_second("t{ahead}")
    check(world)
  }
}

test "so is every second of a chase, whose waits leave out many" (seed: u32) {
  var world = worlds.random_chase(u64(seed))
  world.mark_each_second("t0")
  check(world)
}

fn check(world: World) {
  expect seconds_of(Trace(world.day()))
    == Model(world).lost.map(seconds => seconds.map(it => Second { ..it, origin: none }))
}

fn seconds_of(trace: Trace) -> List<List<Second>> {
  var lost = List.filled(trace.losses.size, List<Second>())
  for point, loss in trace.losses {
    for stretch in loss.stretches {
      share = loss.shares[stretch.share]
      lost[point].grow_by(stretch.seconds, Second {
        share: (point, Int(stretch.share)),
        incident: share.incident.map(each => Int(each)),
        held: share.hold.map(hold => {
          Held {
            by: hold.by,
            kind: hold.relation.kind().name,
            track: hold.relation.track(),
            reason: hold.reason.name,
          }
        }),
        parent: share.parent.map(id => (Int(id.point), Int(id.index))),
        ruled: share.ruled,
        moving_off: share.moving_off,
      })
    }
  }

  lost
}

test "the random railways have every kind of hold, for every reason that it can have" {
  var seen = Set<Text>()
  for seed in 0..200 {
    for share in Trace(random_world(u64(seed)).day()).losses.flat_map(loss => loss.shares) {
      if share.hold is some(hold) { seen.add("{hold.relation.kind().name} {hold.reason.name}") }
    }
  }

  expect seen.size == 7
}

test "the random railways have trains moving off after each of those" {
  var seen = Set<Text>()
  for seed in 0..5000 {
    for share in Trace(random_world(u64(seed)).day()).losses.flat_map(loss => loss.shares) {
      if share.moving_off and share.hold is some(hold) {
        seen.add("{hold.relation.kind().name} {hold.reason.name}")
      }
    }
  }

  expect seen.size == 7
}

test "the random railways have rings of waits" {
  var rings = 0
  for seed in 0..1000 { rings += Model(random_world(u64(seed))).dropped.size }
  expect rings >= 10
}

test "only the last 100 trains to pass an overdue train are looked at" {
  var trains: List<Train> = [train("stuck", "Ash 08:00 >up, Birch 08:10")]
  var reports = ran(["stuck: Ash 16:00, Birch 16:10"])
  for n in 1..=105 {
    trains.push(train("{n}", "Ash {past_eight(3 * n)} >up, Birch {past_eight(3 * n + 10)}"))
    reports.append(samples.reports_of(trains[n]))
  }

  expect shown(day_of(railway(trains), reports), "stuck").count(it => it.ends_with("missed_turn"))
    == 100
}

test "at a platform too it's the last 100 trains, though each both arrives and departs there" {
  var trains: List<Train> = [train("stuck", "Ash 07:50, Birch 08:00 @p")]
  var reports = ran(["stuck: Ash 07:50, Birch 16:00"])
  for n in 1..=105 {
    stop = "Birch {past_eight(4 * n)} {past_eight(4 * n + 1)} @p"
    trains.push(
      train("{n}", "Ash {past_eight(4 * n - 10)}, {stop}, Cedar {past_eight(4 * n + 10)}")
    )
    reports.append(samples.reports_of(trains[n]))
  }

  expect shown(day_of(railway(trains), reports), "stuck").count(it => it.ends_with("missed_turn"))
    == 100
}
