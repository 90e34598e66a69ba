// How many of a late train's seconds a wait passes on, and which.
import ./incident { Incident }
import ./rulings { Rulings }
import ./samples {
  connection, costs, crew, day_of, failure, leaving, origins_of, railway, ran, ruling, shown, train,
}
import ./timetable { Connection, Train }
import ./worlds { World }

// The timetable puts 2A a minute nearer to 1A at each station, so it can't be kept. 1A's door,
// which is the second incident, makes it a minute late. Both are later by `extra` from Cedar on.
fn closing_up(others: [Incident] = [], extra: Str = "", rulings: Rulings = Map()) -> Day {
  timetable = railway([
    train("1A", "Ash 08:00 >ab, Birch 08:10 08:10 >bc, Cedar 08:20 08:20 >cd, Dale 08:30"),
    train("2A", "Ash 08:02 >ab, Birch 08:11 08:11 >bc, Cedar 08:20 08:20 >cd, Dale 08:29"),
  ])

  reports = ran([
    "1A: Ash 08:01, Birch 08:11 08:11, Cedar 08:21{extra} 08:21{extra}, Dale 08:31{extra}",
    "2A: Ash 08:03, Birch 08:13 08:13, Cedar 08:23{extra} 08:23{extra}, Dale 08:33{extra}",
  ])

  day_of(timetable, reports, [crew("Ash"), failure("1A", "08:00", "08:01")] + others, rulings)
}

const for_door: Str = "60 i1 by 1A train_ahead late_train"
const for_timetable: Str = "60 unexplained by 1A train_ahead no_room"

test "a late train doesn't pass on again what the held one still carries" {
  day = closing_up()
  expect costs(day) == [0, 120, 180]
  expect shown(day, "2A") == [for_door, for_timetable, for_timetable, for_timetable]
  expect origins_of(day)
    == ["Birch", "Cedar", "Dale"].map(it => "2A {it} arrival: 60 + 0 = 60 by 1")
}

test "what the held train carries is counted before rulings" {
  rulings: Rulings = Map.of_pairs([(("2A", leaving("Ash")), ruling(60, "i0", :all))])
  expect costs(closing_up(rulings: rulings)) == [60, 60, 180]
}

test "the seconds that a late train no longer covers go to the next cause" {
  day = closing_up([samples.fault("bc", "08:15", "08:20")])
  expect shown(day, "2A") == [for_door, for_timetable, "60 i2", for_timetable]
  expect costs(day) == [0, 120, 60, 120]
}

test "a late train still passes on what it has lost since" {
  day = closing_up([failure("1A", "08:15", "08:16")], ":30")
  expect shown(day, "2A")
    == [for_door, for_timetable, for_timetable, "30 i2 by 1A train_ahead late_train", for_timetable]
  expect costs(day) == [0, 120, 60, 180]
}

test "of one train's several holds in a loss, only the last to end passes on its lateness" {
  var timetable = railway([
    train("1A", "Ash 08:00 >one, Birch 08:10"),
    train("2B", "Birch 08:11 >one, Ash 08:21"),
  ])

  timetable.connections = [connection("1A", "2B", "Birch")]
  reports = ran(["1A: Ash 08:01, Birch 08:11", "2B: Birch 08:14"])
  day = day_of(timetable, reports, [failure("1A", "08:00", "08:01")])
  expect shown(day, "2B")
    == ["120 unexplained by 1A connection no_room", "60 i0 by 1A connection late_train"]
  expect costs(day) == [120, 120]
}

// 2A is faster than 1A, and catches up with it. The timetable can be kept. Each list has a train's
// times at Ash, Birch, Cedar and Dale.
data Chase {
  planned: List<Text> = ["08:05", "08:14", "08:23", "08:32"],
  slow: List<Text> = ["08:04", "08:14", "08:24", "08:34"],
  fast: List<Text> = ["08:06", "08:16", "08:26", "08:36"],
  incidents: List<Incident> = [failure("1A", "08:00", "08:03"), failure("1A", "08:03", "08:04")],
  rulings: Rulings = Map(),
}

fn to_dale(name: timetable.Name, times: [Text]) -> Train {
  [ash, birch, cedar, dale] = times else panic("there are four stations")
  train(name, "Ash {ash} >ab, Birch {birch} {birch} >bc, Cedar {cedar} {cedar} >cd, Dale {dale}")
}

// Crew is the first incident, and by default a door and brakes are the others.
fn Chase.world(self) -> World {
  World {
    timetable: railway([
      to_dale("1A", ["08:00", "08:10", "08:20", "08:30"]),
      to_dale("2A", @planned),
    ]),
    reports: [to_dale("1A", @slow), to_dale("2A", @fast)].flat_map(samples.reports_of),
    incidents: [crew("Ash")] + @incidents,
    rulings: @rulings,
  }
}

fn Chase.day(self) -> Day { @world().day() }

fn behind_1a(shares: [Str]) -> List<Text> { shares.map(it => "{it} by 1A train_ahead late_train") }

test "a train that catches up takes each minute of a slow one's delay just once" {
  day = Chase {}.day()
  expect shown(day, "2A") == behind_1a(["60 i2", "60 i1", "60 i1", "60 i1"])
  expect costs(day) == [0, 360, 120, 0]

  without_brakes = Chase {
    slow: ["08:03", "08:13", "08:23", "08:33"],
    fast: ["08:05", "08:15", "08:25", "08:35"],
    incidents: [failure("1A", "08:00", "08:03")],
  }

  expect costs(without_brakes.day()) == [0, 360, 0]
}

test "it takes an unexplained minute just once, whether or not that's ruled on" {
  var chase = Chase { incidents: [failure("1A", "08:00", "08:03")] }
  expect costs(chase.day()) == [0, 360, 120]
  expect origins_of(chase.day()) == ["1A Ash departure: 60 + 60 = 120 by 2"]

  chase.rulings[("1A", leaving("Ash"))] = ruling(240, "i0")
  expect costs(chase.day()) == [120, 360, 0]
}

test "the seconds on both sides of those that it carries keep their order and their origins" {
  var chase = Chase {
    slow: ["08:03", "08:14", "08:24:30", "08:34:30"],
    fast: ["08:05", "08:16", "08:26:30", "08:36:30"],
    incidents: [],
  }

  expect origins_of(chase.day()) == [
    "1A Ash departure: 180 + 180 = 360 by 2",
    "1A Birch arrival: 60 + 60 = 120 by 2",
    "1A Cedar arrival: 30 + 30 = 60 by 2",
  ]

  chase.rulings[("1A", leaving("Ash"))] = ruling(180, "i0")
  expect costs(chase.day()) == [360, 180]
  expect shown(chase.day(), "2A")
    == behind_1a(["60 i0", "60 unexplained", "60 i0", "30 unexplained", "60 i0"])
}

test "a minute that it has made up can be passed to it again" {
  day = Chase {
    planned: ["08:05", "08:17", "08:25", "08:34"],
    fast: ["08:06", "08:17", "08:26", "08:36"],
  }.day()

  expect shown(day, "2A") == behind_1a(["60 i2", "60 i2", "60 i1"])
  expect costs(day) == [0, 240, 180, 0]
}

test "it still carries a minute that a ruling took, but not one that its own incident took" {
  var ruled = Chase {}, alarmed = Chase {}
  ruled.rulings[("2A", leaving("Ash"))] = ruling(60, "i0", :all)
  expect shown(ruled.day(), "2A") == ["60 i0, ruled"] + behind_1a(["60 i1", "60 i1", "60 i1"])
  expect costs(ruled.day()) == [60, 360, 60, 0]

  alarmed.incidents.push(failure("2A", "08:05", "08:06"))
  expect shown(alarmed.day(), "2A") == ["60 i3"] + behind_1a(["60 i2", "60 i1", "60 i1"])
  expect costs(alarmed.day()) == [0, 300, 120, 60, 0]
}

test "moving off stands for none of the slow train's seconds" {
  var world = Chase { fast: ["08:06:10", "08:16:10", "08:26:10", "08:36:10"] }.world()
  world.timetable.move_off_seconds = 20
  day = world.day()
  expect shown(day, "2A")
    == [(60, "i2"), (50, "i1"), (50, "i1"), (50, "i1")].flat_map(((waited, id)) => {
      behind = "{id} by 1A train_ahead late_train"
      List<Text>() + ["{waited} {behind}", "10 {behind}, moving off"]
    })

  expect shown(day, "1A") == ["180 i1", "60 i2"]
  expect costs(day) == [0, 360, 130, 0]
}

test "a connection leaves out what was passed on along the line" {
  var world = Chase {}.world()
  world.timetable.connections = [
    Connection { ..connection("1A", "2A", "Birch"), min_gap_seconds: 240 },
  ]
  world.reports.retain(it => it.train == "1A")
  world.reports.append(ran(["2A: Ash 08:06, Birch 08:16 08:18"]))
  expect shown(world.day(), "2A")
    == behind_1a(["60 i2", "60 i1"]) + ["120 i1 by 1A connection late_train"]
  expect costs(world.day()) == [0, 360, 120, 0]
}

test "the seconds that a stronger cause takes from the middle of a wait are left for the next" {
  var chase = Chase {}
  chase.incidents = [
    failure("1A", "08:00", "08:03:20"),
    failure("1A", "08:03:20", "08:03:40"),
    failure("2A", "08:05:20", "08:05:40"),
  ]

  expect shown(chase.day(), "2A")
    == behind_1a(["20 i1"])
      + ["20 i3"]
      + behind_1a(["20 unexplained", "40 i1", "20 i2", "60 i1", "60 i1"])
}

test "time that was lost out of turn is left out of a later wait too" {
  timetable = railway([
    train("1A", "Ash 08:01 >ab, Birch 08:11 08:11 >bc, Cedar 08:21"),
    train("2A", "Ash 08:00 >ab, Birch 08:10 08:12 >bc, Cedar 08:20"),
  ])

  reports = ran([
    "1A: Ash 08:03, Birch 08:14 08:14, Cedar 08:24",
    "2A: Ash 08:05, Birch 08:16 08:16, Cedar 08:26",
  ])

  day = day_of(timetable, reports, [
    failure("1A", "08:01", "08:03"),
    failure("1A", "08:05", "08:06"),
  ])
  expect shown(day, "2A")[2..] == behind_1a(["60 i1", "120 i0"])
}

test "time that was lost out of turn is passed on with nothing left out" {
  var timetable = railway([
    train("1A", "Ash 07:50, Birch 08:01 08:02 @p, Cedar 08:12"),
    train("2A", "Dale 07:50, Birch 08:00 08:01 @p, Elm 08:11"),
  ])

  timetable.tracks[0].min_gap_seconds = 180
  reports = ran(["1A: Ash 07:52, Birch 08:03 08:05", "2A: Dale 07:55, Birch 08:06 08:08"])
  incidents = [failure("1A", "07:50", "07:52"), failure("1A", "08:04", "08:05")]
  expect shown(day_of(timetable, reports, incidents), "2A")
    == ["300 unexplained"] + behind_1a(["60 i1", "60 i1"])
}

// 1A is planned onto the line after 2A, but into the platform with it, so this can't be kept.
test "a train only carries what it lost before, so two waits in one loss may take the same minute" {
  timetable = railway([
    train("1A", "Ash 08:01 >ab, Birch 08:12 08:14 @p, Cedar 08:24"),
    train("2A", "Ash 08:00 >ab, Birch 08:12 @p"),
  ])

  reports = ran(["1A: Ash 08:01, Birch 08:13 08:15", "2A: Ash 08:02, Birch 08:17"])
  expect shown(day_of(timetable, reports, [failure("1A", "08:05", "08:06")]), "2A")[2..]
    == behind_1a(["60 i0"]) + ["60 unexplained by 1A train_ahead no_room"] + behind_1a(["60 i0"])
}
