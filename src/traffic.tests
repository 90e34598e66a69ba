// Which waits are found: in the same second, at a turnaround whose reports are missing, and in a
// queue that's too long.
import ./incident { Incident }
import ./ranking { Ranking }
import ./reports { Report }
import ./samples {
  connection, day_of, door_jam, past_eight, railway, ran, shown, train, turnaround,
}
import ./timetable { Connection, Timetable, Train, Turnaround }
import ./views

fn first_total(day: Day) -> Int {
  views.summary(samples.today, day).incidents[0].total.value.seconds
}

fn door() -> Incident { door_jam("1A", "Ash", "08:00", "08:10") }

// 3B waits at Birch for 1A, by a link of this kind.
fn linked(kind: Str, min_gap_seconds: timetable.Gap) -> Timetable {
  var timetable =
    railway([train("1A", "Ash 08:00, Birch 08:10"), train("3B", "Birch 08:12, Cedar 08:20")])
  if kind == "turnaround" {
    timetable.turnarounds = [Turnaround { ..turnaround("1A", "3B"), min_gap_seconds }]
  } else {
    timetable.connections = [Connection { ..connection("1A", "3B", "Birch"), min_gap_seconds }]
  }

  timetable
}

test "a train that leaves in the second that its connection or vehicle arrives was held by it" {
  kind = each("connection", "turnaround")
  var timetable = linked(kind, 0)
  if each(false, true) { timetable.trains.reverse() }
  day = day_of(timetable, ran(["1A: Ash 08:10, Birch 08:20", "3B: Birch 08:20"]), [door()])
  expect shown(day, "3B") == ["480 i0 by 1A {kind} late_train"]
  expect first_total(day) == 1080
}

test "a train that arrives in the second that its platform is left was held by that train" {
  var timetable = railway([
    train("5C", "Ash 07:55, Birch 08:05 08:06 @p, Cedar 08:16"),
    train("4C", "Ash 07:50, Birch 08:00 08:01 @p, Cedar 08:11"),
  ])

  timetable.tracks[0].min_gap_seconds = 45
  reports = ran(["4C: Ash 07:50, Birch 08:00 08:11", "5C: Ash 07:55, Birch 08:11"])
  day = day_of(timetable, reports, [door_jam("4C", "Birch", "08:01", "08:11")])
  expect shown(day, "5C") == ["360 i0 by 4C train_ahead late_train"]
}

// 3B's departure from Birch isn't reported.
fn reaches_cedar() -> List<Report> { copy ran(["3B: Birch 08:23, Cedar 08:31"])[1..] }

fn waited_for_vehicle() -> List<Text> { ["600 i0 by 1A turnaround late_train", "60 unexplained"] }

test "a wait for a vehicle is found, and ranked where it turns, if the departure isn't reported" {
  incoming = ran([each("1A: Ash 08:10, Birch 08:20", "1A: Ash 08:10")])
  day = day_of(linked("turnaround", 120), incoming + reaches_cedar(), [door()])
  expect shown(day, "3B") == waited_for_vehicle()

  var ranking = Ranking()
  ranking.add(day)
  expect ranking.ranked(:knock_on).map(it => "{it.place.value.name} {it.knock_on_seconds}")
    == ["Birch 600"]
}

test "a vehicle is taken to arrive as late as it last was, until its arrival is reported" {
  timetable = linked("turnaround", 120)
  guessed = day_of(timetable, ran(["1A: Ash 08:10", "3B: Birch 08:23"]), [door()])
  expect shown(guessed, "3B") == waited_for_vehicle()

  known = day_of(timetable, ran(["1A: Ash 08:10, Birch 08:15", "3B: Birch 08:23"]), [door()])
  expect shown(known, "3B") == ["300 i0 by 1A turnaround late_train", "360 unexplained"]
}

test "a guessed wait makes no new loss, and passes on no more than the vehicle was late" {
  (late, tight) = ("i0 by 1A turnaround late_train", "unexplained by 1A turnaround no_room")
  for (gap, leaves_ash, arrives, expected) in [
    (120, "08:10", "08:24", "240 {late}"),
    (300, "08:01", "08:25", "180 {tight}, 60 {late}, 60 unexplained"),
    (300, "07:55", "08:23", "180 {tight}"),
    (120, "08:10", "08:20", ""),
  ] {
    reports = ran(["1A: Ash {leaves_ash}"]) + ran(["3B: Birch 08:12, Cedar {arrives}"])[1..]
    expect shown(day_of(linked("turnaround", gap), reports, [door()]), "3B").join(", ") == expected
  }
}

test "a train that's reported leaving before its vehicle's guessed arrival didn't wait for it" {
  reports = ran(["1A: Ash 08:10", "3B: Birch 08:19"])
  expect shown(day_of(linked("turnaround", 120), reports, [door()]), "3B") == ["420 unexplained"]
}

test "nothing is guessed without a report, from a later report, or for a connection" {
  outgoing = each(ran(["3B: Birch 08:23"]), reaches_cedar())
  for (kind, incoming) in [
    ("turnaround", List<Report>()),
    ("turnaround", ran(["1A: Ash 08:31:01"])),
    ("connection", ran(["1A: Ash 08:10"])),
  ] {
    expect shown(day_of(linked(kind, 120), incoming + outgoing, [door()]), "3B")
      == ["660 unexplained"]
  }

  later = ran(["1A: Ash 08:24", "3B: Birch 08:23"])
  expect shown(day_of(linked("turnaround", 120), later, [door()]), "3B") == ["660 unexplained"]
}

test "only the last 100 trains to pass an overdue train are looked at" {
  var trains: List<Train> = [train("stuck", "Ash 08:00 >up, Birch 08:10")]
  var reports = ran(["stuck: Ash 16:00, Birch 16:10"])
  for n in 1..=105 {
    trains.push(train("{n}", "Ash {past_eight(3 * n)} >up, Birch {past_eight(3 * n + 10)}"))
    reports.append(samples.reports_of(trains[n]))
  }

  expect shown(day_of(railway(trains), reports), "stuck").count(it => it.ends_with("missed_turn"))
    == 100
}

test "at a platform too it's the last 100 trains, though each both arrives and departs there" {
  var trains: List<Train> = [train("stuck", "Ash 07:50, Birch 08:00 @p")]
  var reports = ran(["stuck: Ash 07:50, Birch 16:00"])
  for n in 1..=105 {
    stop = "Birch {past_eight(4 * n)} {past_eight(4 * n + 1)} @p"
    trains.push(
      train("{n}", "Ash {past_eight(4 * n - 10)}, {stop}, Cedar {past_eight(4 * n + 10)}")
    )
    reports.append(samples.reports_of(trains[n]))
  }

  expect shown(day_of(railway(trains), reports), "stuck").count(it => it.ends_with("missed_turn"))
    == 100
}
