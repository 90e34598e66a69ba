import ./samples { connection, day_of, railway, ran, train }

fn lines(ranking: Ranking, by: Order) -> List<Text> {
  ranking.ranked(by).map(each => {
    minutes = "{each.brought_seconds / 60} brought, {each.knock_on_seconds / 60} more"
    "{each.place.value.name}: {minutes}, {each.trains_held} held, x{each.multiplier}"
  })
}

// A train that's ten minutes late leads a queue, and the last of those feeds three connections.
fn bad_day() -> Day {
  var timetable = railway([
    train("a", "Ash 08:00 >up, Birch 08:10"),
    train("b", "Ash 08:05 >up, Birch 08:15"),
    train("c", "Ash 08:11 >up, Birch 08:21"),
    train("x", "Birch 08:24, Dale 08:30"),
    train("y", "Birch 08:24, Elm 08:30"),
    train("z", "Birch 08:24, Fir 08:30"),
  ])

  timetable.connections = ["x", "y", "z"].map(name => connection("c", name, "Birch"))
  day_of(timetable, ran([
    "a: Ash 08:10, Birch 08:20",
    "b: Ash 08:12, Birch 08:22",
    "c: Ash 08:14, Birch 08:24",
    "x: Birch 08:27, Dale 08:33",
    "y: Birch 08:27, Elm 08:33",
    "z: Birch 08:27, Fir 08:40",
  ]))
}

test "places are ranked by the delay passed on there, or by how much it multiplies" {
  var ranking = Ranking()
  expect lines(ranking, :knock_on).is_empty()

  ranking.add(bad_day())
  (up, birch) =
    ("up: 10 brought, 10 more, 2 held, x2.00", "Birch: 3 brought, 9 more, 3 held, x4.00")
  expect lines(ranking, :knock_on) == [up, birch]
  expect lines(ranking, :multiplier) == [birch, up]

  ranking.add(bad_day())
  expect lines(ranking, :knock_on)[0] == "up: 20 brought, 20 more, 4 held, x2.00"
}

test "a train that misses its turn multiplies its own delay" {
  timetable =
    railway([train("a", "Ash 08:00 >up, Birch 08:10"), train("b", "Ash 08:04 >up, Birch 08:14")])
  var ranking = Ranking()
  ranking.add(day_of(timetable, ran(["b: Ash 08:04, Birch 08:14", "a: Ash 08:06, Birch 08:16"])))
  expect lines(ranking, :knock_on) == ["up: 4 brought, 2 more, 1 held, x1.50"]
}
