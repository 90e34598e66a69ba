import ./model { Model, Second }
import ./samples { connection, day_of, railway, ran, train }
import ./worlds { before_and_after_rulings }

fn lines(ranking: Ranking, by: Measure) -> List<Text> {
  ranking.ranked(by).map(each => {
    minutes = "{each.brought_seconds / 60} brought, {each.knock_on_seconds / 60} more"
    "{each.place.value.name}: {minutes}, {each.trains_held} held, x{each.multiplier}"
  })
}

// A train that's ten minutes late leads a queue, and the last of those feeds three connections.
fn bad_day() -> Day {
  var timetable = railway([
    train("a", "Ash 08:00 >up, Birch 08:10"),
    train("b", "Ash 08:05 >up, Birch 08:15"),
    train("c", "Ash 08:11 >up, Birch 08:21"),
    train("x", "Birch 08:24, Dale 08:30"),
    train("y", "Birch 08:24, Elm 08:30"),
    train("z", "Birch 08:24, Fir 08:30"),
  ])

  timetable.connections = ["x", "y", "z"].map(name => connection("c", name, "Birch"))
  day_of(timetable, ran([
    "a: Ash 08:10, Birch 08:20",
    "b: Ash 08:12, Birch 08:22",
    "c: Ash 08:14, Birch 08:24",
    "x: Birch 08:27, Dale 08:33",
    "y: Birch 08:27, Elm 08:33",
    "z: Birch 08:27, Fir 08:40",
  ]))
}

test "places are ranked by the delay passed on there, or by how much it multiplies" {
  var ranking = Ranking()
  expect lines(ranking, :knock_on).is_empty()

  ranking.add(bad_day())
  (up, birch) =
    ("up: 10 brought, 10 more, 2 held, x2.00", "Birch: 3 brought, 9 more, 3 held, x4.00")
  expect lines(ranking, :knock_on) == [up, birch]
  expect lines(ranking, :multiplier) == [birch, up]

  ranking.add(bad_day())
  expect lines(ranking, :knock_on)[0] == "up: 20 brought, 20 more, 4 held, x2.00"
}

test "a train that misses its turn multiplies its own delay" {
  timetable =
    railway([train("a", "Ash 08:00 >up, Birch 08:10"), train("b", "Ash 08:04 >up, Birch 08:14")])
  var ranking = Ranking()
  ranking.add(day_of(timetable, ran(["b: Ash 08:04, Birch 08:14", "a: Ash 08:06, Birch 08:16"])))
  expect lines(ranking, :knock_on) == ["up: 4 brought, 2 more, 1 held, x1.50"]
}

test "places that tie go by name, and a track comes before a station of the same name" {
  var ranking = Ranking()
  for (kind, name) in [(PlaceKind.station, "b"), (:track, "b"), (:station, "a"), (:track, "c")] {
    ranking.tallies[Place { kind, name }] = Tally { brought_seconds: 3, knock_on_seconds: 2 }
  }

  places = ranking.ranked(each(Measure.all))
  expect places.map(it => "{it.place.value.kind.name} {it.place.value.name} x{it.multiplier}")
    == ["station a x1.66", "track b x1.66", "station b x1.66", "track c x1.66"]
}

// Returns where a second of the slow model was passed on, if it was.
fn passed_at(slow: Model, second: Second) -> Place? {
  held = try second.held
  if held.reason == "no_room" { return none }
  if held.track is some(name) { return Place { kind: :track, name } }
  by = slow.events[held.by]
  end = slow.events.last_where(it => it.train == by.train) else panic("it runs")
  Place { kind: :station, name: if held.kind == "turnaround" { end.station } else { by.station } }
}

// Works out one place's figures from the slow model's seconds, a train at a time.
fn expected_at(place: Place, days: [Model]) -> Ranked {
  var knock_on_seconds = 0, brought_seconds = 0, trains_held = 0
  for slow in days {
    here = slow.lost.flat_map(it => it).filter(it => passed_at(slow, it) == place)
    late_events = here.filter_map(it => {
      it.held.map(held => if held.reason == "late_train" { held.by } else { it.share.0 })
    })

    knock_on_seconds += here.size
    for each in slow.world.timetable.trains {
      if here.any(it => slow.events[it.share.0].train == each.name) { trains_held += 1 }
      brought = late_events.filter(e => slow.events[e].train == each.name).map(e => {
        slow.history(e).last_items(slow.late(e)).count(it => passed_at(slow, it) != place)
      })

      brought_seconds += brought.max() else 0
    }
  }

  multiplier = Multiplier.units(100 * (brought_seconds + knock_on_seconds) / brought_seconds)
  Ranked { place: format.Flat(place), knock_on_seconds, brought_seconds, multiplier, trains_held }
}

test "a ranking of several days is the slow model's" (seed: u32) {
  is_ruled = each(false, true)
  var ranking = Ranking(), days = List<Model>(), places = Set<Place>()
  for offset in 0..4 {
    slow =
      Model(before_and_after_rulings(u64(seed) * 4 + u64(offset))[if is_ruled { 1 } else { 0 }])
    ranking.add(slow.world.day())
    places.extend(slow.lost.flat_map(it => it).filter_map(it => passed_at(slow, it)))
    days.push(slow)

    // Each sort is stable, so the one before it breaks its ties.
    by_name = places.keys().sorted_by(it => it.name).map(place => expected_at(place, days))
    expect ranking.ranked(:knock_on)
      == by_name.sorted_by(it => -it.multiplier.units).sorted_by(it => -it.knock_on_seconds)
    expect ranking.ranked(:multiplier)
      == by_name.sorted_by(it => -it.knock_on_seconds).sorted_by(it => -it.multiplier.units)
  }
}
