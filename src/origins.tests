import ./model { Model }
import ./samples { day_of, origins_of, railway, ran, train }
import ./worlds { World, before_and_after_rulings, random_queue }

fn expected(slow: Model) -> List<Origin> {
  unexplained = slow.lost.flat_map(it => it).filter(it => it.incident is none)
  slow.in_time_order()
    .filter(e => slow.lost[e].any(it => it.incident is none and it.parent is none))
    .map(e => {
      own = unexplained.filter(it => it.origin == e)
      Origin {
        point: e,
        seconds: own.size,
        direct_seconds: own.count(it => it.parent is none),
        trains: Set.of(own.map(it => slow.events[it.share.0].train)).size,
      }
    })
    .sorted_by(it => -it.seconds)
}

fn check(world: World) {
  day = world.day()
  all = expected(Model(world))
  seconds = all.sum(it => it.seconds)
  for limit in [2, 1000] {
    expect costliest(day, Trace(day), limit)
      == Costliest { seconds, count: all.size, origins: all.first_items(limit) }
  }
}

test "the origins are the slow model's" (seed: u32) {
  for offset in 0..10 {
    for world in before_and_after_rulings(u64(seed) * 10 + u64(offset)) { check(world) }
  }
}

test "they're the slow model's where trains keep missing their turns" (seed: u32) {
  var world = worlds.random_scramble(u64(seed))
  world.timetable.move_off_seconds = each(0, 2)
  check(world)
}

test "they're the slow model's in a convoy, whose causes are interleaved" (seed: u32) {
  check(worlds.random_convoy(u64(seed)))
}

test "they're the slow model's in a chase, whose waits leave out many seconds" (seed: u32) {
  var world = worlds.random_chase(u64(seed))
  check(world)

  // Unexplained seconds are then on both sides of an incident's.
  world.mark_each_second("t0")
  world.incidents = world.incidents.chunks(3).map(three => three[0])
  check(world)
}

test "one origin has all that it cost a queue, with up to forty behind" (seed: u32) {
  for vehicles in [1, 2, 3, 5, 8, 41] {
    day = World { ..random_queue(u64(seed), vehicles), incidents: [] }.day()
    found = costliest(day, Trace(day), 20)
    expect found.count == 1 and found.seconds == day.losses().sum(point => day.newly_lost(point))
  }
}

// Train a loses time at Ash and at Birch, and misses its turn at Cedar, which costs it two minutes.
fn after_missed_turn(run: Str, overtaken: Str) -> List<Text> {
  timetable = railway([
    train("a", "Ash 08:00, Birch 08:10 08:10, Cedar 08:20 08:20 >up, Dale 08:30"),
    train("b", "Cedar {overtaken} >up, Dale 08:40"),
  ])

  origins_of(day_of(timetable, ran(["a: {run}", "b: Cedar {overtaken}"])))
}

test "a missed turn goes to the origin with the most of the lateness, or the oldest on a tie" {
  expect after_missed_turn("Ash 08:03, Birch 08:13 08:17, Cedar 08:27 08:29", "08:27")
    == ["a Birch departure: 240 + 120 = 360 by 1", "a Ash departure: 180 + 0 = 180 by 1"]
  expect after_missed_turn("Ash 08:03, Birch 08:13 08:16, Cedar 08:26 08:28", "08:26")
    == ["a Ash departure: 180 + 120 = 300 by 1", "a Birch departure: 180 + 0 = 180 by 1"]

  // It has made up three of Ash's five minutes.
  expect after_missed_turn("Ash 08:05, Birch 08:15 08:18, Cedar 08:25 08:27", "08:25")
    == ["a Ash departure: 300 + 0 = 300 by 1", "a Birch departure: 180 + 120 = 300 by 1"]
}

test "a second missed turn goes to another origin if the first has lost its lead" {
  timetable = railway([
    train(
      "a",
      "Ash 08:00, Birch 08:10 08:10, Cedar 08:20 08:20 >up, Dale 08:30 08:30 >on, Elm 08:40",
    ),
    train("b", "Cedar 08:22 >up, Dale 08:40"),
    train("c", "Dale 08:32 >on, Elm 08:50"),
  ])

  // It makes up Ash's two minutes, which leaves Birch's one, and then the turn that Ash cost it.
  run = "a: Ash 08:02, Birch 08:12 08:13, Cedar 08:23 08:24, Dale 08:32 08:34"
  expect origins_of(day_of(timetable, ran([run, "b: Cedar 08:22", "c: Dale 08:32"])))
    == ["a Ash departure: 120 + 60 = 180 by 1", "a Birch departure: 60 + 120 = 180 by 1"]
}
