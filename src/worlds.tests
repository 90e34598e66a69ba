// Small, crowded railways, made at random. Times are a few seconds apart, so ties are common.
import random { Rng }
import ./day { Day }
import ./incident { Incident }
import ./model { Model }
import ./reports { Report }
import ./rulings { Rulings, Takes }
import ./samples { at, day_of, reports_of, ruling }
import ./times { second_of, timestamp }
import ./timetable { Allowance, Call, Connection, Event, Name, Timetable, Track, Train, Turnaround }
import ./trace { Trace }

pub data World {
  timetable: Timetable,
  reports: List<Report>,
  incidents: List<Incident>,
  rulings: Rulings = Map(),
}

pub fn World.day(self) -> Day { day_of(@timetable, @reports, @incidents, @rulings) }

const stations: List<Name> = ["A", "B", "C"]
const tracks: List<Name> = ["A1", "B1", "C1", "AB", "AC", "BC"]

fn pick(edit rng: Rng, names: [Name]) -> Name { names[rng.below(names.size)] }

fn exact_world(seed: u64) -> World {
  var rng = random.new(seed)
  var world = World { timetable: Timetable { trains: [] }, reports: [], incidents: [] }
  for name in tracks {
    world.timetable.tracks.push(Track { name, min_gap_seconds: rng.below(6) })
  }

  for number in 0..2 + rng.below(6) {
    train = random_train(edit rng, "t{number}")
    world.timetable.trains.push(train)
    world.reports.append(random_run(edit rng, train))
  }

  add_links(edit rng, edit world.timetable)
  for _ in 0..rng.below(6) { world.incidents.push(random_incident(edit rng)) }
  world.incidents.sort_by_int(each => second_of(each.started))
  world
}

const allowances: List<Allowance> = [0, 0, 0, 1, 2, 4, 120]

// Some have coarse clocks, so that many trains move in one second, and some wait in a ring.
pub fn random_world(seed: u64) -> World {
  var world = exact_world(seed)
  world.timetable.move_off_seconds = allowances[Int(seed % 7)]
  grain = [1, 1, 1, 10, 30][Int(seed % 5)]
  for edit report in world.reports { report.at = timestamp(second_of(report.at).round_up(grain)) }
  world
}

// Returns a random world, and the same one with rulings on some of its events. Some are stale.
pub fn before_and_after_rulings(seed: u64) -> List<World> {
  world = random_world(seed)
  day = world.day()
  var ruled = copy world, rng = random.new(seed + 1)
  for point, here in day.points {
    lost = day.newly_lost(point)
    if rng.below(if lost > 0 { 3 } else { 10 }) > 0 { continue }
    number = rng.below(world.incidents.size + 1)
    incident: Text? = if number < world.incidents.size { "i{number}" } else { none }
    takes: Takes = if incident is none or rng.below(3) == 0 { :all } else { :unexplained }
    seen = if lost == 0 or rng.below(8) == 0 { lost + 1 } else { lost }
    ruled.rulings[(here.train, here.at.timing)] = ruling(seen, incident, takes)
  }

  [world, ruled]
}

fn random_train(edit rng: Rng, name: Name) -> Train {
  var calls = List<Call>(), clock = second_of(at("08:00")) + rng.below(30), here = rng.below(3)
  last = 1 + rng.below(3)
  for index in 0..=last {
    var call = Call { station: stations[here] }
    next = (here + 1 + rng.below(2)) % 3
    if rng.below(3) > 0 { call.platform = "{stations[here]}1" }
    if index > 0 { call.arrives = timestamp(clock) }
    if index < last {
      clock += rng.below(3)
      call.departs = timestamp(clock)
      if rng.below(5) > 0 {
        call.line = stations[min(here, next)] + stations[max(here, next)]
      }
    }

    calls.push(call)
    clock += rng.below(8)
    here = next
  }

  Train { name, calls }
}

// The train loses and makes up time, may run early, and isn't always reported.
fn random_run(edit rng: Rng, train: Train) -> List<Report> {
  var reports = List<Report>(), late = 0, clock = 0
  for report in reports_of(train) {
    late += if rng.below(3) == 0 { rng.below(14) } else { rng.below(4) - 2 }
    clock = max(clock, second_of(report.at) + late)
    if rng.below(10) > 0 { reports.push(Report { ..report, at: timestamp(clock) }) }
  }

  reports
}

fn add_links(edit rng: Rng, edit timetable: Timetable) {
  trains = copy timetable.trains
  for from in trains {
    for to in trains.filter(each => each.name != from.name) {
      for arrival in from.timings().filter(each => each.timing.event is :arrival) {
        for departure in to.timings().filter(each => each.timing.event is :departure) {
          station = arrival.timing.station
          if station != departure.timing.station or arrival.planned > departure.planned { continue }
          if rng.below(3) > 0 { continue }
          (from_train, to_train, min_gap_seconds) = (from.name, to.name, rng.below(6))
          if from.timings().last() == arrival and to.timings()[0] == departure {
            timetable.turnarounds.push(Turnaround { from_train, to_train, min_gap_seconds })
          } else {
            (from_visit, to_visit) = (arrival.timing.visit, departure.timing.visit)
            timetable.connections.push(Connection {
              station,
              from_train,
              to_train,
              min_gap_seconds,
              from_visit,
              to_visit,
            })
          }
        }
      }
    }
  }
}

fn random_incident(edit rng: Rng) -> Incident {
  start = second_of(at("08:00")) + rng.below(50)
  var incident = Incident { title: "Something", started: timestamp(start) }
  if rng.below(6) > 0 { incident.ended = timestamp(start + 1 + rng.below(15)) }
  kind = rng.below(5)
  if kind <= 1 { incident.train = "t{rng.below(4)}" }
  if kind == 1 or kind == 2 { incident.station = pick(edit rng, stations) }
  if kind >= 3 or rng.below(5) == 0 { incident.track = pick(edit rng, tracks) }
  incident
}

// One vehicle's call at the platform, as it's planned and as it goes.
data Stop { number: Int, due: Int, dwell: Int, turns: Bool, set_out_late: Int = 0, ready: Int }

const run_seconds = 5

// A timetable with room for every train, and one incident, which stops the first train before it
// sets out, on its way or at the platform. Trains then lose time only by waiting for that platform,
// which goes to any of those that are waiting. So every lost second is the incident's.
pub fn random_queue(seed: u64, vehicles: Int) -> World {
  var rng = random.new(seed), waiting = List<Stop>(), clock = second_of(at("08:00"))
  gap = rng.below(4)
  for number in 0..vehicles {
    dwell = 1 + rng.below(4)
    waiting.push(Stop { number, due: clock, dwell, turns: rng.below(2) == 0, ready: clock })
    clock += dwell + gap + rng.below(3)
  }

  (first, place, lasts) = (waiting[0], rng.below(3), 1 + rng.below(8 * vehicles))
  started = if place == 2 { first.due + first.dwell } else { first.due - run_seconds }
  train: Name = if place == 2 and first.turns { "out0" } else { "in0" }
  incident = stoppage(train, started, lasts)
  if place == 0 { waiting[0].set_out_late = lasts }
  if place <= 1 { waiting[0].ready += lasts }

  timetable = Timetable { trains: [], tracks: [Track { name: "B1", min_gap_seconds: gap }] }
  var world = World { timetable, reports: [], incidents: [incident] }, free = 0
  while waiting.map(stop => stop.ready).min() is some(soonest) {
    arrives = max(free, soonest)
    ready = waiting.filter(stop => stop.ready <= arrives)
    stop = ready[rng.below(ready.size)]
    departs = arrives + stop.dwell + if place == 2 and stop.number == 0 { lasts } else { 0 }
    world.add_stop(stop, arrives, departs)
    waiting.retain(other => other != stop)
    free = departs + gap
  }

  world
}

fn World.add_stop(edit self, stop: Stop, arrives: Int, departs: Int) {
  set_out = stop.due - run_seconds
  planned = stop.trains(set_out, stop.due, stop.due + stop.dwell)
  @timetable.trains.extend(planned)
  @reports.append(stop.trains(set_out + stop.set_out_late, arrives, departs).flat_map(reports_of))
  if planned is [from, to] {
    @timetable.turnarounds.push(Turnaround {
      from_train: from.name,
      to_train: to.name,
      min_gap_seconds: stop.dwell,
    })
  }
}

// Returns the one train that calls at these times, or the two that the vehicle runs as.
fn Stop.trains(self, set_out: Int, arrives: Int, departs: Int) -> List<Train> {
  origin = Call { station: "A", departs: timestamp(set_out) }
  here = Call {
    station: "B",
    arrives: timestamp(arrives),
    departs: timestamp(departs),
    platform: "B1",
  }

  end = Call { station: "C", arrives: timestamp(departs + run_seconds) }
  if not @turns {
    return [Train { name: "in{@number}", calls: [origin, here, end] }]
  }

  [
    Train { name: "in{@number}", calls: [origin, Call { ..here, departs: none }] },
    Train { name: "out{@number}", calls: [Call { ..here, arrives: none }, end] },
  ]
}

type Handover = connection | turnaround | single_line

// Trains shuttle between two stations, and each can only set out once the one before has arrived.
// The timetable has room for that, and one incident stops the first train. So every lost second is
// the incident's. Gaps and runs may take no time, and the trains are listed in any order.
pub fn random_relay(seed: u64, trains: Int) -> World {
  var rng = random.new(seed), planned = second_of(at("08:00"))
  var actual = planned + 1 + rng.below(20)
  incident = stoppage("t0", planned, actual - planned)
  var world = World { timetable: Timetable { trains: [] }, reports: [], incidents: [incident] }
  var line: Name? = none
  for number in 0..trains {
    (handover, gap) = (Handover.all[rng.below(3)], rng.below(3))
    if handover is :single_line and line is none {
      line = "line{number}"
      world.timetable.tracks.push(Track { name: "line{number}", min_gap_seconds: gap })
    }

    // The reports can only show who was first on a line if it takes time to run along.
    run = if line is none { rng.below(2) } else { 2 + rng.below(2) }
    world.timetable.trains.push(leg(number, line, planned, run))
    world.reports.append(reports_of(leg(number, line, actual, run)))

    var wait = gap
    if handover is :single_line {
      wait = world.timetable.tracks.last()?.min_gap_seconds else panic("the line was listed")
    } else {
      line = none
      if number + 1 < trains { world.add_link(number, handover, gap) }
    }

    planned += run + wait + rng.below(2)
    actual = max(planned, actual + run + wait)
  }

  rng.shuffle(edit world.timetable.trains)
  world
}

// Loses either report at a relay's turnarounds, or both. Each train keeps one, and a train on a
// line keeps the one that shows it coming onto that.
pub fn World.lose_reports_at_turnarounds(edit self, seed: u64) {
  var rng = random.new(seed)
  for each in @timetable.turnarounds {
    for (name, event) in [(each.from_train, Event.arrival), (each.to_train, Event.departure)] {
      is_on_line = @timetable.trains.any(it => it.name == name and it.calls[0].line is not none)
      is_needed =
        @reports.count(it => it.train == name) == 1 or (event is :departure and is_on_line)
      if is_needed or rng.below(2) == 0 { continue }
      @reports.retain(it => it.train != name or it.event != event)
    }
  }
}

fn leg(number: Int, line: Name?, departs: Int, run: Int) -> Train {
  from = Call { station: stations[number % 2], departs: timestamp(departs), line }
  to = Call { station: stations[(number + 1) % 2], arrives: timestamp(departs + run) }
  Train { name: "t{number}", calls: [from, to] }
}

fn World.add_link(edit self, from: Int, handover: Handover, min_gap_seconds: Int) {
  (from_train, to_train) = ("t{from}", "t{from + 1}")
  if handover is :turnaround {
    @timetable.turnarounds.push(Turnaround { from_train, to_train, min_gap_seconds })
  } else {
    station = stations[(from + 1) % 2]
    @timetable.connections.push(Connection { station, from_train, to_train, min_gap_seconds })
  }
}

// Trains share one line of stations, and lose and make up time at random, so that they keep passing
// each other. No incident explains any of it.
pub fn random_scramble(seed: u64) -> World {
  var rng = random.new(seed)
  var world = World { timetable: Timetable { trains: [] }, reports: [], incidents: [] }
  last = 7
  for stop in 0..last {
    world.timetable.tracks.push(Track { name: "line{stop}", min_gap_seconds: 1 + rng.below(4) })
  }

  for number in 0..8 {
    start = second_of(at("08:00")) + 3 * number
    train = along_line("t{number}", List.filled_by(2 * last, step => start + 8 * ((step + 1) / 2)))
    world.timetable.trains.push(train)
    world.reports.append(random_run(edit rng, train))
  }

  world
}

const convoy_steps = 8

// Returns a train that has these times for its departures and arrivals, along one line of stations.
fn along_line(name: Name, times: [Int]) -> Train {
  last = times.size / 2
  calls = List.filled_by(last + 1, stop => {
    var call = Call { station: "stop{stop}" }
    if stop > 0 { call.arrives = timestamp(times[2 * stop - 1]) }
    if stop < last {
      call = Call { ..call, departs: timestamp(times[2 * stop]), line: "line{stop}" }
    }

    call
  })

  Train { name, calls }
}

// Trains follow each other along one line of stations, and none misses its turn. They lose and make
// up time at random, and incidents explain some of it. The timetable is too tight in places.
pub fn random_convoy(seed: u64) -> World {
  var rng = random.new(seed)
  var world = World { timetable: Timetable { trains: [] }, reports: [], incidents: [] }
  world.timetable.move_off_seconds = rng.below(3)
  (start, gap) = (second_of(at("08:00")), 1 + rng.below(4))
  for stop in 0..convoy_steps / 2 {
    world.timetable.tracks.push(Track { name: "line{stop}", min_gap_seconds: gap })
  }

  var planned = List.filled_by(convoy_steps, step => start + 8 * step)
  var actual = List.filled(convoy_steps, 0)
  for number in 0..6 {
    var late = 0
    for step in 0..convoy_steps {
      planned[step] += 1 + rng.below(6)
      if step > 0 { planned[step] = max(planned[step], planned[step - 1] + 3) }
      free = max(planned[step] + max(late - rng.below(3), 0), actual[step] + gap)
      actual[step] = free + if rng.below(4) == 0 { rng.below(12) } else { 0 }
      late = actual[step] - planned[step]
      if actual[step] > free and rng.below(2) == 0 {
        started = free + rng.below(actual[step] - free)
        world.incidents.push(stoppage("t{number}", started, 1 + rng.below(4)))
      }
    }

    world.timetable.trains.push(along_line("t{number}", planned))
    world.reports.append(reports_of(along_line("t{number}", actual)))
  }

  world.incidents.sort_by_int(each => second_of(each.started))
  world
}

// The first of three trains loses a little at most events of a long run. The others follow it nose
// to tail, with slack that comes and goes. So they take its delay in many small waits, and keep
// making some of it up. The timetable can be kept.
pub fn random_chase(seed: u64) -> World {
  var rng = random.new(seed)
  var world = World { timetable: Timetable { trains: [] }, reports: [], incidents: [] }
  (steps, start, gap) = (24, second_of(at("08:00")), 1 + rng.below(4))
  for stop in 0..steps / 2 {
    world.timetable.tracks.push(Track { name: "line{stop}", min_gap_seconds: gap })
  }

  var late: List<Int> = [10]
  while late.size < steps { late.push(max(late[late.size - 1] + rng.below(6) - 1, 0)) }
  for number in 0..3 {
    actual = List.filled_by(steps, step => start + 100 * step + gap * number)
    planned = List.filled_by(steps, step => actual[step] - late[step])
    world.timetable.trains.push(along_line("t{number}", planned))
    world.reports.append(reports_of(along_line("t{number}", actual)))
    late = late.map(seconds => max(seconds - rng.below(12), 0))
  }

  world
}

// Two trains take one line of stations, and the second has connections from the first. The
// timetable is too tight in places. An incident stops the first for `delay` seconds before it sets
// out, and after that the second only loses time by waiting for it.
pub fn random_pair(seed: u64, delay: Int) -> World {
  var rng = random.new(seed)
  var world = World { timetable: Timetable { trains: [] }, reports: [], incidents: [] }
  start = second_of(at("08:00"))
  if delay > 0 { world.incidents.push(stoppage("first", start, delay)) }

  ahead = List.filled_by(convoy_steps, step => start + 8 * step)
  planned = ahead.map(second => second + 1 + rng.below(8))
  var actual = List<Int>(), late = 0, gap = 0
  for step in 0..convoy_steps {
    if step % 2 == 0 {
      gap = 1 + rng.below(12)
      world.timetable.tracks.push(Track { name: "line{step / 2}", min_gap_seconds: gap })
    }

    var free = ahead[step] + delay + gap
    if step > 0 and step % 2 == 0 and rng.below(2) == 0 {
      (station, min_gap_seconds) = ("stop{step / 2}", rng.below(24))
      world.timetable.connections.push(Connection {
        station,
        from_train: "first",
        to_train: "second",
        min_gap_seconds,
      })

      free = max(free, ahead[step - 1] + delay + min_gap_seconds)
    }

    late = max(late, free - planned[step])
    actual.push(planned[step] + late)
  }

  world.timetable.trains = [along_line("first", ahead), along_line("second", planned)]
  ran = [along_line("first", ahead.map(second => second + delay)), along_line("second", actual)]
  world.reports = ran.flat_map(reports_of)
  world
}

// Replaces the incidents with one for each second that this train lost. Wherever one of its seconds
// is passed on, the incident then shows which it was.
pub fn World.mark_each_second(edit self, train: Name) {
  day = @day()
  @incidents = day.losses().filter(point => day.points[point].train == train).flat_map(point => {
    List.filled_by(day.newly_lost(point), second => stoppage(train, day.due(point) + second, 1))
  })
}

fn stoppage(train: Name, started: Int, lasts: Int) -> Incident {
  Incident { title: "Jam", started: timestamp(started), ended: timestamp(started + lasts), train }
}

test "the random railways have every kind of hold, for every reason that it can have" {
  var seen = Set<Text>()
  for seed in 0..200 {
    for share in Trace(random_world(u64(seed)).day()).losses.flat_map(loss => loss.shares) {
      if share.hold is some(hold) { seen.add("{hold.relation.kind().name} {hold.reason.name}") }
    }
  }

  expect seen.size == 7
}

test "the random railways have trains moving off after each of those" {
  var seen = Set<Text>()
  for seed in 0..5000 {
    for share in Trace(random_world(u64(seed)).day()).losses.flat_map(loss => loss.shares) {
      if share.moving_off and share.hold is some(hold) {
        seen.add("{hold.relation.kind().name} {hold.reason.name}")
      }
    }
  }

  expect seen.size == 7
}

test "the random railways have rings of waits" {
  var rings = 0
  for seed in 0..1000 { rings += Model(random_world(u64(seed))).dropped.size }
  expect rings >= 10
}
