// The rules that NOTES.md says must always hold, tried on random railways. These look only at what
// was sent in and at the findings, and not at how the findings were reached.
import graph
import random
import ./day { Day }
import ./holds { Hold }
import ./loss { Share }
import ./ranking { Ranking }
import ./samples
import ./times { second_of }
import ./totals { Total, Totals }
import ./trace { Trace }
import ./views
import ./worlds {
  World, before_and_after_rulings, random_convoy, random_queue, random_relay, random_world,
}

fn for_many_worlds(seed: u32, check: fn(World, Day, Trace)) {
  for offset in 0..20 {
    world = random_world(u64(seed) * 20 + u64(offset))
    day = world.day()
    check(world, day, Trace(day))
  }
}

// The same worlds, each as it is and then with rulings.
fn with_and_without_rulings(seed: u32, check: fn(World, Day, Trace)) {
  for offset in 0..20 {
    for world in before_and_after_rulings(u64(seed) * 20 + u64(offset)) {
      day = world.day()
      check(world, day, Trace(day))
    }
  }
}

fn for_each_share(seed: u32, check: fn(Day, Trace, Size, Share)) {
  for_many_worlds(seed, (_, day, trace) => {
    for point, loss in trace.losses {
      for share in loss.shares { check(day, trace, point, share) }
    }
  })
}

test "what's assigned is the trains' last lateness and all that they made up" (seed: u32) {
  with_and_without_rulings(seed, (world, day, _) => {
    var expected = 0
    for train in world.timetable.trains {
      var late = 0
      for each in train.timings() {
        report = world.reports.first_where(
          it => it.train == train.name and it.timing() == each.timing
        ) else continue
        now_late = max(second_of(report.at) - each.planned, 0)
        expected += max(late - now_late, 0)
        late = now_late
      }

      expected += late
    }

    summary = views.summary(samples.today, day)
    expect summary.lost_seconds == expected
    expect summary.incidents.sum(each => each.total.value.seconds) + summary.unexplained.seconds
      == expected
  })
}

test "an incident's tree adds up to its total" (seed: u32) {
  with_and_without_rulings(seed, (_, day, _) => {
    for incident in 0..day.incidents.size {
      shown = views.tree_view(day, incident)
      total = shown.cost.value.total.value
      roots = shown.nodes.filter(node => node.parent is none)
      expect shown.nodes.sum(node => node.seconds) == total.seconds
      expect roots.sum(node => node.branch_seconds) == total.seconds
      expect roots.sum(node => node.seconds) == total.direct_seconds
      expect Set.of(shown.nodes.map(node => node.point.value.train)).size == total.trains
    }
  })
}

test "each knock-on second is ranked at one place" (seed: u32) {
  with_and_without_rulings(seed, (_, day, trace) => {
    var ranking = Ranking()
    ranking.add(day)
    totals = Totals(day, trace)
    expect ranking.ranked(:multiplier).sum(place => place.knock_on_seconds)
      == totals.by_incident.sum(total => total.knock_on_seconds)
        + totals.unexplained.knock_on_seconds
  })
}

test "a train that's blamed was seen on the track before the one that it held" (seed: u32) {
  for_each_share(seed, (day, _, point, share) => {
    hold = share.hold else return
    (held, holder) = (day.points[point], day.points[hold.by])
    expect holder.train != held.train and day.reported(hold.by) <= day.reported(point)
    if share.moving_off {
      expect share.seconds <= day.timetable.move_off_seconds
    } else if hold.reason is :late_train {
      expect share.seconds <= holder.lateness()
    }

    track = hold.relation.track() else return
    var seen = first_seen(day, hold.by, track)
    if seen == first_seen(day, point, track) and holder.first == hold.by {
      // Its vehicle may have come onto the platform as another train.
      for each in day.timetable.turnarounds.filter(it => it.to_train == holder.train) {
        arrival = day.points.last_where(it => it.train == each.from_train) else panic("it runs")
        if arrival.at.platform == track { seen = min(seen, arrival.actual else continue) }
      }
    }

    expect seen < first_seen(day, point, track)
  })
}

// Returns the first report of the train's stay on the track, or of its run along it.
fn first_seen(day: Day, point: Size, track: Text) -> Int {
  at = day.points[point].at
  expect at.platform == track or at.line == track
  is_leaving =
    (at.line == track) == (at.timing.event is :arrival) and point > day.points[point].first
  (if is_leaving { day.points[point - 1].actual } else { none }) else day.reported(point)
}

test "no wait leads back to itself, for whatever reason a train was held" (seed: u32) {
  for_many_worlds(seed, (_, day, trace) => {
    for point in day.losses() {
      holders = trace.losses[point].shares.filter_map(share => share.hold?.by)
      awaited = graph.reachable(holders, by => {
        var earlier = trace.losses[by].shares.filter_map(share => share.hold?.by)
        if by > day.points[by].first { earlier.push(by - 1) }
        earlier
      })

      expect not awaited.has(point)
    }
  })
}

test "every charge leads back to time that was lost while its incident was in force" (seed: u32) {
  for_each_share(seed, (day, trace, point, share) => {
    expect share.seconds > 0
    if share.parent is some(parent) {
      expect trace.share(parent).incident == share.incident
      source = if share.hold?.reason == :missed_turn { point } else { share.hold?.by else point }
      expect day.points[parent.point].train == day.points[source].train and parent.point <= source
    } else if share.incident is some(index) {
      incident = day.incidents[index].incident.value
      end = min(incident.ended.map(second_of) else Int.max_value(), day.reported(point))
      expect share.hold is none and share.seconds <= end - second_of(incident.started)
      expect incident.train is none or incident.train == day.points[point].train
    }
  })
}

test "a train loses nothing to a station's incident that was over before it could be there" (
  seed: u32,
) {
  for_each_share(seed, (day, _, point, share) => {
    incident = day.incidents[share.incident else return].incident.value
    if share.parent is not none or incident.track is not none { return }
    station = incident.station else return
    ended = second_of(incident.ended else return)
    expect day.points[day.points[point].first..point + 1].any(
      it => it.at.timing.station == station and it.at.planned < ended
    )
  })
}

test "a train loses no more to incidents than the time for which any was in force" (seed: u32) {
  for_many_worlds(seed, (world, day, trace) => {
    for point in day.losses() {
      direct =
        trace.losses[point].shares.filter(it => it.incident is not none and it.parent is none)
      var in_force = Set<Int>()
      for index in direct.filter_map(share => share.incident) {
        incident = world.incidents[index]
        end = min(incident.ended.map(second_of) else Int.max_value(), day.reported(point))
        for second in second_of(incident.started)..end { in_force.add(second) }
      }

      expect direct.sum(share => share.seconds) <= in_force.size
    }
  })
}

test "an incident that's posted twice costs no more than it did" (seed: u32) {
  for_many_worlds(seed, (world, day, trace) => {
    twice = World { ..world, incidents: world.incidents.flat_map(it => [it, it]) }.day()
    expect Totals(twice, Trace(twice)).by_incident
      == Totals(day, trace).by_incident.flat_map(total => [total, Total {}])
  })
}

test "all that one incident cost a queue is charged to it, with up to forty behind" (seed: u32) {
  for vehicles in [1, 2, 3, 4, 5, 6, 7, 8, 41] {
    summary = views.summary(samples.today, random_queue(u64(seed), vehicles).day())
    expect summary.lost_seconds > 0 and summary.unexplained.seconds == 0
  }
}

test "all that one incident cost a relay of trains is charged to it" (seed: u32) {
  for trains in [2, 3, 4, 5, 6, 7, 8, 41] {
    summary = views.summary(samples.today, random_relay(u64(seed), trains).day())
    expect summary.lost_seconds > 0 and summary.unexplained.seconds == 0
  }
}

test "a relay's incident costs the same if reports at its turnarounds are lost" (seed: u32) {
  for trains in [2, 3, 4, 5, 6, 7, 8, 41] {
    var world = random_relay(u64(seed), trains)
    complete = views.summary(samples.today, world.day())
    world.lose_reports_at_turnarounds(u64(seed) + 1)
    expect views.summary(samples.today, world.day()).incidents == complete.incidents
  }
}

test "however tight the timetable, an incident gets just what wouldn't be lost without it" (
  seed: u32,
) {
  lost_anyway = samples.costs(worlds.random_pair(u64(seed), 0).day()).sum()
  for delay in [1, 2, 5, 20] {
    expect samples.costs(worlds.random_pair(u64(seed), delay).day())[1] == lost_anyway
  }
}

test "each second of a late train's delay is charged with just what it added" (seed: u32) {
  lost =
    List.filled_by(21, delay => samples.costs(worlds.random_pair(u64(seed), delay).day()).sum())
  for delay in [2, 5, 20] {
    var world = worlds.random_pair(u64(seed), delay)
    world.mark_each_second("first")
    expect samples.costs(world.day())
      == List.filled_by(delay, second => lost[second + 1] - lost[second]) + [lost[0]]
  }
}

test "no train in a convoy ever carries the same second of the one ahead twice" (seed: u32) {
  for ahead in 0..5 {
    var world = random_convoy(u64(seed)), marks = List<Size?>()
    world.mark_each_second("t{ahead}")
    day = world.day()
    trace = Trace(day)
    for point, here in day.points {
      if here.train != "t{ahead + 1}" { continue }
      for stretch in trace.losses[point].stretches {
        share = trace.losses[point].shares[stretch.share]
        marks.grow_by(stretch.seconds, if share.moving_off { none } else { share.incident })
      }

      carried = marks.last_items(here.lateness()).filter_map(it => it)
      expect Set.of(carried).size == carried.size
    }
  }
}

test "a wait never leaves a train carrying more from the one ahead than that one is late" (
  seed: u32,
) {
  day = random_convoy(u64(seed)).day()
  trace = Trace(day)
  var ahead = List<Size?>()  // For each second so far, the late train that it was lost behind.
  for point, here in day.points {
    for stretch in trace.losses[point].stretches {
      share = trace.losses[point].shares[stretch.share]
      by = if share.hold?.reason == :late_train and not share.moving_off {
        share.hold?.by
      } else {
        none
      }

      ahead.grow_by(stretch.seconds, by.map(it => day.points[it].first))
    }

    for hold in trace.losses[point].shares
        .filter_map(it => it.hold)
        .filter(it => it.reason is :late_train) {
      by = day.points[hold.by]
      expect ahead.last_items(here.lateness()).count(it => it == by.first) <= by.lateness()
    }
  }
}

test "the order of the reports makes no difference" (seed: u32) {
  for_many_worlds(seed, (world, _, trace) => {
    var shuffled = copy world, rng = random.new(seed)
    rng.shuffle(edit shuffled.reports)
    expect Trace(shuffled.day()) == trace
  })
}

// What each second of a loss was lost to at that point. It's "" if it began unexplained there.
fn causes_at(day: Day, trace: Trace, point: Size) -> List<Text> {
  trace.losses[point].shares.flat_map(share => {
    var cause = share.incident.map(index => day.incidents[index].id) else ""
    if share.hold is some(hold) and hold.reason is not :no_room { cause = "{hold}" }
    List.filled(share.seconds, cause)
  })
}

test "a ruling changes only its own loss's causes, and only those that it takes" (seed: u32) {
  for offset in 0..20 {
    [plain, ruled] = before_and_after_rulings(u64(seed) * 20 + u64(offset)).map(it => it.day())
      else panic("there are two")
    (before, after) = (Trace(plain), Trace(ruled))
    for point, here in plain.points {
      var expected = causes_at(plain, before, point)
      if after.losses[point].shares.any(share => share.ruled) {
        ruling = ruled.rulings.get((here.train, here.at.timing)) else panic("it was ruled on")
        expected = expected.map(it => if ruling.takes is :all or it == "" {
          ruling.incident else ""
        } else {
          it
        })
      }

      expect causes_at(ruled, after, point) == expected
    }
  }
}

test "with no missed turn, a ruling on an origin changes no other incident's total" (seed: u32) {
  var world = each(random_convoy(u64(seed)), random_world(u64(seed)))
  world.incidents.insert(0, samples.crew())
  day = world.day()
  trace = Trace(day)
  if trace.losses.any(loss => loss.shares.any(it => it.hold?.reason == :missed_turn)) { return }
  before = samples.costs(day)
  for point in day.losses()
      .filter(it => trace.losses[it].shares.any(share => share.begins_unexplained())) {
    var ruled = copy world
    here = day.points[point]
    ruled.rulings[(here.train, here.at.timing)] = samples.ruling(day.newly_lost(point), "i0")
    after = samples.costs(ruled.day())
    expect after[0] > 0 and after[1..day.incidents.size] == before[1..day.incidents.size]
  }
}

// The hold behind each second of a loss, or else the incident that it was lost to there.
fn evidence_at(trace: Trace, point: Size) -> List<(Hold?, Size?)> {
  trace.losses[point].shares.flat_map(share => {
    List.filled(share.seconds, (share.hold, if share.hold is none { share.incident } else { none }))
  })
}

test "an allowance changes no loss's size, and no second that had a cause" (seed: u32) {
  for_many_worlds(seed, (world, day, trace) => {
    var strict = copy world
    strict.timetable.move_off_seconds = 0
    without = Trace(strict.day())
    for point in 0..day.points.size {
      (before, after) = (evidence_at(without, point), evidence_at(trace, point))
      expect before.size == after.size and not without.losses[point].shares.any(it => it.moving_off)
      changed = List.filled_by(before.size, it => it).filter(it => before[it] != after[it])
      expect changed.all(it => before[it] == (none, none))
      expect changed.size
        == trace.losses[point].shares.sum(it => if it.moving_off { it.seconds } else { 0 })
    }
  })
}

test "stale rulings change nothing" (seed: u32) {
  for_many_worlds(seed, (world, day, trace) => {
    var stale = copy world
    for point, here in day.points {
      lost = day.newly_lost(point)
      too_late = world.incidents.find_where(it => second_of(it.started) >= (here.actual else 0))
      stale.rulings[(here.train, here.at.timing)] = if too_late is some(index) {
        samples.ruling(lost, "i{index}", :all)
      } else {
        samples.ruling(lost + 1, none, :all)
      }
    }

    expect Trace(stale.day()) == trace
  })
}
