// Looks up which other trains a train waited for: its vehicle, its connections, and those that were
// ahead of it on a track.
import ./day { Day, late_by }
import ./holds { Relation, came_onto, is_earlier, is_on, may_blame, turns_at }
import ./links { Link }
import ./timetable { Gap, Name }

// How many of the trains that passed while a train was overdue are looked at, from the last back.
// Without a limit, a day whose trains ran in reverse order would take cubic time. This one has
// room for the forty trains of SPEC.md, even if each turns round and so counts as two.
pub const max_queue = 100

// A wait for the event `by`, which keeps `point` overdue for the seconds `from..until`. A train
// that went out of turn was only in the way once it had taken the track. Any other was from the
// start.
pub data Wait { point: Size, relation: Relation, by: Size, from: Int, until: Int }

pub spec fn Wait.is_fair(self, day: Day, point: Int) -> Bool {
  @point == point
    and may_blame(day, point, @by, @relation.kind(), @relation.track())
    and if @relation is :out_of_turn(track) {
      day.points.get(came_onto(day, point, track))?.actual is some(entered) and @from < entered
    }
}

// A day's shared tracks and links, arranged for looking up.
pub type Traffic {
  gaps: Map<Text, Gap> = Map(),

  // The reported points at each end of each track, by track and station, in the order they passed.
  // Following a train, waiting for a single line and waiting for a platform are then all the same
  // thing: being the next to pass that end.
  passages: Map<(Name, Name), List<Size>> = Map(),

  waits: Map<Size, List<Wait>> = Map(),         // At links, by the point where they show.
  turnarounds: Map<(Name, Name), Gap> = Map(),  // From one train to the next, with the longest gap.

  // By a train's first departure, the arrival since which its vehicle had stood at that platform.
  stays: Map<Size, Size> = Map(),
}

pub spec fn Traffic.is_for(self, day: Day) -> Bool {
  has_passages = every end, passed in @passages, point in passed {
    is_on(day, point, end.0) and day.points[point].at.timing.station == end.1
  }

  has_turnarounds = every each in day.timetable.turnarounds {
    @turnarounds.has((each.from_train, each.to_train))
  }

  has_stays = every departure, arrival in @stays {
    is_earlier(day, arrival, departure)
      and turns_at(day, arrival, departure, day.points[departure].at.platform)
  }

  has_passages
    and has_turnarounds
    and has_stays
    and every point, waits in @waits, wait in waits { wait.is_fair(day, point) }
}

pub fn Traffic.new(day: Day) -> Traffic {
  claim result.is_for(day)

  var traffic = Traffic {}
  for track in day.timetable.tracks { traffic.gaps[track.name] = track.min_gap_seconds }
  for done, each in day.timetable.turnarounds {
    // This keeps the search short.
    invariant every seen in day.timetable.turnarounds[..done] {
      traffic.turnarounds.has((seen.from_train, seen.to_train))
    }

    edit gap = traffic.turnarounds.get_or_insert((each.from_train, each.to_train), 0)
    gap = max(gap, each.min_gap_seconds)
  }

  for index, point in day.points {
    if point.actual is none { continue }
    for track in [point.at.platform, point.at.line] {
      traffic.passages.get_or_insert((track else continue, point.at.timing.station), []).push(index)
    }
  }

  for _, edit passed in traffic.passages { passed.sort_by_int(point => day.reported(point)) }

  for link in links.resolve(day.timetable, day.points) catch _ {
    panic("a saved timetable is valid")
  } {
    if wait_for(day, link) is some(wait) { traffic.waits.get_or_insert(wait.point, []).push(wait) }
    if link.kind is :turnaround and traffic.stayed(day, link) {
      // Vehicles that are joined into one train have had the platform since the first came.
      edit since = traffic.stays.get_or_insert(link.departure, link.arrival)
      if day.reported(link.arrival) < day.reported(since) { since = link.arrival }
    }
  }

  traffic
}

// Returns none if the reports don't show the link's train waiting. At a turnaround, the nearest
// report stands in for one that's missing.
fn wait_for(day: Day, link: Link) -> Wait? {
  proved require link.is_in(day.timetable, day.points),
    day.points[link.arrival].train != day.points[link.departure].train
  claim if result is some(wait) { wait.is_fair(day, wait.point) }

  (arrival, departure) = (day.points[link.arrival], day.points[link.departure])
  (relation, by, point) = match link.kind {
    :connection => (Relation.connection, link.arrival, link.departure)
    :turnaround => {
      last = if arrival.actual is none { try day.last_report(link.arrival) } else { link.arrival }
      (Relation.vehicle, last, try day.first_report(link.departure))
    }
  }

  now = try day.points[point].actual
  if (try day.points[by].actual) > now { return none }
  arrived = arrival.actual else day.due(link.arrival)
  if departure.actual is some(left) and arrived > left { return none }  // It left without waiting.

  seconds = arrived + link.min_gap - departure.at.planned
  until = min(day.points[point].at.planned + seconds, now)
  Wait { point, relation, by, from: day.due(point), until }
}

// Whether a vehicle stood at one platform from the end of one run until the start of the next. If a
// train left that platform meanwhile, the vehicle may have been in a siding.
fn Traffic.stayed(self, day: Day, turnaround: Link) -> Bool {
  claim if result {
    is_earlier(day, turnaround.arrival, turnaround.departure)
      and day.points[turnaround.arrival].at.platform == day.points[turnaround.departure].at.platform
  }

  (from, to) = (day.points[turnaround.arrival], day.points[turnaround.departure])
  platform = from.at.platform else return false
  (arrived, left) = (from.actual else return false, to.actual else return false)
  if to.at.platform != platform or arrived >= left { return false }

  (passed, _) = @passed(day, turnaround.departure, platform)
  meanwhile = passed[passed.partition_point(other => day.reported(other) <= arrived)..]
  meanwhile.all(other => day.points[other].at.timing.event is :arrival)
}

// Returns the points that passed this end of the track before this one's second, in order, and then
// those that passed in it, which include this one.
fn Traffic.passed(self, day: Day, point: Size, track: Name) -> ([Size], [Size]) {
  passed = @passages.get((track, day.points[point].at.timing.station))
    else panic("this point passed there itself")
  now = day.reported(point)
  before = passed.partition_point(other => day.reported(other) < now)
  rest = passed[before..]
  (passed[..before], rest[..rest.partition_point(other => day.reported(other) == now)])
}

// Returns the points that were reported in the same second as an event that could hold them.
pub fn Traffic.tied(self, day: Day) -> Set<Size> {
  var tied = Set<Size>()
  for _, passed in @passages {
    for together in passed.chunks_by(point => day.reported(point)) {
      if together.size > 1 { tied.extend(together) }
    }
  }

  for point, waits in @waits {
    if waits.any(wait => day.reported(wait.by) == day.reported(point)) { tied.add(point) }
  }

  tied
}

// Waits that don't count, as they closed a ring. Each is a point, and one that it can't have waited
// for.
pub type Dropped = Set<(Size, Size)>

// Returns the other trains that this one waited for at this point.
pub fn Traffic.waits_at(self, day: Day, point: Size, dropped: Dropped) -> List<Wait> {
  proved require @is_for(day)
  claim every wait in result { wait.is_fair(day, point) }

  var waits = List<Wait>()
  if @waits.get(point) is some(at_links) {
    waits = at_links.filter(wait => not dropped.has((point, wait.by)))
  }

  at = day.points[point].at
  for track in [at.platform, at.line] {
    waits.append(@queue(day, point, track else continue, dropped))
  }

  waits
}

// Goes back through the trains that passed this end of the track just before this one.
fn Traffic.queue(self, day: Day, point: Size, track: Name, dropped: Dropped) -> List<Wait> {
  proved require @is_for(day), is_on(day, point, track)
  claim every wait in result { wait.is_fair(day, point) }

  gap = @gaps.get(track) else panic("a saved timetable lists its tracks")
  (due, now) = (day.due(point), day.reported(point))
  turn = day.points[@vehicle_entry(day, point, track)].at.planned

  // A train passes a platform twice, as it arrives and as it departs.
  (before, with_it) = @passed(day, point, track)
  passed = before.last_items(2 * max_queue) + with_it.last_items(2 * max_queue)
  var waits = List<Wait>(), trains = List<Size>()
  for by in reverse passed {
    until = min(day.reported(by) + gap, now)
    if until <= due { break }
    if not @was_first(day, by, point, track) or dropped.has((point, by)) { continue }
    trains.push_unique(day.points[by].first)
    if trains.size > max_queue { break }
    came_on = day.points[@vehicle_entry(day, by, track)]
    if came_on.at.planned <= turn and not @hands_over(day, point, by, track) {
      waits.push(Wait { point, relation: :due_first(track), by, from: due, until })
      break  // That covers whatever passed before it.
    }

    taken = came_on.actual else day.reported(by)
    waits.push(Wait { point, relation: :out_of_turn(track), by, from: taken, until })
  }

  waits
}

// Whether this train was planned to set out from a platform with no gap in the second that the
// vehicle of `by` was planned onto it. It was then due first.
pub fn Traffic.hands_over(self, day: Day, point: Size, by: Size, track: Name) -> Bool {
  here = day.points[point]
  if point != here.first or here.at.platform != track or @gaps.get(track) != 0 { return false }
  came_on = day.points[@vehicle_entry(day, by, track)].at
  came_on.timing.event is :arrival and came_on.planned == here.at.planned
}

// Returns how much later a train was at this point than when it came onto the track. If its vehicle
// came on at the end of another run, it only brought what the late arrival forced on it.
pub fn Traffic.lost_on_track(self, day: Day, point: Size, track: Name) -> Int {
  claim 0 <= result <= late_by(day.points[point])

  (came_on, leaving) = (day.points[@vehicle_entry(day, point, track)], day.points[point])
  var brought = came_on.lateness()
  if @turnarounds.get((came_on.train, leaving.train)) is some(gap) {
    arrived = came_on.actual else panic("a vehicle is only known to stay if it was seen to arrive")
    brought = min(max(arrived + gap - leaving.at.planned, 0), brought)
  }

  max(leaving.lateness() - brought, 0)
}

// Returns the point where a train came onto the track, given one where it enters or leaves it.
pub fn entry(day: Day, point: Size, track: Name) -> Size {
  at = day.points[point].at
  leaves = if at.timing.event is :arrival { at.line } else { at.platform }
  if leaves == track and point > day.points[point].first { point - 1 } else { point }
}

// The same for its vehicle, which may have come onto a platform at the end of its last run.
fn Traffic.vehicle_entry(self, day: Day, point: Size, track: Name) -> Size {
  if day.points[point].at.platform == track and @stays.get(point) is some(arrival) {
    return arrival
  }

  entry(day, point, track)
}

// Whether the reports show that a train of another vehicle was on the track before this one's was.
fn Traffic.was_first(self, day: Day, by: Size, point: Size, track: Name) -> Bool {
  (ahead, behind) = (day.points[by].train, day.points[point].train)
  if ahead == behind or @turnarounds.has((ahead, behind)) { return false }
  if day.reported(by) > day.reported(point) { return false }
  entered = day.points[@vehicle_entry(day, point, track)].actual else return false

  // A train that sets out just as this one comes on was there first if its vehicle was, unless this
  // one's vehicle is joined to it.
  by_vehicle = entered == day.reported(point) and not @turnarounds.has((behind, ahead))
  came_on = if by_vehicle { @vehicle_entry(day, by, track) } else { entry(day, by, track) }
  (day.points[came_on].actual else day.reported(by)) < entered
}
