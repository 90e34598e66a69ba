// Finds the other trains that kept a train waiting, and for which seconds.
import ./day { Day, Point, last_late_by, last_reported, late_by }
import ./links { Link, connects, turns_round }
import ./timetable { Gap, Name, Timetable }
import ./waited { Waited }

// How many of the trains that passed while a train was overdue are looked at, from the last back.
// Without a limit, a day whose trains ran in reverse order would take cubic time. This one has
// room for the forty trains of SPEC.md, even if each turns round and so counts as two.
pub const max_queue = 100

pub type HoldKind = turnaround | connection | train_ahead

pub type Reason =
  | late_train   // The other train's lateness made this one wait.
  | missed_turn  // This train was due first, but was late, so the other went ahead.
  | no_room      // No delay is behind it: the timetable is too tight, or the other ran early.

// What another train was to the one that it held.
pub type Relation =
  | vehicle
  | connection
  | due_first(track: Name)    // It was ahead on the track, and was due to be.
  | out_of_turn(track: Name)  // It was due later, but took the track first.

pub fn Relation.kind(self) -> HoldKind {
  match self {
    :vehicle => :turnaround
    :connection => :connection
    :due_first(_) | :out_of_turn(_) => :train_ahead
  }
}

pub fn Relation.track(self) -> read Name? {
  match self {
    :vehicle | :connection => none
    :due_first(track) | :out_of_turn(track) => track
  }
}

// The arrival or departure `by` kept a train waiting for the seconds `from..until`. If a vehicle's
// arrival wasn't reported, `by` is its last report.
pub data Hold { relation: Relation, reason: Reason, by: Size, from: Int, until: Int }

// Whether the timetable and the reports bear out blaming the event `by` for a wait at `point`. It
// was another train's, and no later. That train was this one's vehicle or its connection, or else
// it was another vehicle that passed the same end of a track, and was on that track before this
// train came onto it.
pub spec fn may_blame(day: Day, point: Int, by: Int, kind: HoldKind, track: Text?) -> Bool {
  is_no_later(day, by, point) and day.points[by].train != day.points[point].train and match kind {
    :turnaround => track is none and shows_turnaround(day, by, point)
    :connection => track is none and connects(day.timetable, day.points[by], day.points[point])
    :train_ahead => track is some(name)
      and used_first(day, by, point, name)
      and not becomes(day.timetable, day.points[by].train, day.points[point].train)
  }
}

// Whether `by` is the last report of a vehicle's run, and `point` is the first of its next.
spec fn shows_turnaround(day: Day, by: Int, point: Int) -> Bool {
  from = day.points.get(by) else return false
  to = day.points.get(point) else return false
  (every earlier in to.first..point { day.points[earlier].actual is none })
    and any arrival in by..day.points.size {
      turns_round(day.timetable, day.points, arrival, to.first)
        and day.points[arrival].first == from.first
        and last_reported(day.points, from.first, arrival + 1) == by
    }
}

// Whether the vehicle of the train `from` goes on to run the train `to`.
spec fn becomes(timetable: Timetable, from: Text, to: Text) -> Bool {
  any each in timetable.turnarounds { each.from_train == from and each.to_train == to }
}

pub spec fn is_fair(day: Day, point: Int, hold: Hold) -> Bool {
  may_blame(day, point, hold.by, hold.relation.kind(), hold.relation.track())
    and match hold.reason {
      // It covers no more seconds than the other train was late.
      :late_train => hold.until - hold.from <= late_by(day.points[hold.by])

      // This train was already late when it began.
      :missed_turn => hold.from > day.points[point].at.planned
        or last_late_by(day.points, day.points[point].first, point) > 0
      :no_room => true
    }
}

spec fn used_first(day: Day, by: Int, point: Int, track: Text) -> Bool {
  is_on(day, by, track)
    and is_on(day, point, track)
    and day.points[by].at.timing.station == day.points[point].at.timing.station
    and (is_earlier(day, came_onto(day, by, track), came_onto(day, point, track))
      or is_earlier(day, by, came_onto(day, point, track))
      or vehicle_was_first(day, by, point, track))
}

// Whether `by` sets out no later than this train comes onto the platform, with a vehicle that came
// onto it earlier.
spec fn vehicle_was_first(day: Day, by: Int, point: Int, platform: Text) -> Bool {
  entered = came_onto(day, point, platform)
  is_no_later(day, by, entered) and any arrival in 0..day.points.size {
    turns_at(day, arrival, by, platform) and is_earlier(day, arrival, entered)
  }
}

// Whether a vehicle ends one run at this platform, and begins its next there.
spec fn turns_at(day: Day, arrival: Int, departure: Int, platform: Text?) -> Bool {
  turns_round(day.timetable, day.points, arrival, departure)
    and day.points[arrival].at.platform == platform
    and day.points[departure].at.platform == platform
}

spec fn is_no_later(day: Day, first: Int, second: Int) -> Bool {
  day.points.get(first)?.actual is some(before)
    and day.points.get(second)?.actual is some(after)
    and before <= after
}

spec fn is_earlier(day: Day, first: Int, second: Int) -> Bool {
  0 <= first < day.points.size
    and 0 <= second < day.points.size
    and day.points[first].actual is some(before)
    and day.points[second].actual is some(after)
    and before < after
}

spec fn is_on(day: Day, point: Int, track: Text) -> Bool {
  0 <= point < day.points.size
    and (day.points[point].at.platform == track or day.points[point].at.line == track)
}

// An arrival ends a run along a line, and a departure ends a stand at a platform. Both began at the
// train's point before, if it has one.
spec fn came_onto(day: Day, point: Int, track: Text) -> Int {
  if not 0 <= point < day.points.size or point <= day.points[point].first { return point }
  match day.points[point].at.timing.event {
    :arrival => if day.points[point].at.line == track { point - 1 } else { point }
    :departure => if day.points[point].at.platform == track { point - 1 } else { point }
  }
}

// A wait for the event `by`, which keeps `point` overdue for the seconds `from..until`. A train
// that went out of turn was only in the way once it had taken the track. Any other was from the
// start.
data Wait { point: Size, relation: Relation, by: Size, from: Int, until: Int }

spec fn Wait.is_fair(self, day: Day, point: Int) -> Bool {
  @point == point
    and may_blame(day, point, @by, @relation.kind(), @relation.track())
    and if @relation is :out_of_turn(track) {
      day.points.get(came_onto(day, point, track))?.actual is some(entered) and @from < entered
    }
}

// A day's shared tracks and links, arranged for looking up.
pub type Traffic {
  gaps: Map<Text, Gap> = Map(),

  // The reported points at each end of each track, by track and station, in the order they passed.
  // Following a train, waiting for a single line and waiting for a platform are then all the same
  // thing: being the next to pass that end.
  passages: Map<(Name, Name), List<Size>> = Map(),

  waits: Map<Size, List<Wait>> = Map(),         // At links, by the point where they show.
  turnarounds: Map<(Name, Name), Gap> = Map(),  // From one train to the next, with the longest gap.

  // By a train's first departure, the arrival since which its vehicle had stood at that platform.
  stays: Map<Size, Size> = Map(),
}

pub spec fn Traffic.is_for(self, day: Day) -> Bool {
  has_passages = every end, passed in @passages, point in passed {
    is_on(day, point, end.0) and day.points[point].at.timing.station == end.1
  }

  has_turnarounds = every each in day.timetable.turnarounds {
    @turnarounds.has((each.from_train, each.to_train))
  }

  has_stays = every departure, arrival in @stays {
    is_earlier(day, arrival, departure)
      and turns_at(day, arrival, departure, day.points[departure].at.platform)
  }

  has_passages
    and has_turnarounds
    and has_stays
    and every point, waits in @waits, wait in waits { wait.is_fair(day, point) }
}

pub fn Traffic.new(day: Day) -> Traffic {
  claim result.is_for(day)

  var traffic = Traffic {}
  for track in day.timetable.tracks { traffic.gaps[track.name] = track.min_gap_seconds }
  for each in day.timetable.turnarounds {
    edit gap = traffic.turnarounds.get_or_insert((each.from_train, each.to_train), 0)
    gap = max(gap, each.min_gap_seconds)
  }

  for index, point in day.points {
    if point.actual is none { continue }
    for track in [point.at.platform, point.at.line] {
      traffic.passages.get_or_insert((track else continue, point.at.timing.station), []).push(index)
    }
  }

  for _, edit passed in traffic.passages { passed.sort_by_int(point => day.reported(point)) }

  for link in links.resolve(day.timetable, day.points) catch _ {
    panic("a saved timetable is valid")
  } {
    if wait_for(day, link) is some(wait) { traffic.waits.get_or_insert(wait.point, []).push(wait) }
    if link.kind is :turnaround and traffic.stayed(day, link) {
      // Vehicles that are joined into one train have had the platform since the first came.
      edit since = traffic.stays.get_or_insert(link.departure, link.arrival)
      if day.reported(link.arrival) < day.reported(since) { since = link.arrival }
    }
  }

  traffic
}

// Returns none if the reports don't show the link's train waiting. At a turnaround, the nearest
// report stands in for one that's missing.
fn wait_for(day: Day, link: Link) -> Wait? {
  proved require link.is_in(day.timetable, day.points),
    day.points[link.arrival].train != day.points[link.departure].train
  claim if result is some(wait) { wait.is_fair(day, wait.point) }

  (arrival, departure) = (day.points[link.arrival], day.points[link.departure])
  (relation, by, point) = match link.kind {
    :connection => (Relation.connection, link.arrival, link.departure)
    :turnaround => {
      last = if arrival.actual is none { try day.last_report(link.arrival) } else { link.arrival }
      (Relation.vehicle, last, try day.first_report(link.departure))
    }
  }

  now = try day.points[point].actual
  if (try day.points[by].actual) > now { return none }
  arrived = arrival.actual else day.due(link.arrival)
  if departure.actual is some(left) and arrived > left { return none }  // It left without waiting.

  seconds = arrived + link.min_gap - departure.at.planned
  until = min(day.points[point].at.planned + seconds, now)
  Wait { point, relation, by, from: day.due(point), until }
}

// Whether a vehicle stood at one platform from the end of one run until the start of the next. If a
// train left that platform meanwhile, the vehicle may have been in a siding.
fn Traffic.stayed(self, day: Day, turnaround: Link) -> Bool {
  claim if result {
    is_earlier(day, turnaround.arrival, turnaround.departure)
      and day.points[turnaround.arrival].at.platform == day.points[turnaround.departure].at.platform
  }

  (from, to) = (day.points[turnaround.arrival], day.points[turnaround.departure])
  platform = from.at.platform else return false
  (arrived, left) = (from.actual else return false, to.actual else return false)
  if to.at.platform != platform or arrived >= left { return false }

  (passed, _) = @passed(day, turnaround.departure, platform)
  meanwhile = passed[passed.partition_point(other => day.reported(other) <= arrived)..]
  meanwhile.all(other => day.points[other].at.timing.event is :arrival)
}

// Returns the points that passed this end of the track before this one's second, in order, and then
// those that passed in it, which include this one.
fn Traffic.passed(self, day: Day, point: Size, track: Name) -> ([Size], [Size]) {
  passed = @passages.get((track, day.points[point].at.timing.station))
    else panic("this point passed there itself")
  now = day.reported(point)
  before = passed.partition_point(other => day.reported(other) < now)
  rest = passed[before..]
  (passed[..before], rest[..rest.partition_point(other => day.reported(other) == now)])
}

// Returns the points that were reported in the same second as an event that could hold them.
pub fn Traffic.tied(self, day: Day) -> Set<Size> {
  var tied = Set<Size>()
  for _, passed in @passages {
    for together in passed.chunks_by(point => day.reported(point)) {
      if together.size > 1 { tied.extend(together) }
    }
  }

  for point, waits in @waits {
    if waits.any(wait => day.reported(wait.by) == day.reported(point)) { tied.add(point) }
  }

  tied
}

// Waits that don't count, as they closed a ring. Each is a point, and one that it can't have waited
// for.
pub type Dropped = Set<(Size, Size)>

// Returns the other trains that this one waited for at this point.
fn Traffic.waits_at(self, day: Day, point: Size, dropped: Dropped) -> List<Wait> {
  proved require @is_for(day)
  claim every wait in result { wait.is_fair(day, point) }

  var waits = List<Wait>()
  if @waits.get(point) is some(at_links) {
    waits = at_links.filter(wait => not dropped.has((point, wait.by)))
  }

  at = day.points[point].at
  for track in [at.platform, at.line] {
    invariant every wait in waits { wait.is_fair(day, point) }

    waits.append(@queue(day, point, track else continue, dropped))
  }

  waits
}

// Returns all that held the train while it was overdue at this point. They may overlap. The other
// train's lateness accounts for the last seconds of each wait, and any before those are another
// hold. `is_stopped` says whether an incident kept this train standing in its first overdue second.
pub fn Traffic.holds(
  self,
  day: Day,
  point: Size,
  waited: Waited,
  dropped: Dropped,
  is_stopped: Bool,
) -> List<Hold> {
  proved require @is_for(day)
  claim every hold in result { is_fair(day, point, hold) }

  waits = @waits_at(day, point, dropped)
  last = ended_last(day, waits)
  late_holds = List.filled_by(waits.size, index => {
    wait = waits[index]
    is_last = last.get(day.points[wait.by].first) == index
    wait.hold(:late_train, wait.until - @late_seconds(day, wait, is_last, waited), wait.until)
  })

  due = day.due(point)
  is_late_anyway = is_stopped or late_holds.any(hold => hold.from <= due < hold.until)
  var holds = List<Hold>()
  for index, late in take late_holds {
    rest = @rest_of_wait(day, waits[index], late.from, is_late_anyway)
    if late.reaches(due) { holds.push(late) }
    if rest.reaches(due) { holds.push(rest) }
  }

  holds
}

// Whether it has any seconds from `due` on.
fn Hold.reaches(self, due: Int) -> Bool { max(@from, due) < @until }

fn Wait.hold(self, reason: Reason, from: Int, until: Int) -> Hold {
  Hold { relation: @relation, reason, by: @by, from, until }
}

// By the other train's first point, returns the position of its wait in turn that ended last.
fn ended_last(day: Day, waits: [Wait]) -> Map<Size, Size> {
  var last = Map<Size, Size>()
  for index, wait in waits {
    if wait.relation is :out_of_turn(_) { continue }
    edit latest = last.get_or_insert(day.points[wait.by].first, index)
    if wait.until > waits[latest].until { latest = index }
  }

  last
}

// Returns how many of a wait's last seconds the other train's lateness accounts for. `is_last` says
// whether this wait ended last of those in turn behind that train.
fn Traffic.late_seconds(self, day: Day, wait: Wait, is_last: Bool, waited: Waited) -> Int {
  claim result <= late_by(day.points[wait.by])

  other = day.points[wait.by]
  if wait.relation is :out_of_turn(track) {
    // Only the time that it lost once it had the track is its own doing.
    if wait.from >= day.reported(wait.by) { return 0 }
    came_on = day.points[@vehicle_entry(day, wait.by, track)]
    min(max(other.lateness() - @brought(came_on, other), 0), wait.until - wait.from)
  } else if is_last {
    // It passes on its lateness once, and not what this train still carries from it.
    max(other.lateness() - waited.seconds_already_taken(day, wait.point, wait.by), 0)
  } else {
    0
  }
}

// Returns the hold for a wait's seconds before `until`. It's a missed turn if the other train went
// out of turn and this one was already late. `is_late_anyway` says whether a stronger cause has
// this one's first overdue second.
fn Traffic.rest_of_wait(self, day: Day, wait: Wait, until: Int, is_late_anyway: Bool) -> Hold {
  proved require wait.is_fair(day, wait.point)
  claim is_fair(day, wait.point, result)

  Wait { point, by, from, .. } = wait
  :out_of_turn(track) = wait.relation else return wait.hold(:no_room, from, until)
  due_on_track = day.points[entry(day, point, track)].at.planned
  if due_on_track < from {
    wait.hold(:missed_turn, from, until)
  } else if due_on_track == from and is_late_anyway and @hands_over(day, point, by, track) {
    // The other came onto the platform just on time. The stronger cause has that second, which
    // makes this train late, so it waits for the other from the next.
    wait.hold(:missed_turn, from + 1, until)
  } else {
    wait.hold(:no_room, from, until)
  }
}

// Returns the lateness that a train brought onto a track. If its vehicle came on at the end of
// another run, that's only what the late arrival forced on it.
fn Traffic.brought(self, came_on: Point, leaving: Point) -> Int {
  gap = @turnarounds.get((came_on.train, leaving.train)) else return came_on.lateness()
  arrived = came_on.actual else panic("a vehicle is only known to stay if it was seen to arrive")
  min(max(arrived + gap - leaving.at.planned, 0), came_on.lateness())
}

// Goes back through the trains that passed this end of the track just before this one.
fn Traffic.queue(self, day: Day, point: Size, track: Name, dropped: Dropped) -> List<Wait> {
  proved require @is_for(day), is_on(day, point, track)
  claim every wait in result { wait.is_fair(day, point) }

  gap = @gaps.get(track) else panic("a saved timetable lists its tracks")
  (due, now) = (day.due(point), day.reported(point))
  turn = day.points[@vehicle_entry(day, point, track)].at.planned

  // A train passes a platform twice, as it arrives and as it departs.
  (before, with_it) = @passed(day, point, track)
  passed = before.last_items(2 * max_queue) + with_it.last_items(2 * max_queue)
  var waits = List<Wait>(), trains = List<Size>()
  for by in reverse passed {
    until = min(day.reported(by) + gap, now)
    if until <= due { break }
    if not @was_first(day, by, point, track) or dropped.has((point, by)) { continue }
    trains.push_unique(day.points[by].first)
    if trains.size > max_queue { break }
    came_on = day.points[@vehicle_entry(day, by, track)]
    if came_on.at.planned <= turn and not @hands_over(day, point, by, track) {
      waits.push(Wait { point, relation: :due_first(track), by, from: due, until })
      break  // That covers whatever passed before it.
    }

    taken = came_on.actual else day.reported(by)
    waits.push(Wait { point, relation: :out_of_turn(track), by, from: taken, until })
  }

  waits
}

// Whether this train was planned to set out from a platform with no gap in the second that the
// vehicle of `by` was planned onto it. It was then due first.
fn Traffic.hands_over(self, day: Day, point: Size, by: Size, track: Name) -> Bool {
  here = day.points[point]
  if point != here.first or here.at.platform != track or @gaps.get(track) != 0 { return false }
  came_on = day.points[@vehicle_entry(day, by, track)].at
  came_on.timing.event is :arrival and came_on.planned == here.at.planned
}

// Returns the point where a train came onto the track, given one where it enters or leaves it.
fn entry(day: Day, point: Size, track: Name) -> Size {
  at = day.points[point].at
  leaves = if at.timing.event is :arrival { at.line } else { at.platform }
  if leaves == track and point > day.points[point].first { point - 1 } else { point }
}

// The same for its vehicle, which may have come onto a platform at the end of its last run.
fn Traffic.vehicle_entry(self, day: Day, point: Size, track: Name) -> Size {
  if day.points[point].at.platform == track and @stays.get(point) is some(arrival) {
    return arrival
  }

  entry(day, point, track)
}

// Whether the reports show that a train of another vehicle was on the track before this one's was.
fn Traffic.was_first(self, day: Day, by: Size, point: Size, track: Name) -> Bool {
  (ahead, behind) = (day.points[by].train, day.points[point].train)
  if ahead == behind or @turnarounds.has((ahead, behind)) { return false }
  if day.reported(by) > day.reported(point) { return false }
  entered = day.points[@vehicle_entry(day, point, track)].actual else return false

  // A train that sets out just as this one comes on was there first if its vehicle was, unless this
  // one's vehicle is joined to it.
  by_vehicle = entered == day.reported(point) and not @turnarounds.has((behind, ahead))
  came_on = if by_vehicle { @vehicle_entry(day, by, track) } else { entry(day, by, track) }
  (day.points[came_on].actual else day.reported(by)) < entered
}
