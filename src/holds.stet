// Says for which seconds each other train kept a train waiting, and why.
import ./day { Day, last_late_by, last_reported, late_by }
import ./links { connects, turns_round }
import ./timetable { Name, Timetable }
import ./traffic { Dropped, Traffic, Wait, entry }
import ./waited { Waited }

pub type HoldKind = turnaround | connection | train_ahead

pub type Reason =
  | late_train   // The other train's lateness made this one wait.
  | missed_turn  // This train was due first, but was late, so the other went ahead.
  | no_room      // No delay is behind it: the timetable is too tight, or the other ran early.

// What another train was to the one that it held.
pub type Relation =
  | vehicle
  | connection
  | due_first(track: Name)    // It was ahead on the track, and was due to be.
  | out_of_turn(track: Name)  // It was due later, but took the track first.

pub fn Relation.kind(self) -> HoldKind {
  match self {
    :vehicle => :turnaround
    :connection => :connection
    :due_first(_) | :out_of_turn(_) => :train_ahead
  }
}

pub fn Relation.track(self) -> read Name? {
  match self {
    :vehicle | :connection => none
    :due_first(track) | :out_of_turn(track) => track
  }
}

// The arrival or departure `by` kept a train waiting for the seconds `from..until`. If a vehicle's
// arrival wasn't reported, `by` is its last report.
pub data Hold { relation: Relation, reason: Reason, by: Size, from: Int, until: Int }

// Whether the timetable and the reports bear out blaming the event `by` for a wait at `point`. It
// was another train's, and no later. That train was this one's vehicle or its connection, or else
// it was another vehicle that passed the same end of a track, and was on that track before this
// train came onto it.
pub spec fn may_blame(day: Day, point: Int, by: Int, kind: HoldKind, track: Text?) -> Bool {
  is_no_later(day, by, point) and day.points[by].train != day.points[point].train and match kind {
    :turnaround => track is none and shows_turnaround(day, by, point)
    :connection => track is none and connects(day.timetable, day.points[by], day.points[point])
    :train_ahead => track is some(name)
      and used_first(day, by, point, name)
      and not becomes(day.timetable, day.points[by].train, day.points[point].train)
  }
}

// Whether `by` is the last report of a vehicle's run, and `point` is the first of its next.
spec fn shows_turnaround(day: Day, by: Int, point: Int) -> Bool {
  from = day.points.get(by) else return false
  to = day.points.get(point) else return false
  (every earlier in to.first..point { day.points[earlier].actual is none })
    and any arrival in by..day.points.size {
      turns_round(day.timetable, day.points, arrival, to.first)
        and day.points[arrival].first == from.first
        and last_reported(day.points, from.first, arrival + 1) == by
    }
}

// Whether the vehicle of the train `from` goes on to run the train `to`.
spec fn becomes(timetable: Timetable, from: Text, to: Text) -> Bool {
  any each in timetable.turnarounds { each.from_train == from and each.to_train == to }
}

pub spec fn is_fair(day: Day, point: Int, hold: Hold) -> Bool {
  may_blame(day, point, hold.by, hold.relation.kind(), hold.relation.track())
    and match hold.reason {
      // It covers no more seconds than the other train was late.
      :late_train => hold.until - hold.from <= late_by(day.points[hold.by])

      // This train was already late when it began.
      :missed_turn => hold.from > day.points[point].at.planned
        or last_late_by(day.points, day.points[point].first, point) > 0
      :no_room => true
    }
}

spec fn used_first(day: Day, by: Int, point: Int, track: Text) -> Bool {
  is_on(day, by, track)
    and is_on(day, point, track)
    and day.points[by].at.timing.station == day.points[point].at.timing.station
    and (is_earlier(day, came_onto(day, by, track), came_onto(day, point, track))
      or is_earlier(day, by, came_onto(day, point, track))
      or vehicle_was_first(day, by, point, track))
}

// Whether `by` sets out no later than this train comes onto the platform, with a vehicle that came
// onto it earlier.
spec fn vehicle_was_first(day: Day, by: Int, point: Int, platform: Text) -> Bool {
  entered = came_onto(day, point, platform)
  is_no_later(day, by, entered) and any arrival in 0..day.points.size {
    turns_at(day, arrival, by, platform) and is_earlier(day, arrival, entered)
  }
}

// Whether a vehicle ends one run at this platform, and begins its next there.
pub spec fn turns_at(day: Day, arrival: Int, departure: Int, platform: Text?) -> Bool {
  turns_round(day.timetable, day.points, arrival, departure)
    and day.points[arrival].at.platform == platform
    and day.points[departure].at.platform == platform
}

spec fn is_no_later(day: Day, first: Int, second: Int) -> Bool {
  day.points.get(first)?.actual is some(before)
    and day.points.get(second)?.actual is some(after)
    and before <= after
}

pub spec fn is_earlier(day: Day, first: Int, second: Int) -> Bool {
  0 <= first < day.points.size
    and 0 <= second < day.points.size
    and day.points[first].actual is some(before)
    and day.points[second].actual is some(after)
    and before < after
}

pub spec fn is_on(day: Day, point: Int, track: Text) -> Bool {
  0 <= point < day.points.size
    and (day.points[point].at.platform == track or day.points[point].at.line == track)
}

// An arrival ends a run along a line, and a departure ends a stand at a platform. Both began at the
// train's point before, if it has one.
pub spec fn came_onto(day: Day, point: Int, track: Text) -> Int {
  if not 0 <= point < day.points.size or point <= day.points[point].first { return point }
  match day.points[point].at.timing.event {
    :arrival => if day.points[point].at.line == track { point - 1 } else { point }
    :departure => if day.points[point].at.platform == track { point - 1 } else { point }
  }
}

// Returns all that held the train while it was overdue at this point. They may overlap. The other
// train's lateness accounts for the last seconds of each wait, and any before those are another
// hold. `is_stopped` says whether an incident kept this train standing in its first overdue second.
pub fn holds_at(
  day: Day,
  point: Size,
  traffic: Traffic,
  waited: Waited,
  dropped: Dropped,
  is_stopped: Bool,
) -> List<Hold> {
  proved require traffic.is_for(day)
  claim every hold in result { is_fair(day, point, hold) }

  waits = traffic.waits_at(day, point, dropped)
  last = ended_last(day, waits)
  late_holds = List.filled_by(waits.size, index => {
    wait = waits[index]
    is_last = last.get(day.points[wait.by].first) == index
    from = wait.until - late_seconds(day, traffic, wait, is_last, waited)
    hold_for(wait, :late_train, from, wait.until)
  })

  due = day.due(point)
  is_late_anyway = is_stopped or late_holds.any(hold => hold.from <= due < hold.until)
  var holds = List<Hold>()
  for index, late in take late_holds {
    rest = rest_of_wait(day, traffic, waits[index], late.from, is_late_anyway)
    if late.reaches(due) { holds.push(late) }
    if rest.reaches(due) { holds.push(rest) }
  }

  holds
}

// Whether it has any seconds from `due` on.
fn Hold.reaches(self, due: Int) -> Bool { max(@from, due) < @until }

fn hold_for(wait: Wait, reason: Reason, from: Int, until: Int) -> Hold {
  Hold { relation: wait.relation, reason, by: wait.by, from, until }
}

// By the other train's first point, returns the position of its wait in turn that ended last.
fn ended_last(day: Day, waits: [Wait]) -> Map<Size, Size> {
  var last = Map<Size, Size>()
  for index, wait in waits {
    if wait.relation is :out_of_turn(_) { continue }
    edit latest = last.get_or_insert(day.points[wait.by].first, index)
    if wait.until > waits[latest].until { latest = index }
  }

  last
}

// Returns how many of a wait's last seconds the other train's lateness accounts for. `is_last` says
// whether this wait ended last of those in turn behind that train.
fn late_seconds(day: Day, traffic: Traffic, wait: Wait, is_last: Bool, waited: Waited) -> Int {
  proved require wait.by < day.points.size
  claim result <= late_by(day.points[wait.by])

  if wait.relation is :out_of_turn(track) {
    // Only the time that it lost once it had the track is its own doing.
    if wait.from >= day.reported(wait.by) { return 0 }
    min(traffic.lost_on_track(day, wait.by, track), wait.until - wait.from)
  } else if is_last {
    // It passes on its lateness once, and not what this train still carries from it.
    max(day.points[wait.by].lateness() - waited.seconds_already_taken(day, wait.point, wait.by), 0)
  } else {
    0
  }
}

// Returns the hold for a wait's seconds before `until`. It's a missed turn if the other train went
// out of turn and this one was already late. `is_late_anyway` says whether a stronger cause has
// this one's first overdue second.
fn rest_of_wait(day: Day, traffic: Traffic, wait: Wait, until: Int, is_late_anyway: Bool) -> Hold {
  proved require wait.is_fair(day, wait.point)
  claim is_fair(day, wait.point, result)

  Wait { point, by, from, .. } = wait
  :out_of_turn(track) = wait.relation else return hold_for(wait, :no_room, from, until)
  due_on_track = day.points[entry(day, point, track)].at.planned
  if due_on_track < from {
    hold_for(wait, :missed_turn, from, until)
  } else if due_on_track == from and is_late_anyway and traffic.hands_over(day, point, by, track) {
    // The other came onto the platform just on time. The stronger cause has that second, which
    // makes this train late, so it waits for the other from the next.
    hold_for(wait, :missed_turn, from + 1, until)
  } else {
    hold_for(wait, :no_room, from, until)
  }
}
