// Finds the other trains that kept a train waiting, and for which seconds.
import ./day { Day }
import ./links { LinkKind }
import ./timetable { Gap, Name }

// How many of the trains that passed while a train was overdue are looked at, from the last back.
// Without a limit, a day whose trains ran in reverse order would take cubic time.
pub const max_queue = 20

pub type Kind = turnaround | connection | train_ahead

pub type Reason =
  | late_train   // The other train's lateness made this one wait.
  | missed_turn  // This train was due first, but was late, so the other went ahead.
  | no_room      // No delay is behind it: the timetable is too tight, or the other ran early.

// The arrival or departure `by` kept a train waiting for the seconds `from..until`.
pub data Hold { kind: Kind, reason: Reason, by: Size, track: Name?, from: Int, until: Int }

data Awaited { kind: Kind, arrival: Size, min_gap: Gap }

// A day's shared tracks and links, arranged for looking up.
pub type Traffic {
  gaps: Map<Text, Gap> = Map(),

  // The reported points at each end of each track, by track and station, in the order they passed.
  // Following a train, waiting for a single line and waiting for a platform are then all the same
  // thing: being the next to pass that end.
  passages: Map<(Text, Text), List<Size>> = Map(),

  awaited: Map<Size, List<Awaited>> = Map(),  // By the departure that waits.
}

pub fn Traffic.new(day: Day) -> Traffic {
  var traffic = Traffic {}, firsts = List<Size>()
  for track in day.timetable.tracks { traffic.gaps[track.name] = track.min_gap_seconds }
  for index, point in day.points {
    if point.first == index { firsts.push(index) }
    if point.actual is none { continue }
    for track in [point.at.platform, point.at.line] {
      traffic.passages.get_or_insert((track else continue, point.at.timing.station), []).push(index)
    }
  }

  for _, edit passed in traffic.passages { passed.sort_by_int(point => day.reported(point)) }

  for link in links.resolve(day.timetable) catch _ { panic("a saved timetable is valid") } {
    kind: Kind = match link.kind {
      :turnaround => :turnaround
      :connection => :connection
    }

    arrival = firsts[link.arrival.train] + link.arrival.timing
    departure = firsts[link.departure.train] + link.departure.timing
    traffic.awaited.get_or_insert(departure, [])
      .push(Awaited { kind, arrival, min_gap: link.min_gap })
  }

  traffic
}

// Returns all that held the train while it was overdue at this point. They may overlap.
pub fn Traffic.holds(self, day: Day, point: Size) -> List<Hold> {
  var holds = List<Hold>()
  if @awaited.get(point) is some(arrivals) {
    for each in arrivals { holds.append(link_holds(day, point, each)) }
  }

  at = day.points[point].at
  for track in [at.platform, at.line] {
    holds.append(@queue_holds(day, point, track else continue))
  }

  holds.filter(hold => max(hold.from, day.due(point)) < hold.until)
}

fn link_holds(day: Day, point: Size, awaited: Awaited) -> List<Hold> {
  arrived = day.points[awaited.arrival].actual else return []
  if arrived >= day.reported(point) { return [] }  // It left without waiting.
  until = min(arrived + awaited.min_gap, day.reported(point))
  in_turn(day, point, awaited.kind, awaited.arrival, none, until)
}

// A train that was due first holds this one from the start. Its lateness accounts for the last
// seconds of that, and any before those would have been lost even had it run on time.
fn in_turn(day: Day, point: Size, kind: Kind, by: Size, track: Name?, until: Int) -> List<Hold> {
  if_on_time = until - day.points[by].lateness()
  [
    Hold { kind, reason: :late_train, by, track, from: if_on_time, until },
    Hold { kind, reason: :no_room, by, track, from: day.due(point), until: if_on_time },
  ]
}

// Goes back through the trains that passed this end of the track just before this one.
fn Traffic.queue_holds(self, day: Day, point: Size, track: Name) -> List<Hold> {
  gap = @gaps.get(track) else panic("a saved timetable lists its tracks")
  passed = @passages.get((track, day.points[point].at.timing.station))
    else panic("this point passed there itself")
  now = day.reported(point)
  earlier = passed[..passed.partition_point(other => day.reported(other) < now)]
  due_on_track = day.points[entry(day, point, track)].at.planned

  var holds = List<Hold>()
  for by in reverse earlier.last_items(max_queue) {
    until = min(day.reported(by) + gap, now)
    if until <= day.due(point) { break }
    taken = taken_first(day, by, point, track) else continue
    if day.points[entry(day, by, track)].at.planned <= due_on_track {
      holds.append(in_turn(day, point, :train_ahead, by, track, until))
      break  // That covers whatever passed before it.
    }

    // One that was due later was only in the way once it had taken the track. Time that it then
    // lost on the track is still its own doing.
    overstay = if taken < day.reported(by) { day.newly_lost(by) } else { 0 }
    if_prompt = max(until - overstay, taken)
    reason: Reason = if due_on_track < taken { :missed_turn } else { :no_room }
    holds.push(Hold { kind: :train_ahead, reason: :late_train, by, track, from: if_prompt, until })
    holds.push(Hold { kind: :train_ahead, reason, by, track, from: taken, until: if_prompt })
  }

  holds
}

// Returns the point where a train came onto the track, given one where it enters or leaves it.
fn entry(day: Day, point: Size, track: Name) -> Size {
  at = day.points[point].at
  leaves = if at.timing.event is :arrival { at.line } else { at.platform }
  if leaves == track and point > day.points[point].first { point - 1 } else { point }
}

// If the reports show that another train was on the track before this one, returns when it was
// first seen there.
fn taken_first(day: Day, by: Size, point: Size, track: Name) -> Int? {
  if day.points[by].train == day.points[point].train { return none }
  entered = try day.points[entry(day, point, track)].actual
  taken = day.points[entry(day, by, track)].actual else day.reported(by)
  if taken < entered { taken } else { none }
}
