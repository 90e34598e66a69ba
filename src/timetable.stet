// What planners supply for one service day, and the checks that it makes sense.
import json { Json }
import time { Date, Timestamp }
import ./day { lay_out }
import ./links
import ./refusal { invalid }
import ./times { is_near_day, second_of }

pub const max_trains = 5_000
pub const max_calls_per_train = 200
pub const max_calls = 100_000
pub const max_tracks = 20_000
pub const max_links = 20_000  // Connections and turnarounds together.

pub type Name = Text where 1 <= it.size <= 64
pub type Gap = Int where 0 <= it <= 86_400     // In seconds.
pub type Allowance = Int where 0 <= it <= 120  // In seconds.
pub type Visit = Int where 1 <= it <= max_calls_per_train

// A stop at a station. A train that passes without stopping arrives and departs at the same time.
pub data Call is Json {
  station: Name,
  arrives: Timestamp? = none,
  departs: Timestamp? = none,
  platform: Name? = none,  // The track that the train stands on here.
  line: Name? = none,      // The track that it takes to its next call.
}

pub data Train is Json { name: Name, calls: List<Call> }

pub spec fn has_unique_names(trains: [Train]) -> Bool {
  every later in 0..trains.size, earlier in 0..later { trains[earlier].name != trains[later].name }
}

// Track that trains share: a platform, or a line between two stations, which may be used both ways.
// Two trains pass the same end of it at least the gap apart.
pub data Track is Json { name: Name, min_gap_seconds: Gap }

// One train waits for the passengers of another.
pub data Connection is Json {
  station: Name,
  from_train: Name,
  to_train: Name,
  min_gap_seconds: Gap,
  from_visit: Visit = 1,
  to_visit: Visit = 1,
}

// The vehicle that ends one train's run begins another's.
pub data Turnaround is Json { from_train: Name, to_train: Name, min_gap_seconds: Gap }

pub data Timetable is Json {
  trains: List<Train>,
  tracks: List<Track> = [],
  connections: List<Connection> = [],
  turnarounds: List<Turnaround> = [],
  move_off_seconds: Allowance = 0,  // How long a train may take to move once a wait is over.
}

pub type Event = arrival | departure

// One arrival or departure of a train. `visit` is 2 the second time that the train has that event
// at that station, as on a loop.
pub data Timing { station: Name, event: Event, visit: Visit = 1 }

pub fn Timing.describe(self) -> Text {
  "{@event} at {@station}{if @visit == 1 { "" } else { " (visit {@visit})" }}"
}

// `line` is the one that the train arrives by, or departs on.
pub data PlannedTiming { timing: Timing, planned: Int, platform: Name?, line: Name? }

// Returns the train's arrivals and departures, in the order that it makes them.
pub fn Train.timings(self) -> List<PlannedTiming> {
  var timings = List<PlannedTiming>(), visits = Map<(Text, Event), Int>()
  for index, call in @calls {
    for (event, at) in [(Event.arrival, call.arrives), (Event.departure, call.departs)] {
      planned = second_of(at else continue)
      edit visit = visits.get_or_insert((call.station, event), 0)
      visit += 1
      timing = Timing { station: call.station, event, visit }
      line = if event is :departure { call.line } else { @calls.get(index - 1)?.line }
      timings.push(PlannedTiming { timing, planned, platform: call.platform, line })
    }
  }

  timings
}

pub fn Timetable.call_count(self) -> Int { @trains.sum(train => train.calls.size) }

// Fails with a message that says what's wrong, unless this can be the timetable of `day`.
pub fn Timetable.validate(self, day: Date) {
  if @trains.size > max_trains { fail invalid("a day can have {max_trains} trains at most") }
  if @call_count() > max_calls { fail invalid("a day can have {max_calls} calls at most") }
  if @tracks.size > max_tracks { fail invalid("a day can have {max_tracks} tracks at most") }
  if @connections.size + @turnarounds.size > max_links {
    fail invalid("a day can have {max_links} connections and turnarounds at most")
  }

  var names = Set<Text>()
  for train in @trains {
    if names.has(train.name) { fail invalid("train {train.name} is listed twice") }
    names.add(train.name)
    train.validate(day)
  }

  @validate_tracks()
  _ = links.resolve(self, lay_out(@trains, Map()))
}

fn Train.validate(self, day: Date) {
  if not 2 <= @calls.size <= max_calls_per_train {
    fail invalid("train {@name} needs 2 to {max_calls_per_train} calls")
  }

  for index, call in @calls {
    if (call.arrives is none) != (index == 0) {
      fail invalid("train {@name} has to arrive at every call but its first")
    }

    if (call.departs is none) != (index == @calls.size - 1) {
      fail invalid("train {@name} has to depart from every call but its last")
    }

    if index > 0 and call.station == @calls[index - 1].station {
      fail invalid("train {@name} calls at {call.station} twice in a row")
    }
  }

  timings = @timings()
  for index, each in timings {
    if not is_near_day(each.planned, day) {
      fail invalid("train {@name} is at {each.timing.station} too far from {day}")
    }

    if index > 0 and each.planned < timings[index - 1].planned {
      fail invalid("train {@name} goes back in time at {each.timing.station}")
    }
  }
}

// Each track that a call names has to be listed, and to lie in the same place for every train.
fn Timetable.validate_tracks(self) {
  var listed = Set<Text>()
  for track in @tracks {
    if listed.has(track.name) { fail invalid("track {track.name} is listed twice") }
    listed.add(track.name)
  }

  var ends_by_track = Map<Text, (Text, Text)>()
  for train in @trains {
    for (track, ends) in train.tracks_used() {
      if not listed.has(track) { fail invalid("track {track} isn't listed") }
      if ends_by_track.get_or_insert(track, ends) != ends {
        fail invalid("train {train.name} has track {track} in a second place")
      }
    }
  }
}

// Returns each track with the stations at its two ends, in alphabetical order. Both ends of a
// platform are at one station.
fn Train.tracks_used(self) -> List<(Text, (Text, Text))> {
  var used = List<(Text, (Text, Text))>()
  for index, call in @calls {
    here = call.station
    if call.platform is some(platform) { used.push((platform, (here, here))) }
    line = call.line else continue
    next = @calls.get(index + 1)?.station
      else fail invalid("train {@name} takes a line from its last call")
    used.push((line, if here < next { (here, next) } else { (next, here) }))
  }

  used
}
