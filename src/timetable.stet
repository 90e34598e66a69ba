// What planners supply for one service day, and the checks that it makes sense.
import json { Json }
import time { Date, Timestamp }
import ./refusal { invalid }
import ./times { is_near_day, second_of }

pub const max_trains = 5_000
pub const max_calls_per_train = 200
pub const max_calls = 100_000

pub type Name = Text where 1 <= it.size <= 64

// A stop at a station. A train that passes without stopping arrives and departs at the same time.
pub data Call is Json { station: Name, arrives: Timestamp? = none, departs: Timestamp? = none }

pub data Train is Json { name: Name, calls: List<Call> }
pub data Timetable is Json { trains: List<Train> }

pub type Event = arrival | departure

// One arrival or departure of a train. `visit` is 2 the second time that the train has that event
// at that station, as on a loop.
pub data Timing { station: Name, event: Event, visit: Int = 1 }

pub data PlannedTiming { timing: Timing, call: Size, planned: Int }

// Returns the train's arrivals and departures, in the order that it makes them.
pub fn Train.timings(self) -> List<PlannedTiming> {
  var timings = List<PlannedTiming>(), visits = Map<(Text, Event), Int>()
  for index, call in @calls {
    for (event, at) in [(Event.arrival, call.arrives), (Event.departure, call.departs)] {
      planned = second_of(at else continue)
      edit visit = visits.get_or_insert((call.station, event), 0)
      visit += 1
      timing = Timing { station: call.station, event, visit }
      timings.push(PlannedTiming { timing, call: index, planned })
    }
  }

  timings
}

pub fn Timetable.call_count(self) -> Int { @trains.sum(train => train.calls.size) }

// Fails with a message that says what's wrong, unless this can be the timetable of `day`.
pub fn Timetable.validate(self, day: Date) {
  if @trains.size > max_trains { fail invalid("a day can have {max_trains} trains at most") }
  if @call_count() > max_calls { fail invalid("a day can have {max_calls} calls at most") }

  var names = Set<Text>()
  for train in @trains {
    if names.has(train.name) { fail invalid("train {train.name} is listed twice") }
    names.add(train.name)
    train.validate(day)
  }
}

fn Train.validate(self, day: Date) {
  if not 2 <= @calls.size <= max_calls_per_train {
    fail invalid("train {@name} needs 2 to {max_calls_per_train} calls")
  }

  for index, call in @calls {
    if (call.arrives is none) != (index == 0) {
      fail invalid("train {@name} has to arrive at every call but its first")
    }

    if (call.departs is none) != (index == @calls.size - 1) {
      fail invalid("train {@name} has to depart from every call but its last")
    }
  }

  timings = @timings()
  for index, each in timings {
    if not is_near_day(each.planned, day) {
      fail invalid("train {@name} is at {each.timing.station} too far from {day}")
    }

    if index > 0 and each.planned < timings[index - 1].planned {
      fail invalid("train {@name} goes back in time at {each.timing.station}")
    }
  }
}
