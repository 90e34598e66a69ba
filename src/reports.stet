// When a train really arrived and departed, as trackside systems report it.
import json { Json }
import time { Date, Timestamp }
import ./refusal { conflict, invalid }
import ./times { is_near_day, second_of }
import ./timetable { Event, Name, Timing, Train, Visit }

pub data Report is Json {
  train: Name,
  station: Name,
  event: Event,
  visit: Visit = 1,
  at: Timestamp,
}

pub fn Report.timing(self) -> Timing { Timing { station: @station, event: @event, visit: @visit } }

// The second that was reported for each of one train's timings. Any of them may be missing.
pub data Run { seconds: Map<Timing, Int> = Map() }

// Returns false if the run already had this report, as when it's sent again.
pub fn Run.record(edit self, day: Date, report: Report) -> Bool {
  (timing, second) = (report.timing(), second_of(report.at))
  if not is_near_day(second, day) {
    fail invalid("train {report.train}'s {timing.describe()} is too far from {day}")
  }

  if @seconds.get(timing) is some(known) {
    if known == second { return false }
    fail conflict("train {report.train}'s {timing.describe()} was reported at another time")
  }

  @seconds[timing] = second
  true
}

// Returns how many of one train's reports are new.
pub fn Run.record_all(edit self, day: Date, reports: [Report]) -> Int {
  claim every timing, second in old @seconds { @seconds.get(timing) == second }
  claim if succeeds {
    every report in reports { @seconds.get(report.timing()) == second_of(report.at) }
  }

  var added = 0
  for report in reports {
    if @record(day, report) { added += 1 }
  }

  added
}

// Says why this can't be a run of the train, or returns none if it can.
pub fn Run.misfit(self, train: Train) -> Text? {
  timings = train.timings().map(each => each.timing)
  planned = Set.of(timings)
  for timing, _ in @seconds {
    if not planned.has(timing) {
      return "train {train.name}'s reported {timing.describe()} isn't in the timetable"
    }
  }

  var previous: (Timing, Int)? = none
  for timing in timings {
    second = @seconds.get(timing) else continue
    if previous is some((earlier, earlier_second)) and second < earlier_second {
      return "train {train.name}'s {timing.describe()} would be before its {earlier.describe()}"
    }

    previous = (timing, second)
  }

  none
}

// Returns the run's reports, in the order of the train's calls.
pub fn Run.reports(self, train: Train) -> List<Report> {
  train.timings().filter_map(each => {
    Timing { station, event, visit } = each.timing
    at = times.timestamp(try @seconds.get(each.timing))
    Report { train: train.name, station, event, visit, at }
  })
}
