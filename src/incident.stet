// What controllers say went wrong, where, and for how long.
import format
import json { Json }
import time { Timestamp }
import ./refusal { invalid }
import ./times { second_of }
import ./timetable { Name, PlannedTiming, Train }

pub const max_incidents = 1_000  // In one service day.

pub type Title = Text where 1 <= it.size <= 500

// It applies wherever all of its train, station and track match. One that's left out matches any.
pub data Incident is Json {
  title: Title,
  started: Timestamp,
  ended: Timestamp? = none,  // It's still in force until this is set.
  train: Name? = none,
  station: Name? = none,
  track: Name? = none,
}

pub data Identified is Json { id: Text, incident: format.Flat<Incident> }

pub fn Identified.new(take id: Text, take incident: Incident) -> Identified {
  Identified { id, incident: format.Flat(incident) }
}

pub fn Incident.applies_to(self, train: Str, at: PlannedTiming) -> Bool {
  if @train is some(name) and name != train { return false }
  if @station is some(name) and name != at.timing.station { return false }
  @track is none or @track == at.platform or @track == at.line
}

// Whether it's at a station or a platform, and had ended by the time that a train was due there, or
// only started once that had gone. It has to apply to `at`.
pub fn Incident.misses(self, at: PlannedTiming, due: Int, gone: Int) -> Bool {
  is_at_stop = if @track is none { @station is not none } else { @track != at.line }
  is_at_stop and (second_of(@started) >= gone or (@ended is some(end) and second_of(end) <= due))
}

pub fn Incident.applies_anywhere_to(self, train: Train) -> Bool {
  train.timings().any(at => @applies_to(train.name, at))
}

pub fn Incident.names_same_as(self, other: Incident) -> Bool {
  @train == other.train and @station == other.station and @track == other.track
}

pub fn Incident.validate(self) {
  if @train is none and @station is none and @track is none {
    fail invalid("an incident needs a train, a station or a track")
  }

  if @ended is some(end) and second_of(end) <= second_of(@started) {
    fail invalid("an incident has to end after it starts")
  }
}
