// The query strings that the routes of several roles read.
import server/http
import /src/timetable { Event, Name, Timing, Visit }

// Names one arrival or departure.
pub data OfTiming is http.Query { train: Name, station: Name, event: Event, visit: Visit = 1 }

pub fn OfTiming.timing(self) -> Timing {
  Timing { station: @station, event: @event, visit: @visit }
}
