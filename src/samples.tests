// Short ways to write a railway in a test. Times are "08:05" or "08:05:30", on `today`.
import time { Date, Timestamp }
import ./timetable { Call, Name, Train }

pub const today = Date { year: 2027, month: 3, day: 1 }

pub fn at(clock: Str) -> Timestamp {
  Timestamp.parse("{today}T{clock}{if clock.size == 5 { ":00" } else { "" }}Z") catch _ {
    panic("a sample's time is like 08:05")
  }
}

// `calls` is like "Ash 08:00, Birch 08:05 08:06, Cedar 08:10".
pub fn train(name: Name, calls: Str) -> Train {
  var parsed = List<Call>()
  for index, text in calls.split(',').list() {
    words = text.words().list()
    clocks = words[1..].map(word => at(word))
    var call = Call { station: words[0] }
    if index > 0 { call.arrives = clocks[0] }
    call.departs = clocks.get(if index == 0 { 0 } else { 1 })
    parsed.push(call)
  }

  Train { name, calls: parsed }
}
