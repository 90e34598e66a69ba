// Times are sent as RFC 3339, and worked with as whole seconds since 1970.
import time { Date, Timestamp }

// Any fraction of a second is dropped.
pub fn second_of(at: Timestamp) -> Int { at.to_parts().0 }

pub fn timestamp(second: Int) -> Timestamp { Timestamp.of(Moment.from_seconds(second)) }

// A service day is local, and its last trains run after midnight. So in UTC it may begin on the day
// before its date, and end two days after.
pub fn is_near_day(second: Int, day: Date) -> Bool {
  midnight = day.start_of_day()
  (midnight - 24h).seconds() <= second < (midnight + 72h).seconds()
}
