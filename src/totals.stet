// Adds up what each incident cost.
import ./day { Day }
import ./trace { Trace }

// The delay that began with one incident, or all that's unexplained. A knock-on second was passed
// on by an earlier delay, and the others are direct.
pub data Total { seconds: Int = 0, knock_on_seconds: Int = 0, trains: Int = 0 }

pub data Totals { lost_seconds: Int, by_incident: List<Total>, unexplained: Total }

pub fn Totals.new(day: Day, trace: Trace) -> Totals {
  // The last of these is for what's unexplained.
  unexplained = day.incidents.size
  var totals = List.filled(unexplained + 1, Total {})

  // A train's points are together, so it's counted once if each total remembers its last train.
  var last_train = List<Size?>.filled(unexplained + 1, none), lost_seconds = 0
  for point, shares in trace.shares {
    lost_seconds += day.newly_lost(point)
    train = day.points[point].first
    for share in shares {
      index = share.incident else unexplained
      totals[index].seconds += share.seconds
      if share.parent is not none { totals[index].knock_on_seconds += share.seconds }
      if last_train[index] != train { totals[index].trains += 1 }
      last_train[index] = train
    }
  }

  Totals { lost_seconds, by_incident: totals[..unexplained], unexplained: totals[unexplained] }
}
