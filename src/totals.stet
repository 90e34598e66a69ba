// Adds up what each incident cost.
import ./day { Day }
import ./loss { Share }
import ./trace { Trace }

// The delay that began with one incident, or all that's unexplained. A knock-on second was passed
// on by an earlier delay, and the others are direct. Those that a ruling took are direct.
pub data Total {
  seconds: Int = 0,
  knock_on_seconds: Int = 0,
  ruled_seconds: Int = 0,
  trains: Int = 0,
  last_train: Size? = none,
}

pub data Totals { lost_seconds: Int, by_incident: List<Total>, unexplained: Total }

pub spec fn all_lost(day: Day) -> Int {
  range_list(0, day.points.size).sum(point => day.growth(point))
}

// The seconds of the shares that began with this incident, or that are unexplained.
pub spec fn charged(shares: [Share], incident: Size?) -> Int {
  shares.sum(share => if share.incident == incident { share.seconds } else { 0 })
}

spec fn Totals.assigned(self) -> Int {
  @by_incident.sum(total => total.seconds) + @unexplained.seconds
}

pub fn Totals.new(day: Day, trace: Trace) -> Totals {
  proved require trace.accounts_for(day)
  claim result.by_incident.size == day.incidents.size
  claim result.assigned() == result.lost_seconds and result.lost_seconds == all_lost(day)
  claim every index, total in result.by_incident {
    total.seconds == trace.losses.sum(loss => charged(loss.shares, index))
  }

  var totals = Totals {
    lost_seconds: 0,
    by_incident: List.filled(day.incidents.size, Total {}),
    unexplained: Total {},
  }

  for point, loss in trace.losses {
    invariant totals.lost_seconds == range_list(0, point).sum(each => day.growth(each))

    totals.lost_seconds += day.newly_lost(point)
    totals.add(day.points[point].first, loss.shares)
  }

  totals
}

fn Totals.add(edit self, train: Size, shares: [Share]) {
  claim @lost_seconds == old @lost_seconds and @by_incident.size == (old @by_incident).size
  claim @assigned() == (old self).assigned() + shares.sum(share => share.seconds)
  claim every index, total in @by_incident {
    total.seconds == (old @by_incident)[index].seconds + charged(shares, index)
  }

  for share in shares {
    if share.incident is some(index) {
      @by_incident[index].add(train, share)
    } else {
      @unexplained.add(train, share)
    }
  }
}

fn Total.add(edit self, train: Size, share: Share) {
  @seconds += share.seconds
  if share.parent is not none { @knock_on_seconds += share.seconds }
  if share.ruled { @ruled_seconds += share.seconds }

  // A train's points are together, so this counts it once.
  if @last_train != train { @trains += 1 }
  @last_train = train
}
