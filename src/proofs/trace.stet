// What the tracing of one point relies on.
part of trace

spec fn carried(day: Day, point: Int) -> Int {
  here = day.points.get(point) else return 0
  last_late_by(day.points, here.first, point)
}

spec fn Trace.has_traced(self, day: Day, point: Int) -> Bool {
  0 <= point < @shares.size and @shares[point].sum(share => share.seconds) == day.growth(point)
}

// All of the train's points before this one have their shares.
spec fn Trace.is_traced_up_to(self, day: Day, point: Size) -> Bool {
  point < day.points.size
    and every earlier in day.points[point].first..point { @has_traced(day, earlier) }
}

// Each point has its shares if it comes before this one, or has no report.
spec fn Trace.is_ready_for(self, day: Day, point: Size) -> Bool {
  point < day.points.size
    and day.points[point].actual is not none
    and every each in 0..day.points.size {
      if day.precedes(each, point) or day.points[each].actual is none { @has_traced(day, each) }
    }
}

proof fn adds_to_one_cause(day: Day, before: [Share], after: [Share], cause: Cause) {
  require before.is_prefix_of(after), every share in after[before.size..] { share.cause() == cause }

  spec added = after[before.size..].sum(share => share.seconds)
  claim after.sum(share => share.seconds) == before.sum(share => share.seconds) + added
  claim every incident: Size {
    lost_to(after, incident)
      == lost_to(before, incident) + if cause == :incident(incident) { added } else { 0 }
  }

  claim every weakest in 1..=5 {
    lost_to_rank(day, after, weakest)
      == lost_to_rank(day, before, weakest) + if rank(day, cause) <= weakest { added } else { 0 }
  }

  prove after == before + after[before.size..]
}
