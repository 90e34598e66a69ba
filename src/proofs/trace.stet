// What the tracing of one point relies on.
part of trace

spec fn Trace.has_traced(self, day: Day, point: Int) -> Bool {
  0 <= point < @losses.size and @losses[point].seconds == day.growth(point)
}

// All of the train's points before this one have their shares.
spec fn Trace.is_traced_up_to(self, day: Day, point: Size) -> Bool {
  point < day.points.size
    and every earlier in day.points[point].first..point { @has_traced(day, earlier) }
}

// Each point has its shares if it comes before this one, or has no report.
spec fn Trace.is_ready_for(self, day: Day, point: Size) -> Bool {
  point < day.points.size
    and @order.is_for(day)
    and day.points[point].actual is not none
    and every each in 0..day.points.size {
      if @order.precedes(day, each, point) or day.points[each].actual is none {
        @has_traced(day, each)
      }
    }
}

proof fn adds_to_one_cause(day: Day, before: [Share], after: [Share], cause: Cause) {
  require before.is_prefix_of(after), every share in after[before.size..] { share.cause() == cause }

  spec added = after[before.size..].sum(share => share.seconds)
  claim after.sum(share => share.seconds) == before.sum(share => share.seconds) + added
  claim every incident: Size {
    lost_to(after, incident)
      == lost_to(before, incident) + if cause == :incident(incident) { added } else { 0 }
  }

  claim every weakest in 1..=5 {
    lost_to_rank(day, after, weakest)
      == lost_to_rank(day, before, weakest) + if rank(day, cause) <= weakest { added } else { 0 }
  }
}

// Whether this is part of what the train has lost so far, where `latest` is its shares at `point`.
spec fn Trace.is_part(self, day: Day, point: Size, latest: [Share], part: Part) -> Bool {
  whole = if part.id.point == point { latest.get(part.id.index) } else { @find(part.id) }
  point < day.points.size
    and day.points[point].first <= part.id.point <= point
    and whole is some(share)
    and share.incident == part.incident
}

// A point that had no shares was nobody's parent, so giving it some changes no other's parent.
proof fn parents_are_kept(day: Day, before: Trace, after: Trace, point: Size) {
  require point < before.losses.size,
    before.losses[point].shares.is_empty(),
    after.losses.size == before.losses.size,
    after.order == before.order
  require every each, loss in before.losses { each == point or after.losses[each] == loss }
  require every each, loss in before.losses { before.have_parents(day, each, loss.shares) }
  require before.have_parents(day, point, after.losses[point].shares)
  claim every each, loss in after.losses { after.have_parents(day, each, loss.shares) }
}

// Whether the parts reach back to what the train brought to the point, or if it brought nothing, to
// the first share that it lost there.
spec fn reaches_back(day: Day, point: Int, parts: [(ShareId, Int)]) -> Bool {
  any part in parts {
    part.0.point < point or (carried(day, point) == 0 and part.0.index == 0)
  }
}
