// The findings as callers see them, with names and times in place of positions.
import format
import json { Json }
import time { Date, Timestamp }
import ./causes { in_force }
import ./day { Day, Point, last_late_by }
import ./holds { HoldKind, Reason, may_blame }
import ./loss { Share }
import ./origins { Origin, costliest }
import ./rulings { gives }
import ./times { timestamp }
import ./timetable { Event, Timing }
import ./totals { Total, Totals, all_lost, charged }
import ./trace { Trace, lost_to }
import ./tree

// Where and when a train was.
pub data PointView is Json {
  train: Text,
  station: Text,
  event: Event,
  visit: Int,
  planned: Timestamp,
  actual: Timestamp,
}

spec fn PointView.shows(self, point: Point) -> Bool {
  @train == point.train
    and @station == point.at.timing.station
    and @event == point.at.timing.event
    and @visit == point.at.timing.visit
}

pub fn point_view(day: Day, point: Size) -> format.Flat<PointView> {
  at = day.points[point].at
  Timing { station, event, visit } = at.timing
  (planned, actual) = (timestamp(at.planned), timestamp(day.reported(point)))
  format.Flat(PointView { train: day.points[point].train, station, event, visit, planned, actual })
}

pub data HoldView is Json { train: Text, kind: HoldKind, track: Text?, reason: Reason }

// Whether the train that's named may be blamed, in that way, for a wait at this point.
spec fn HoldView.is_fair(self, day: Day, point: Int) -> Bool {
  any by, other in day.points {
    other.train == @train and may_blame(day, point, by, @kind, @track)
  }
}

pub fn hold_view(day: Day, share: Share) -> HoldView? {
  hold = try share.hold
  HoldView {
    train: day.points[hold.by].train,
    kind: hold.relation.kind(),
    track: hold.relation.track(),
    reason: hold.reason,
  }
}

pub data ShareView {
  seconds: Int,
  incident: Text?,
  held_by: HoldView?,
  ruled: Bool,
  moving_off: Bool,
}

pub ShareView is Json { writes_null = true }

fn share_view(day: Day, share: Share) -> ShareView {
  incident = share.incident.map(index => day.incidents[index].id)
  Share { seconds, ruled, moving_off, .. } = share
  ShareView { seconds, incident, held_by: hold_view(day, share), ruled, moving_off }
}

pub data LossView is Json {
  point: format.Flat<PointView>,
  carried_seconds: Int,
  lost_seconds: Int,
  shares: List<ShareView>,
}

pub fn loss_view(day: Day, trace: Trace, point: Size) -> LossView {
  proved require trace.explains(day)
  claim result.point.value.shows(day.points[point])
  claim result.carried_seconds == last_late_by(day.points, day.points[point].first, point)
  claim result.lost_seconds == day.growth(point)
  claim result.shares.sum(shown => shown.seconds) == day.growth(point)

  // The shares are the trace's, and a train is only named if it may be blamed.
  claim result.shares.size == trace.losses[point].shares.size
  claim every index, shown in result.shares {
    shown.seconds == trace.losses[point].shares[index].seconds
      and shown.incident
        == trace.losses[point].shares[index].incident.map(each => day.incidents[each].id)
      and shown.held_by?.reason == trace.losses[point].shares[index].hold?.reason
      and shown.ruled == trace.losses[point].shares[index].ruled
      and shown.moving_off == trace.losses[point].shares[index].moving_off
  }

  // Moving off is shown as a share of the wait just before it is, and is no longer than the
  // allowance.
  claim every index, shown in result.shares {
    if shown.moving_off {
      shown.seconds <= day.timetable.move_off_seconds
        and result.shares.get(index - 1) is some(wait)
        and wait.held_by is not none
        and not wait.moving_off
        and shown.held_by == wait.held_by
        and any earlier in 0..index {
          not result.shares[earlier].moving_off
            and (shown.incident, shown.held_by)
              == (result.shares[earlier].incident, result.shares[earlier].held_by)
        }
    }
  }

  claim every shown in result.shares {
    if shown.held_by is some(held_by) { held_by.is_fair(day, point) }
  }

  LossView {
    point: point_view(day, point),
    carried_seconds: day.carried(point),
    lost_seconds: day.newly_lost(point),
    shares: trace.losses[point].shares.map(share => share_view(day, share)),
  }
}

// Minutes are rounded, so only the seconds add up exactly.
pub type Minutes = Decimal(1)

pub fn minutes(seconds: Int) -> Minutes { Minutes.units((seconds + 3) / 6) }

pub data TotalView is Json {
  minutes: Minutes,
  seconds: Int,
  direct_seconds: Int,
  ruled_seconds: Int,
  knock_on_seconds: Int,
  trains: Int,
}

fn total_view(total: Total) -> TotalView {
  Total { seconds, knock_on_seconds, ruled_seconds, trains, .. } = total
  direct_seconds = seconds - knock_on_seconds
  TotalView {
    minutes: minutes(seconds),
    seconds,
    direct_seconds,
    ruled_seconds,
    knock_on_seconds,
    trains,
  }
}

pub data IncidentCost is Json { id: Text, title: Text, total: format.Flat<TotalView> }

spec fn IncidentCost.is_for(self, day: Day, trace: Trace, incident: Size) -> Bool {
  @id == day.incidents.get(incident)?.id
    and @total.value.seconds == trace.losses.sum(loss => charged(loss.shares, incident))
}

fn incident_cost(day: Day, totals: Totals, index: Size) -> IncidentCost {
  posted = day.incidents[index]
  total = format.Flat(total_view(totals.by_incident[index]))
  IncidentCost { id: posted.id, title: posted.incident.value.title, total }
}

spec fn is_costliest_first(costs: [IncidentCost]) -> Bool {
  every index in 1..costs.size {
    costs[index - 1].total.value.seconds >= costs[index].total.value.seconds
  }
}

fn sort_costliest_first(edit costs: List<IncidentCost>) {
  claim is_costliest_first(costs) and is_permutation(costs, old costs)

  costs.sort_by(each => -each.total.value.seconds)
}

pub data Summary is Json {
  day: Date,
  planned_events: Int,
  reported_events: Int,
  lost_minutes: Minutes,
  lost_seconds: Int,
  incidents: List<IncidentCost>,  // The costliest is first.
  unexplained: TotalView,
}

pub fn summary(date: Date, day: Day) -> Summary {
  // What a manager is shown adds up to all the time that was newly lost.
  claim result.lost_seconds == all_lost(day)
  claim result.incidents.sum(each => each.total.value.seconds) + result.unexplained.seconds
    == all_lost(day)

  // Each incident is shown with the seconds that lead back to it, from the costliest.
  claim result.incidents.size == day.incidents.size
  claim every index in 0..day.incidents.size {
    any shown in result.incidents { shown.is_for(day, Trace(day), index) }
  }

  claim is_costliest_first(result.incidents)

  trace = Trace(day)
  totals = Totals(day, trace)
  var incidents = List.filled_by(day.incidents.size, index => incident_cost(day, totals, index))

  // This step keeps the search short.
  prove every index, shown in incidents { shown.is_for(day, trace, index) }
  sort_costliest_first(edit incidents)
  Summary {
    day: date,
    planned_events: day.points.size,
    reported_events: day.points.count(point => point.actual is not none),
    lost_minutes: minutes(totals.lost_seconds),
    lost_seconds: totals.lost_seconds,
    incidents,
    unexplained: total_view(totals.unexplained),
  }
}

pub data OriginView is Json {
  point: format.Flat<PointView>,
  lost_seconds: Int,
  seconds: Int,
  direct_seconds: Int,
  knock_on_seconds: Int,
  trains: Int,
}

fn origin_view(day: Day, origin: Origin) -> OriginView {
  Origin { point, seconds, direct_seconds, trains } = origin
  OriginView {
    point: point_view(day, point),
    lost_seconds: day.newly_lost(point),
    seconds,
    direct_seconds,
    knock_on_seconds: seconds - direct_seconds,
    trains,
  }
}

pub data Unexplained is Json { seconds: Int, count: Int, origins: List<OriginView> }

pub fn unexplained(day: Day, limit: Size) -> Unexplained {
  trace = Trace(day)
  found = costliest(day, trace, limit)
  if found.seconds != Totals(day, trace).unexplained.seconds {
    panic("the origins add up to the summary's unexplained seconds")
  }

  origins = found.origins.map(origin => origin_view(day, origin))
  Unexplained { seconds: found.seconds, count: found.count, origins }
}

// `id` is its position in the tree's list. One with no parent was lost to the incident itself, or
// ruled to it.
pub data NodeView {
  id: Int,
  parent: Int?,
  depth: Int,
  point: format.Flat<PointView>,
  held_by: HoldView?,
  ruled: Bool,
  moving_off: Bool,
  seconds: Int,
  branch_seconds: Int,
}

pub NodeView is Json { writes_null = true }

// A node with no parent was ruled to the incident, or lost its seconds while that was in force. Any
// other names a train that may be blamed, and hangs from that train's node, or from its own train's
// if it missed its turn.
spec fn NodeView.is_fair(self, day: Day, point: Int, incident: Size, before: [NodeView]) -> Bool {
  here = day.points.get(point) else return false
  if not @point.value.shows(here) { return false }
  if @ruled {
    return @parent is none and @held_by is none and gives(day, point, incident)
  }

  parent = @parent else return @held_by is none and @seconds <= in_force(day, point, incident)
  held_by = @held_by else return false
  late_train = if held_by.reason is :missed_turn { here.train } else { held_by.train }
  held_by.is_fair(day, point) and before.get(parent)?.point.value.train == late_train
}

pub data TreeView is Json { cost: format.Flat<IncidentCost>, nodes: List<NodeView> }

pub fn tree_view(day: Day, incident: Size) -> TreeView {
  claim result.cost.value.is_for(day, Trace(day), incident)

  // It has a node for each of the consequences, with that share's seconds.
  spec shares =
    tree.consequences(day, Trace(day), incident).map(node => Trace(day).find(node.share))
  claim result.nodes.size == shares.size
  claim every id, node in result.nodes { node.seconds == shares[id]?.seconds }
  claim every id, node in result.nodes {
    node.id == id
      and any point in 0..day.points.size { node.is_fair(day, point, incident, result.nodes[..id]) }
  }

  trace = Trace(day)
  var nodes = List<NodeView>()
  found = tree.consequences(day, trace, incident)
  for id, node in found {
    invariant nodes.size == id
    invariant every done, shown in nodes { shown.seconds == trace.find(found[done].share)?.seconds }
    invariant every done, shown in nodes {
      shown.id == done and shown.is_fair(day, found[done].share.point, incident, nodes[..done])
    }

    share = trace.share(node.share)
    prove node.fits(trace, incident, found[..id])
    prove trace.has_parent(
      day,
      node.share.point,
      trace.losses[node.share.point].shares[..node.share.index],
      share,
    )
    prove if share.parent is none and not share.ruled {
      share.seconds <= lost_to(trace.losses[node.share.point].shares, incident)
    }

    nodes.push(NodeView {
      id,
      parent: node.parent,
      depth: node.depth,
      point: point_view(day, node.share.point),
      held_by: hold_view(day, share),
      ruled: share.ruled,
      moving_off: share.moving_off,
      seconds: share.seconds,
      branch_seconds: node.branch_seconds,
    })
  }

  TreeView { cost: format.Flat(incident_cost(day, Totals(day, trace), incident)), nodes }
}
