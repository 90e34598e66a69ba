// The findings as callers see them, with names and times in place of positions.
import format
import json { Json }
import time { Date, Timestamp }
import ./day { Day }
import ./holds { Kind, Reason }
import ./times { timestamp }
import ./timetable { Event, Timing }
import ./totals { Total, Totals, all_lost }
import ./trace { Share, Trace }
import ./tree

// Where and when a train was.
pub data PointView is Json {
  train: Text,
  station: Text,
  event: Event,
  visit: Int,
  planned: Timestamp,
  actual: Timestamp,
}

pub fn point_view(day: Day, point: Size) -> format.Flat<PointView> {
  at = day.points[point].at
  Timing { station, event, visit } = at.timing
  (planned, actual) = (timestamp(at.planned), timestamp(day.reported(point)))
  format.Flat(PointView { train: day.points[point].train, station, event, visit, planned, actual })
}

pub data HoldView is Json { train: Text, kind: Kind, track: Text?, reason: Reason }

pub fn hold_view(day: Day, share: Share) -> HoldView? {
  hold = try share.hold
  HoldView {
    train: day.points[hold.by].train,
    kind: hold.kind,
    track: hold.track,
    reason: hold.reason,
  }
}

pub data ShareView { seconds: Int, incident: Text?, held_by: HoldView? }
pub ShareView is Json { writes_null = true }

fn share_view(day: Day, share: Share) -> ShareView {
  incident = share.incident.map(index => day.incidents[index].id)
  ShareView { seconds: share.seconds, incident, held_by: hold_view(day, share) }
}

pub data LossView is Json {
  point: format.Flat<PointView>,
  carried_seconds: Int,
  lost_seconds: Int,
  shares: List<ShareView>,
}

pub fn loss_view(day: Day, trace: Trace, point: Size) -> LossView {
  LossView {
    point: point_view(day, point),
    carried_seconds: day.carried(point),
    lost_seconds: day.newly_lost(point),
    shares: trace.shares[point].map(share => share_view(day, share)),
  }
}

// Minutes are rounded, so only the seconds add up exactly.
pub type Minutes = Decimal(1)

pub fn minutes(seconds: Int) -> Minutes { Minutes.units((seconds + 3) / 6) }

pub data TotalView is Json {
  minutes: Minutes,
  seconds: Int,
  direct_seconds: Int,
  knock_on_seconds: Int,
  trains: Int,
}

fn total_view(total: Total) -> TotalView {
  Total { seconds, knock_on_seconds, trains, .. } = total
  direct_seconds = seconds - knock_on_seconds
  TotalView { minutes: minutes(seconds), seconds, direct_seconds, knock_on_seconds, trains }
}

pub data IncidentCost is Json { id: Text, title: Text, total: format.Flat<TotalView> }

fn incident_cost(day: Day, totals: Totals, index: Size) -> IncidentCost {
  posted = day.incidents[index]
  total = format.Flat(total_view(totals.by_incident[index]))
  IncidentCost { id: posted.id, title: posted.incident.value.title, total }
}

pub data Summary is Json {
  day: Date,
  planned_events: Int,
  reported_events: Int,
  lost_minutes: Minutes,
  lost_seconds: Int,
  incidents: List<IncidentCost>,  // The costliest is first.
  unexplained: TotalView,
}

pub fn summary(date: Date, day: Day) -> Summary {
  // What a manager is shown adds up to all the time that was newly lost.
  claim result.lost_seconds == all_lost(day)
  claim result.incidents.sum(each => each.total.value.seconds) + result.unexplained.seconds
    == all_lost(day)

  totals = Totals(day, Trace(day))
  var incidents = List.filled_by(day.incidents.size, index => incident_cost(day, totals, index))
  incidents.sort_by_int(each => -each.total.value.seconds)
  Summary {
    day: date,
    planned_events: day.points.size,
    reported_events: day.points.count(point => point.actual is not none),
    lost_minutes: minutes(totals.lost_seconds),
    lost_seconds: totals.lost_seconds,
    incidents,
    unexplained: total_view(totals.unexplained),
  }
}

// `id` is its position in the tree's list. One with no parent was lost to the incident itself.
pub data NodeView {
  id: Int,
  parent: Int?,
  depth: Int,
  point: format.Flat<PointView>,
  held_by: HoldView?,
  seconds: Int,
  branch_seconds: Int,
}

pub NodeView is Json { writes_null = true }

pub data TreeView is Json { cost: format.Flat<IncidentCost>, nodes: List<NodeView> }

pub fn tree_view(day: Day, incident: Size) -> TreeView {
  trace = Trace(day)
  var nodes = List<NodeView>()
  for id, node in tree.consequences(day, trace, incident) {
    share = trace.share(node.share)
    nodes.push(NodeView {
      id,
      parent: node.parent,
      depth: node.depth,
      point: point_view(day, node.share.point),
      held_by: hold_view(day, share),
      seconds: share.seconds,
      branch_seconds: node.branch_seconds,
    })
  }

  TreeView { cost: format.Flat(incident_cost(day, Totals(day, trace), incident)), nodes }
}
