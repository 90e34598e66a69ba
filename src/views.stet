// The findings as callers see them, with names and times in place of positions.
import format
import json { Json }
import time { Timestamp }
import ./day { Day }
import ./holds { Kind, Reason }
import ./times { timestamp }
import ./timetable { Event, Timing }
import ./trace { Share, Trace }

// Where and when a train was.
pub data PointView is Json {
  train: Text,
  station: Text,
  event: Event,
  visit: Int,
  planned: Timestamp,
  actual: Timestamp,
}

pub fn point_view(day: Day, point: Size) -> format.Flat<PointView> {
  at = day.points[point].at
  Timing { station, event, visit } = at.timing
  (planned, actual) = (timestamp(at.planned), timestamp(day.reported(point)))
  format.Flat(PointView { train: day.points[point].train, station, event, visit, planned, actual })
}

pub data HoldView is Json { train: Text, kind: Kind, track: Text?, reason: Reason }

pub fn hold_view(day: Day, share: Share) -> HoldView? {
  hold = try share.hold
  HoldView {
    train: day.points[hold.by].train,
    kind: hold.kind,
    track: hold.track,
    reason: hold.reason,
  }
}

pub data ShareView { seconds: Int, incident: Text?, held_by: HoldView? }
pub ShareView is Json { writes_null = true }

fn share_view(day: Day, share: Share) -> ShareView {
  incident = share.incident.map(index => day.incidents[index].id)
  ShareView { seconds: share.seconds, incident, held_by: hold_view(day, share) }
}

pub data LossView is Json {
  point: format.Flat<PointView>,
  carried_seconds: Int,
  lost_seconds: Int,
  shares: List<ShareView>,
}

pub fn loss_view(day: Day, trace: Trace, point: Size) -> LossView {
  LossView {
    point: point_view(day, point),
    carried_seconds: day.carried(point),
    lost_seconds: day.newly_lost(point),
    shares: trace.shares[point].map(share => share_view(day, share)),
  }
}
