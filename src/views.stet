// The findings as callers see them, with names and times in place of positions.
import format
import json { Json }
import time { Timestamp }
import ./day { Day }
import ./times { timestamp }
import ./timetable { Event, Timing }

// Where and when a train was.
pub data PointView is Json {
  train: Text,
  station: Text,
  event: Event,
  visit: Int,
  planned: Timestamp,
  actual: Timestamp,
}

pub fn point_view(day: Day, point: Size) -> format.Flat<PointView> {
  at = day.points[point].at
  Timing { station, event, visit } = at.timing
  (planned, actual) = (timestamp(at.planned), timestamp(day.reported(point)))
  format.Flat(PointView { train: day.points[point].train, station, event, visit, planned, actual })
}

pub data LossView is Json { point: format.Flat<PointView>, carried_seconds: Int, lost_seconds: Int }

pub fn loss_view(day: Day, point: Size) -> LossView {
  LossView {
    point: point_view(day, point),
    carried_seconds: day.carried(point),
    lost_seconds: day.newly_lost(point),
  }
}
