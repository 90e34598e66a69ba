// One service day as it ran: each planned arrival and departure beside its report, and the time
// that was newly lost there.
import ./incident { Identified }
import ./reports { Run }
import ./timetable { Name, PlannedTiming, Timetable }

// One arrival or departure. A train's points are together and in order, from `first` on.
pub data Point { train: Name, first: Size, at: PlannedTiming, actual: Int? }

// Running early isn't negative lateness, so a train that waits for its time loses nothing.
pub fn Point.lateness(self) -> Int { max((@actual else return 0) - @at.planned, 0) }

pub data Day { timetable: Timetable, points: List<Point>, incidents: List<Identified> }

// `runs` are by train, and have to fit the timetable.
pub fn Day.new(
  take timetable: Timetable,
  runs: Map<Text, Run>,
  take incidents: List<Identified>,
) -> Day {
  var points = List<Point>()
  for train in timetable.trains {
    first = points.size
    run = runs.get(train.name)
    for at in train.timings() {
      points.push(Point { train: train.name, first, at, actual: run?.seconds.get(at.timing) })
    }
  }

  Day { timetable, points, incidents }
}

// Returns the train's last point before this one that has a report.
pub fn Day.last_report(self, point: Size) -> Size? {
  for earlier in reverse @points[point].first..point {
    if @points[earlier].actual is not none { return earlier }
  }

  none
}

// Returns the lateness that the train brought with it to this point.
pub fn Day.carried(self, point: Size) -> Int {
  @points[@last_report(point) else return 0].lateness()
}

// Returns when the train would have reached this point, had it lost no more time.
pub fn Day.due(self, point: Size) -> Int { @points[point].at.planned + @carried(point) }

pub fn Day.newly_lost(self, point: Size) -> Int {
  if @points[point].actual is none { return 0 }
  max(@points[point].lateness() - @carried(point), 0)
}

// Returns the points where time was lost, in the order that they were reached.
pub fn Day.losses(self) -> List<Size> {
  var losses = List<Size>()
  for point in 0..@points.size {
    if @newly_lost(point) > 0 { losses.push(point) }
  }

  losses.sort_by_int(point => @reported(point))
  losses
}

pub fn Day.reported(self, point: Size) -> Int {
  @points[point].actual else panic("this is only asked of a point that has a report")
}
