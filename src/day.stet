// One service day as it ran: each planned arrival and departure beside its report, and the time
// that was newly lost there.
import ./incident { Identified }
import ./reports { Run }
import ./rulings { Rulings }
import ./timetable { Name, PlannedTiming, Timetable, Train, has_unique_names }

// One arrival or departure. A train's points are together and in order, from `first` on.
pub data Point { train: Name, first: Size, at: PlannedTiming, actual: Int? }

// Running early isn't negative lateness, so a train that waits for its time loses nothing.
pub fn Point.lateness(self) -> Int { max((@actual else return 0) - @at.planned, 0) }

// Each point from a train's first to any other of its points is that train's too.
pub spec fn are_together(points: [Point]) -> Bool {
  every point, here in points {
    here.first <= point and every earlier in here.first..point {
      points[earlier].first == here.first and points[earlier].train == here.train
    }
  }
}

// Returns each train's arrivals and departures, beside their reports. `runs` are by train.
pub fn lay_out(trains: [Train], runs: Map<Text, Run>) -> List<Point> {
  claim result.map(point => point.at) == trains.flat_map(train => train.timings())
  claim result.map(point => point.train)
    == trains.flat_map(train => train.timings().map(_ => train.name))
  claim every point in result {
    point.actual == runs.get(point.train)?.seconds.get(point.at.timing)
  }

  claim are_together(result)
  claim if has_unique_names(trains) {
    every one in result, other in result {
      if one.train == other.train { one.first == other.first }
    }
  }

  var points = List<Point>()
  for done, train in trains {
    invariant every point in points {
      any index in 0..done { trains[index].name == point.train }
    }

    first = points.size
    run = runs.get(train.name)
    points.append(train.timings()
      .map(at => Point { train: train.name, first, at, actual: run?.seconds.get(at.timing) }))
  }

  points
}

pub type Day {
  pub readonly timetable: Timetable,
  pub readonly points: List<Point>,
  pub readonly incidents: List<Identified>,
  pub readonly rulings: Rulings,
}
  claim are_together(@points)
  claim never_go_back(@points)

spec fn never_go_back(points: [Point]) -> Bool {
  every point, here in points, earlier in here.first..point {
    if points[earlier].actual is some(before) and here.actual is some(after) { before <= after }
  }
}

// The store refuses such reports, but a proof can't know what a request will read from it.
fn check_never_go_back(points: [Point]) {
  proved require are_together(points)
  claim never_go_back(points)

  var latest = Int.min_value()
  for index, point in points {
    invariant index == 0 or every earlier in points[index - 1].first..index {
      (points[earlier].actual else latest) <= latest
    }

    if point.first == index { latest = Int.min_value() }
    actual = point.actual else continue
    if actual < latest { panic("a train's saved reports don't go back in time") }
    latest = actual
  }
}

// `runs` are by train, and have to fit the timetable.
pub fn Day.new(
  take timetable: Timetable,
  runs: Map<Text, Run>,
  take incidents: List<Identified>,
  take rulings: Rulings,
) -> Day {
  claim result.timetable == timetable
    and result.incidents == incidents
    and result.rulings == rulings
  claim result.points == lay_out(timetable.trains, runs)

  points = lay_out(timetable.trains, runs)
  check_never_go_back(points)
  Day { timetable, points, incidents, rulings }
}

// Returns the train's last point before this one that has a report.
pub fn Day.last_report(self, point: Size) -> Size? {
  claim (result else @points[point].first - 1)
    == last_reported(@points, @points[point].first, point)
  claim last_late_by(@points, @points[point].first, point)
    == if result is some(last) { late_by(@points[last]) } else { 0 }

  for earlier in reverse @points[point].first..point {
    if @points[earlier].actual is not none { return earlier }
  }

  none
}

// Returns a train's first point that has a report, given its first of all.
pub fn Day.first_report(self, first: Size) -> Size? {
  claim if result is some(point) {
    point < @points.size
      and @points[point].first == first
      and every earlier in first..point { @points[earlier].actual is none }
  }

  var point = first
  while @points.get(point)?.first == first {
    if @points[point].actual is not none { return point }
    point += 1
  }

  none
}

// Returns the lateness that the train brought with it to this point.
pub fn Day.carried(self, point: Size) -> Int {
  @points[@last_report(point) else return 0].lateness()
}

// Returns when the train would have reached this point, had it lost no more time.
pub fn Day.due(self, point: Size) -> Int { @points[point].at.planned + @carried(point) }

// How late the reports show a train to be, in the words of the rule.
pub spec fn late_by(point: Point) -> Int {
  if point.actual is some(actual) and actual > point.at.planned {
    actual - point.at.planned
  } else {
    0
  }
}

// The last of the points `first..until` that has a report, or `first - 1` if none has.
pub spec fn last_reported(points: [Point], first: Int, until: Int) -> Int {
  claim result == first - 1
    or (first <= result < until and 0 <= result < points.size and points[result].actual is not none)

  if until <= first or not 0 < until <= points.size { return first - 1 }
  if points[until - 1].actual is none { last_reported(points, first, until - 1) } else { until - 1 }
}

// How late a train was at its last report among the points `first..until`.
pub spec fn last_late_by(points: [Point], first: Int, until: Int) -> Int {
  claim result >= 0

  if until <= first or not 0 < until <= points.size { return 0 }
  last = points[until - 1]
  if last.actual is none { last_late_by(points, first, until - 1) } else { late_by(last) }
}

// The time that's newly lost at a point is the growth in lateness since the train's last report.
pub spec fn Day.growth(self, point: Int) -> Int {
  if not 0 <= point < @points.size { return 0 }
  max(late_by(@points[point]) - last_late_by(@points, @points[point].first, point), 0)
}

spec fn Day.made_up(self, point: Int) -> Int {
  if not 0 <= point < @points.size or @points[point].actual is none { return 0 }
  max(last_late_by(@points, @points[point].first, point) - late_by(@points[point]), 0)
}

// No delay is counted twice, or missed: what a train has lost so far, less what it has made up, is
// just how late it was when it was last seen.
pub proof fn losses_add_up_to_lateness(day: Day, point: Size) {
  require point < day.points.size and day.points[point].actual is not none
  claim range_list(day.points[point].first, point + 1)
      .sum(each => day.growth(each) - day.made_up(each))
    == late_by(day.points[point])

  losses_add_up(day, day.points[point].first, point + 1)
}

proof fn losses_add_up(day: Day, first: Int, until: Int) {
  require 0 <= first <= until <= day.points.size
  require every point in first..until { day.points[point].first == first }
  claim range_list(first, until).sum(point => day.growth(point) - day.made_up(point))
    == last_late_by(day.points, first, until)

  if first < until { losses_add_up(day, first, until - 1) }
}

pub fn Day.newly_lost(self, point: Size) -> Int {
  claim result == @growth(point)

  if @points[point].actual is none { return 0 }
  max(@points[point].lateness() - @carried(point), 0)
}

// The order in which points are shown. Those of one second go by their positions.
spec fn Day.precedes(self, one: Int, other: Int) -> Bool {
  first = @points.get(one)?.actual else return false
  second = @points.get(other)?.actual else return false
  first < second or (first == second and one < other)
}

// Returns the points where time was lost, in the order that they were reached.
pub fn Day.losses(self) -> List<Size> {
  claim every point in 0..@points.size { result.has(point) == (@growth(point) > 0) }
  claim every point in result { point < @points.size }
  claim every later in 0..result.size, earlier in 0..later {
    @precedes(result[earlier], result[later])
  }

  var losses = List<Size>()
  for point in 0..@points.size {
    invariant every later in 0..losses.size, earlier in 0..later { losses[earlier] < losses[later] }

    if @newly_lost(point) > 0 { losses.push(point) }
  }

  losses.sort_by_int(point => @reported(point))
  losses
}

pub fn Day.reported(self, point: Size) -> Int {
  @points[point].actual else panic("this is only asked of a point that has a report")
}
