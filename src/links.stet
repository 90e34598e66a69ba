// Connections and turnarounds both make a departure wait for another train's arrival. This finds
// the two points that each one joins.
import ./day { Point, are_together }
import ./refusal { invalid }
import ./timetable { Event, Gap, Timetable, Timing, Turnaround, Connection }

pub type LinkKind = turnaround | connection

// `arrival` and `departure` are positions among the day's points.
pub data Link { kind: LinkKind, arrival: Size, departure: Size, min_gap: Gap }

// Whether the timetable has the vehicle whose run ends at `from` begin another at `to`.
pub spec fn turns_round(timetable: Timetable, points: [Point], from: Int, to: Int) -> Bool {
  0 <= from < points.size
    and 0 <= to < points.size
    and (from + 1 == points.size or points[from + 1].first != points[from].first)
    and points[to].first == to
    and any each in timetable.turnarounds {
      each.from_train == points[from].train and each.to_train == points[to].train
    }
}

// Whether the timetable has the departure `to` wait for the passengers of the arrival `from`.
pub spec fn connects(timetable: Timetable, from: Point, to: Point) -> Bool {
  any each in timetable.connections {
    from.train == each.from_train
      and from.at.timing
        == Timing { station: each.station, event: :arrival, visit: each.from_visit }
      and to.train == each.to_train
      and to.at.timing == Timing { station: each.station, event: :departure, visit: each.to_visit }
  }
}

pub spec fn Link.is_in(self, timetable: Timetable, points: [Point]) -> Bool {
  @arrival < points.size and @departure < points.size and match @kind {
    :turnaround => turns_round(timetable, points, @arrival, @departure)
    :connection => connects(timetable, points[@arrival], points[@departure])
  }
}

type Finder { points: [Point], firsts: Map<Text, Size> }
  claim are_together(@points)
  claim every name, first in @firsts {
    first < @points.size and @points[first].first == first and @points[first].train == name
  }

fn Finder.new(points: [Point]) -> Finder {
  proved require are_together(points)
  claim result.points == points

  var firsts = Map<Text, Size>()
  for index, point in points {
    if point.first == index { firsts[point.train] = index }
  }

  Finder { points, firsts }
}

fn Finder.first(self, name: Str) -> Size {
  @firsts.get(name) else fail invalid("train {name} isn't in the timetable")
}

fn Finder.last(self, name: Str) -> Size {
  claim if succeeds {
    result < @points.size
      and @points[result].train == name
      and @points[result].first == @firsts.get(name)
  }

  claim if succeeds {
    result + 1 == @points.size or @points[result + 1].first != @points[result].first
  }

  first = @first(name)
  var last = first
  while @points.get(last + 1)?.first == first { last += 1 }
  last
}

fn Finder.point(self, name: Str, timing: Timing) -> Size {
  claim if succeeds {
    result < @points.size and @points[result].train == name and @points[result].at.timing == timing
  }

  first = @first(name)
  position = @points[first..@last(name) + 1].find_where(each => each.at.timing == timing)
    else fail invalid("train {name} has no {timing.describe()}")
  first + position
}

// Fails if a link joins what it can't. The timetable's trains have to be valid, and `points` has
// them laid out.
pub fn resolve(timetable: Timetable, points: [Point]) -> List<Link> {
  proved require are_together(points)
  claim if succeeds {
    every link in result {
      link.is_in(timetable, points) and points[link.arrival].train != points[link.departure].train
    }
  }

  claim if succeeds {
    result.size == timetable.turnarounds.size + timetable.connections.size
  }

  finder = Finder(points)
  var links = List<Link>()
  for each in timetable.turnarounds {
    (arrival, departure) = (finder.last(each.from_train), finder.first(each.to_train))
    links.push(Link { kind: :turnaround, arrival, departure, min_gap: each.min_gap_seconds })
  }

  for each in timetable.connections {
    invariant every link in links { link.is_in(timetable, points) }

    station = each.station
    arrival =
      finder.point(each.from_train, Timing { station, event: :arrival, visit: each.from_visit })
    departure =
      finder.point(each.to_train, Timing { station, event: :departure, visit: each.to_visit })
    links.push(Link { kind: :connection, arrival, departure, min_gap: each.min_gap_seconds })
  }

  for link in links {
    (from, to) = (points[link.arrival], points[link.departure])
    if from.train == to.train
        or from.at.timing.station != to.at.timing.station
        or from.at.planned > to.at.planned {
      fail invalid("a {link.kind} needs {from.train} to arrive where {to.train} then departs")
    }
  }

  links
}
