// Connections and turnarounds both make a departure wait for another train's arrival. This finds
// the two timings that each one joins.
import ./refusal { invalid }
import ./timetable { Event, Gap, PlannedTiming, Timetable, Timing }

pub type LinkKind = turnaround | connection

// A train's position in the timetable, and a position in that train's timings.
pub data End { train: Size, timing: Size }

pub data Link { kind: LinkKind, arrival: End, departure: End, min_gap: Gap }

type Finder { positions: Map<Text, Size>, timings: List<List<PlannedTiming>> }

fn Finder.train(self, name: Str) -> Size {
  @positions.get(name) else fail invalid("train {name} isn't in the timetable")
}

fn Finder.end(self, name: Str, timing: Timing) -> End {
  train = @train(name)
  position = @timings[train].find_where(each => each.timing == timing)
    else fail invalid("train {name} has no {timing.describe()}")
  End { train, timing: position }
}

fn Finder.at(self, end: End) -> read PlannedTiming { @timings[end.train][end.timing] }

// Fails if a link joins what it can't. The timetable's trains have to be valid.
pub fn resolve(timetable: Timetable) -> List<Link> {
  var finder = Finder { positions: Map(), timings: timetable.trains.map(train => train.timings()) }
  for position, train in timetable.trains { finder.positions[train.name] = position }

  var links = List<Link>()
  for each in timetable.turnarounds {
    incoming = finder.train(each.from_train)
    arrival = End { train: incoming, timing: finder.timings[incoming].size - 1 }
    departure = End { train: finder.train(each.to_train), timing: 0 }
    links.push(Link { kind: :turnaround, arrival, departure, min_gap: each.min_gap_seconds })
  }

  for each in timetable.connections {
    station = each.station
    arrival =
      finder.end(each.from_train, Timing { station, event: :arrival, visit: each.from_visit })
    departure =
      finder.end(each.to_train, Timing { station, event: :departure, visit: each.to_visit })
    links.push(Link { kind: :connection, arrival, departure, min_gap: each.min_gap_seconds })
  }

  for link in links {
    (arrival, departure) = (finder.at(link.arrival), finder.at(link.departure))
    if link.arrival.train == link.departure.train
        or arrival.timing.station != departure.timing.station
        or arrival.planned > departure.planned {
      (from, to) = (timetable.trains[link.arrival.train], timetable.trains[link.departure.train])
      fail invalid("a {link.kind} needs {from.name} to arrive where {to.name} then departs")
    }
  }

  links
}
