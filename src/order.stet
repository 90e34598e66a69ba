// The order in which a day's points are traced, so that each comes after all that it waited for.
// Time settles that, except within one second, where the waits may even form a ring.
import graph { Graph }
import ./causes { Evidence, Span }
import ./day { Day }
import ./traffic { Dropped }
import ./waited { Waited }

// Points of one second go by their turns. The `dropped` waits would have made any order impossible.
pub type Order { turns: List<u32>, pub readonly dropped: Dropped }

pub spec fn Order.turn(self, point: Int) -> Int { @turns.get(point) else 0 }

pub spec fn Order.precedes(self, day: Day, one: Int, other: Int) -> Bool {
  first = day.points.get(one)?.actual else return false
  second = day.points.get(other)?.actual else return false
  first < second
    or (first == second
      and (@turn(one) < @turn(other) or (@turn(one) == @turn(other) and one < other)))
}

// Whether whatever held the train for this piece of a loss comes before it.
pub spec fn Order.allows(self, day: Day, point: Int, piece: Span) -> Bool {
  if piece.cause is :held(hold) { @precedes(day, hold.by, point) } else { true }
}

// Whether it keeps each train's own points in order.
pub spec fn Order.is_for(self, day: Day) -> Bool {
  @turns.size == day.points.size and every point, here in day.points, earlier in here.first..point {
    @turns[earlier] <= @turns[point]
  }
}

// A loss's holds depend on its train's earlier losses, so this goes a second at a time, through the
// trains that could be in a ring.
pub fn Order.new(day: Day, evidence: Evidence) -> Order {
  proved require evidence.is_for(day)
  claim result.is_for(day)

  tied = evidence.traffic.tied(day).keys().filter(point => day.newly_lost(point) > 0)
  trains = Set.of(tied.map(point => day.points[point].first))
  losses = day.losses().filter(point => trains.has(day.points[point].first))
  var awaited = Map<Size, List<Size>>(), waited = Waited(day), dropped = Dropped()
  for together in losses.chunks_by(point => day.reported(point)) {
    for index, pieces in break_rings(day, together, evidence, waited, edit dropped) {
      awaited[together[index]] = pieces.filter_map(piece => piece.held_by())
      waited.add(day, together[index], waited.pick(day, together[index], pieces))
    }
  }

  // Each point's turn is after those that it waits for.
  checked(day, waits(day, awaited).strongly_connected_components().labels, dropped)
}

// Breaks each ring among one second's losses, by dropping its waits for events that were planned
// later. Their seconds go to other causes, which may form another ring, so it then looks again.
// Returns the pieces of each loss once none is left.
fn break_rings(
  day: Day,
  losses: [Size],
  evidence: Evidence,
  waited: Waited,
  edit dropped: Dropped,
) -> List<List<Span>> {
  proved require evidence.is_for(day)
  claim result.size == losses.size and every index, pieces in result, piece in pieces {
    piece.from < piece.until and piece.is_fair(day, losses[index])
  }

  // A train can only lose time at its first report in a second, so its others there wait for that.
  now = day.reported(losses[0])
  by_train = Map.of_pairs(List.filled_by(losses.size, it => (day.points[losses[it]].first, it)))
  var explained = losses.map(point => evidence.explain(day, point, waited, dropped))
  loop {
    // Each is an event of this second, and the position of its train's loss.
    awaited = explained.map(pieces => pieces.filter_map(piece => {
      by = try piece.held_by()
      if day.reported(by) == now { (by, try by_train.get(day.points[by].first)) } else { none }
    }))

    edges = Graph.of_lists(awaited.map(holders => holders.map(holder => Int(holder.1))))
    rings = edges.strongly_connected_components().labels
    var is_settled = true
    for index, point in losses {
      closing = awaited[index].filter(((by, loss)) => {
        rings[loss] == rings[index] and is_planned_later(day, by, point)
      })

      if closing.is_empty() { continue }
      for (by, _) in closing { dropped.add((point, by)) }
      explained[index] = evidence.explain(day, point, waited, dropped)
      is_settled = false
    }

    if is_settled { return explained }
  }
}

// Each point waits for its train's point before, and for those that held it.
fn waits(day: Day, awaited: Map<Size, List<Size>>) -> Graph {
  Graph.filled_by(day.points.size, (edges, point) => {
    if point > day.points[point].first { edges.add(point - 1) }
    if awaited.get(point) is some(holders) {
      for by in holders { edges.add(by) }
    }
  })
}

// A train's own points are in this order too, so every ring has a wait that goes against it.
fn is_planned_later(day: Day, one: Size, other: Size) -> Bool {
  (day.points[one].at.planned, one) > (day.points[other].at.planned, other)
}

// The graph's order isn't proved, so this and `check_allows` test what the proofs need of it.
fn checked(day: Day, take turns: List<u32>, take dropped: Dropped) -> Order {
  proved require turns.size == day.points.size
  claim result.is_for(day)

  for point, here in day.points {
    if point > here.first and turns[point - 1] > turns[point] {
      panic("a point waits for its train's point before")
    }
  }

  Order { turns, dropped }
}

pub fn Order.check_allows(self, day: Day, point: Size, pieces: [Span]) {
  claim every piece in pieces { @allows(day, point, piece) }

  for piece in pieces {
    by = piece.held_by() else continue
    if (day.reported(by), @turns[by]) >= (day.reported(point), @turns[point]) {
      panic("no wait leads back to itself")
    }
  }
}

// Returns the points where time was lost, in this order.
pub fn Order.losses(self, day: Day) -> List<Size> {
  claim every point in 0..day.points.size { result.has(point) == (day.growth(point) > 0) }
  claim every point in result { point < day.points.size }
  claim every later in 0..result.size, earlier in 0..later {
    @precedes(day, result[earlier], result[later])
  }

  var losses = day.losses()
  losses.sort_by(point => (day.reported(point), @turns[point], point))
  losses
}
