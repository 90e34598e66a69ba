// Follows each unexplained second back to the loss where it began, which is its origin. A trace
// can't say that by itself, since it puts all the unexplained seconds of a hold in one share.
import ./day { Day }
import ./loss { Share, Source }
import ./ropes { Rope, Ropes, empty }
import ./trace { Trace }

// `seconds` and `trains` count all that began at the point, wherever it was lost.
pub data Origin { point: Size, seconds: Int, direct_seconds: Int, trains: Int }

// Of a train's unexplained seconds `from..until`, `origin` had at least `by` more than any other.
data Lead { origin: Size, by: Int, from: Int, until: Int }

// Here a train is given by its first point.
type Origins {
  ropes: Ropes,
  by_train: Map<Size, Rope>,  // All of its unexplained seconds, from the oldest.
  leads: Map<Size, Lead>,     // By train, as its last missed turn left it.
  counts: List<Int>,          // By origin. They're 0 except during `count_lead`.
}

fn Origins.new(day: Day, trace: Trace) -> Origins {
  var origins = Origins {
    ropes: Ropes(),
    by_train: Map(),
    leads: Map(),
    counts: List.filled(day.points.size, 0),
  }

  for point in trace.order.losses(day) {
    train = day.points[point].first
    loss = trace.losses[point]
    for index, share in loss.shares {
      if share.incident is not none { continue }
      added = origins.rope_for(day, point, share, loss.sources.filter(each => each.share == index))
      edit rope = origins.by_train.get_or_insert(train, empty)
      rope = origins.ropes.join(rope, added)
    }
  }

  origins
}

fn Origins.rope_of(self, train: Size) -> Rope {
  @by_train.get(train) else panic("this is only asked of a train whose loss has been reached")
}

// Returns the origins of an unexplained share's seconds.
fn Origins.rope_for(edit self, day: Day, point: Size, share: Share, sources: [Source]) -> Rope {
  parent = share.parent else return @ropes.run(point, share.seconds)
  train = day.points[point].first
  if share.hold?.reason == :missed_turn {
    // Moving off gets the same origin as its missed turn, which has only added to that one's lead.
    if not share.moving_off { @update_lead(train, sources[0]) }
    @ropes.run(@add_to_lead(train, share.seconds), share.seconds)
  } else if share.moving_off {
    @ropes.run(@ropes.last_origin(@rope_of(train)), share.seconds)
  } else {
    late = @rope_of(day.points[parent.point].first)
    var rope = empty
    for each in sources {
      rope = @ropes.join(rope, @ropes.slice(late, each.from, each.until))
    }

    rope
  }
}

// Finds which origin leads among the unexplained seconds of a train's own lateness.
fn Origins.update_lead(edit self, train: Size, lateness: Source) {
  Source { from, until, .. } = lateness

  // A train may miss many turns with many origins behind it, so they're only counted again if the
  // lead could have been lost. Each second that it has shed or added since takes 1 off at most.
  kept = @leads.get(train).map(last => {
    Lead {
      origin: last.origin,
      by: last.by - (from - last.from) - (until - last.until),
      from,
      until,
    }
  })

  @leads[train] = if kept is some(still) and still.by > 0 {
    still
  } else {
    @count_lead(train, from)
  }
}

// Gives the train's next seconds to the origin that leads, and returns that.
fn Origins.add_to_lead(edit self, train: Size, seconds: Int) -> Size {
  edit lead = @leads.get(train) else panic("a missed turn has found its train's lead")
  lead.by += seconds
  lead.until += seconds
  lead.origin
}

// Finds the origin that has the most of the train's seconds from `from` on, or the oldest of those.
fn Origins.count_lead(edit self, train: Size, from: Int) -> Lead {
  rope = @rope_of(train)
  var oldest_first = List<Size>()
  @ropes.visit_from(rope, from, (origin, seconds) => {
    if @counts[origin] == 0 { oldest_first.push(origin) }
    @counts[origin] += seconds
  })

  leader = oldest_first.max_by(origin => @counts[origin]) else panic("a late train lost something")
  most = replace(edit @counts[leader], 0)
  var next_most = 0
  for origin in oldest_first { next_most = max(next_most, replace(edit @counts[origin], 0)) }
  Lead { origin: leader, by: most - next_most, from, until: @ropes.seconds(rope) }
}

// `seconds` and `count` are for all the origins, even those that aren't listed.
pub data Costliest { seconds: Int, count: Int, origins: List<Origin> }

// Lists up to `limit` origins, from the costliest. Ties are in the order of the day's losses.
pub fn costliest(day: Day, trace: Trace, limit: Size) -> Costliest {
  claim result.origins.size == min(limit, result.count)
  claim every later in 0..result.origins.size, earlier in 0..later {
    result.origins[earlier].seconds >= result.origins[later].seconds
  }

  Origins { ropes, by_train, .. } = Origins(day, trace)
  of_trains = by_train.values()
  seconds = ropes.seconds_by_origin(of_trains, day.points.size)
  var points = day.losses().filter(point => seconds[point] > 0)
  points.sort_by(point => -seconds[point])
  listed = points.first_items(limit)
  trains = ropes.count_with(of_trains, listed, day.points.size)
  Costliest {
    seconds: points.sum(point => seconds[point]),
    count: points.size,
    origins: List.filled_by(listed.size, index => {
      point = listed[index]
      direct_seconds =
        trace.losses[point].shares.sum(it => if it.begins_unexplained() { it.seconds } else { 0 })
      Origin { point, seconds: seconds[point], direct_seconds, trains: trains[index] }
    }),
  }
}
