// Follows each unexplained second back to the loss where it began, which is its origin. A trace
// can't say that by itself, since it puts all the unexplained seconds of a hold in one share.
import ./day { Day }
import ./ropes { Rope, Ropes, empty }
import ./trace { Resumed, Share, ShareId, Trace }

// `seconds` and `trains` count all that began at the point, wherever it was lost.
pub data Origin { point: Size, seconds: Int, direct_seconds: Int, trains: Int }

// Of a train's unexplained seconds `from..until`, `origin` had at least `by` more than any other.
data Lead { origin: Size, by: Int, from: Int, until: Int }

// Here a train is given by its first point.
type Origins {
  ropes: Ropes,
  by_train: Map<Size, Rope>,  // All of its unexplained seconds, from the oldest.
  starts: List<List<Int>>,    // By point and share, how many of those came before that share.
  leads: Map<Size, Lead>,     // By train, as its last missed turn left it.
  counts: List<Int>,          // By origin. They're 0 except during `count_lead`.
}

fn Origins.new(day: Day, trace: Trace) -> Origins {
  var origins = Origins {
    ropes: Ropes(),
    by_train: Map(),
    starts: List.filled(day.points.size, List<Int>()),
    leads: Map(),
    counts: List.filled(day.points.size, 0),
  }

  for point in trace.order.losses(day) {
    train = day.points[point].first
    for index, share in trace.shares[point] {
      before = origins.by_train.get_or_insert(train, empty)
      origins.starts[point].push(origins.ropes.seconds(before))
      if share.incident is not none { continue }
      resumed = trace.resumed[point].filter(each => each.share == index)
      added = origins.rope_for(day, point, share, resumed)
      origins.by_train[train] = origins.ropes.join(before, added)
    }
  }

  origins
}

fn Origins.rope_of(self, train: Size) -> Rope {
  @by_train.get(train) else panic("this is only asked of a train whose loss has been reached")
}

// Returns how many of its train's unexplained seconds came before this one of a share's.
fn Origins.position(self, id: ShareId, offset: Int) -> Int { @starts[id.point][id.index] + offset }

// Returns the origins of an unexplained share's seconds.
fn Origins.rope_for(edit self, day: Day, point: Size, share: Share, resumed: [Resumed]) -> Rope {
  parent = share.parent else return @ropes.run(point, share.seconds)
  late_train = day.points[parent.point].first
  from = @position(parent, share.parent_offset)
  if share.hold?.reason == :missed_turn {
    // Moving off gets the same origin as its missed turn, which has only added to that one's lead.
    @ropes.run(@charge_missed_turn(late_train, from, share.seconds), share.seconds)
  } else if share.moving_off {
    @ropes.run(@ropes.last_origin(@rope_of(day.points[point].first)), share.seconds)
  } else {
    late = @rope_of(late_train)
    var rope = @ropes.slice(late, from, from + share.seconds - resumed.sum(each => each.seconds))
    for each in resumed {
      start = @position(each.parent, each.parent_offset)
      rope = @ropes.join(rope, @ropes.slice(late, start, start + each.seconds))
    }

    rope
  }
}

// Returns the origin that gets a missed turn. The train's lateness has its unexplained seconds from
// `from` on.
fn Origins.charge_missed_turn(edit self, train: Size, from: Int, seconds: Int) -> Size {
  until = @ropes.seconds(@rope_of(train))

  // A train may miss many turns with many origins behind it, so they're only counted again if the
  // lead could have been lost. Each second that it has shed or added since takes 1 off at most.
  kept = @leads.get(train).map(last => {
    Lead {
      origin: last.origin,
      by: last.by - (from - last.from) - (until - last.until),
      from,
      until,
    }
  })

  lead = if kept is some(still) and still.by > 0 { still } else { @count_lead(train, from) }
  @leads[train] = Lead { ..lead, by: lead.by + seconds, until: until + seconds }
  lead.origin
}

// Finds the origin that has the most of the train's seconds from `from` on, or the oldest of those.
fn Origins.count_lead(edit self, train: Size, from: Int) -> Lead {
  rope = @rope_of(train)
  var oldest_first = List<Size>()
  @ropes.visit_from(rope, from, (origin, seconds) => {
    if @counts[origin] == 0 { oldest_first.push(origin) }
    @counts[origin] += seconds
  })

  leader = oldest_first.max_by(origin => @counts[origin]) else panic("a late train lost something")
  most = replace(edit @counts[leader], 0)
  var next_most = 0
  for origin in oldest_first { next_most = max(next_most, replace(edit @counts[origin], 0)) }
  Lead { origin: leader, by: most - next_most, from, until: @ropes.seconds(rope) }
}

// `seconds` and `count` are for all the origins, even those that aren't listed.
pub data Costliest { seconds: Int, count: Int, origins: List<Origin> }

// Lists up to `limit` origins, from the costliest. Ties are in the order of the day's losses.
pub fn costliest(day: Day, trace: Trace, limit: Size) -> Costliest {
  claim result.origins.size == min(limit, result.count)
  claim every later in 0..result.origins.size, earlier in 0..later {
    result.origins[earlier].seconds >= result.origins[later].seconds
  }

  Origins { ropes, by_train, .. } = Origins(day, trace)
  of_trains = by_train.values()
  seconds = ropes.seconds_by_origin(of_trains, day.points.size)
  var points = day.losses().filter(point => seconds[point] > 0)
  points.sort_by(point => -seconds[point])
  listed = points.first_items(limit)
  trains = ropes.count_with(of_trains, listed, day.points.size)
  Costliest {
    seconds: points.sum(point => seconds[point]),
    count: points.size,
    origins: List.filled_by(listed.size, index => {
      point = listed[index]
      direct_seconds =
        trace.shares[point].sum(it => if it.begins_unexplained() { it.seconds } else { 0 })
      Origin { point, seconds: seconds[point], direct_seconds, trains: trains[index] }
    }),
  }
}
