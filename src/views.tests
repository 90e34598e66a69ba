import ./model { Model, Second }
import ./samples
import ./worlds { before_and_after_rulings }

expect [0, 2, 3, 59, 90].map(seconds => "{minutes(seconds)}") == ["0.0", "0.0", "0.1", "1.0", "1.5"]

// The rest compares all that a manager is shown of a day with the slow model's seconds.
fn for_many_days(seed: u32, check: fn(Day, Model)) {
  for offset in 0..5 {
    for world in before_and_after_rulings(u64(seed) * 5 + u64(offset)) {
      check(world.day(), Model(world))
    }
  }
}

fn expected_point(event: model.Event) -> format.Flat<PointView> {
  format.Flat(PointView {
    train: event.train,
    station: event.station,
    event: if event.is_arrival { :arrival } else { :departure },
    visit: event.visit,
    planned: timestamp(event.planned),
    actual: timestamp(event.actual else panic("it lost time, so it was reported")),
  })
}

fn expected_hold(slow: Model, second: Second) -> HoldView? {
  held = try second.held
  (kind, reason) = (try HoldKind.from_name(held.kind), try Reason.from_name(held.reason))
  HoldView { train: slow.events[held.by].train, kind, track: held.track, reason }
}

test "the losses are the slow model's" (seed: u32) {
  for_many_days(seed, (day, slow) => {
    trace = Trace(day)
    expect day.losses().map(point => loss_view(day, trace, point))
      == slow.in_time_order().filter(e => not slow.lost[e].is_empty()).map(e => LossView {
        point: expected_point(slow.events[e]),
        carried_seconds: slow.due(e) - slow.events[e].planned,
        lost_seconds: slow.lost[e].size,
        shares: slow.shares(e).map(run => ShareView {
          seconds: run.size,
          incident: run[0].incident.map(index => "i{index}"),
          held_by: expected_hold(slow, run[0]),
          ruled: run[0].ruled,
          moving_off: run[0].moving_off,
        }),
      })
  })
}

fn seconds_of(slow: Model, incident: Int?) -> List<Second> {
  in_shares = slow.in_time_order().flat_map(e => slow.shares(e)).flat_map(it => it)
  in_shares.filter(it => it.incident == incident)
}

fn expected_minutes(seconds: Int) -> Minutes {
  Minutes.units(seconds.mul_div(10, 60, :half_up) else panic("it's small"))
}

fn expected_total(slow: Model, incident: Int?) -> TotalView {
  all = seconds_of(slow, incident)
  TotalView {
    minutes: expected_minutes(all.size),
    seconds: all.size,
    direct_seconds: all.count(it => it.parent is none),
    ruled_seconds: all.count(it => it.ruled),
    knock_on_seconds: all.count(it => it.parent is not none),
    trains: Set.of(all.map(it => slow.events[it.share.0].train)).size,
  }
}

fn expected_cost(slow: Model, incident: Int) -> IncidentCost {
  title = slow.world.incidents[incident].title
  IncidentCost { id: "i{incident}", title, total: format.Flat(expected_total(slow, incident)) }
}

test "the summary is the slow model's" (seed: u32) {
  for_many_days(seed, (day, slow) => {
    shown = summary(samples.today, day)
    costs = List.filled_by(slow.world.incidents.size, index => expected_cost(slow, index))
    expect shown.incidents == costs.sorted_by(each => -each.total.value.seconds)
    expect shown.unexplained == expected_total(slow, none)
    expect shown.lost_seconds == slow.lost.sum(seconds => seconds.size)
    expect shown.day == samples.today and shown.lost_minutes == expected_minutes(shown.lost_seconds)
    expect shown.planned_events == slow.events.size
    expect shown.reported_events == slow.world.reports.size
  })
}

// Adds a node for each share that hangs from `above`, each followed by all that's below it.
fn add_branches(
  edit nodes: List<NodeView>,
  slow: Model,
  seconds: [Second],
  above: (Int, Int)?,
  depth: Int,
) {
  parent: Int? = if above is none { none } else { nodes.size - 1 }
  for run in seconds.filter(it => it.parent == above).chunks_by(it => it.share) {
    id = nodes.size
    (point, held_by) = (expected_point(slow.events[run[0].share.0]), expected_hold(slow, run[0]))
    nodes.push(NodeView {
      id,
      parent,
      depth,
      point,
      held_by,
      ruled: run[0].ruled,
      moving_off: run[0].moving_off,
      seconds: run.size,
      branch_seconds: 0,
    })

    add_branches(edit nodes, slow, seconds, run[0].share, depth + 1)
    nodes[id].branch_seconds = nodes[id..].sum(node => node.seconds)
  }
}

test "each tree is the slow model's" (seed: u32) {
  for_many_days(seed, (day, slow) => {
    for incident in 0..day.incidents.size {
      var nodes = List<NodeView>()
      add_branches(edit nodes, slow, seconds_of(slow, incident), none, 0)
      expect tree_view(day, incident)
        == TreeView { cost: format.Flat(expected_cost(slow, incident)), nodes }
    }
  })
}
