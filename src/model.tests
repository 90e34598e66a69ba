// A slow model of "How time is assigned" in README.md, which looks at each second by itself. It
// calls none of the code that it checks.
import graph
import time { Timestamp }
import ./rulings { Ruling }
import ./worlds { World }

// The event of another train that kept this one waiting. `kind` and `reason` are the API's words.
pub data Held { by: Int, kind: Text, track: Text?, reason: Text }

// A lost second. Those that are shown together have one `share`, which is their event and a
// position there. `parent` is the share that they were passed on from, and `origin` is the event
// where it began.
pub data Second {
  share: (Int, Int),
  incident: Int?,
  held: Held?,
  parent: (Int, Int)?,
  ruled: Bool = false,
  moving_off: Bool = false,
  origin: Int? = none,
}

pub data Event {
  train: Text,
  station: Text,
  is_arrival: Bool,
  visit: Int,
  planned: Int,
  actual: Int?,
  platform: Text?,
  line: Text?,
}

type Blame = incident(Int) | held(Held)
data Cover { from: Int, until: Int, blame: Blame, was_due_first: Bool = false }

fn Cover.is_late_train(self) -> Bool { @blame is :held(held) and held.reason == "late_train" }

// `lost` has the seconds that were lost at each arrival and departure, from the oldest.
// `behind` has the late train that each was lost behind, before rulings and without moving off, and
// the position in that train's history of the second that it stands for.
// `dropped` has each wait that closed a ring, as the event that waited and the one that it awaited.
pub data Model {
  world: World,
  events: List<Event>,
  lost: List<List<Second>>,
  behind: List<List<(Text, Int)?>>,
  dropped: List<(Int, Int)> = [],
}

pub fn Model.new(world: World) -> Model {
  events = events_of(world)
  (lost, behind) = (events.map(_ => List<Second>()), events.map(_ => List<(Text, Int)?>()))
  var model = Model { world, events, lost, behind }
  in_time_order = model.in_time_order()
  for together in in_time_order.chunks_by(e => events[e].actual else 0) {
    awaited = model.break_rings(together)
    var left = copy together
    while not left.is_empty() {
      next =
        left.find_where(e => not awaited[e].any(it => left.has(it))) else panic("there's a ring")
      model.assign(left.remove(next))
    }
  }

  model
}

// Returns what each event of one second waits for once no ring is left.
fn Model.break_rings(edit self, together: [Int]) -> List<List<Int>> {
  loop {
    awaited = @all().map(e => if together.has(e) {
      @so_far(e).filter(it => it < e) + @holders(e)
    } else {
      List<Int>()
    })

    var closing = List<(Int, Int)>()
    for e in together {
      for by in awaited[e].filter(by => (@events[by].planned, by) > (@events[e].planned, e)) {
        if graph.reachable([by], it => awaited[it]).has(e) { closing.push((e, by)) }
      }
    }

    if closing.is_empty() { return awaited }
    @dropped.append(closing)
  }
}

fn Model.holders(self, e: Int) -> List<Int> {
  @winners(e).filter_map(it => if it.0?.blame is some(:held(held)) { held.by } else { none })
}

fn seconds(at: Timestamp) -> Int { at.moment().seconds() }

fn events_of(world: World) -> List<Event> {
  var events = List<Event>()
  for train in world.timetable.trains {
    for index, call in train.calls {
      for is_arrival in [true, false] {
        planned = seconds((if is_arrival { call.arrives } else { call.departs }) else continue)
        (name, station) = (train.name, call.station)
        visit = 1
          + events.count(it => (it.train, it.station, it.is_arrival) == (name, station, is_arrival))
        report = world.reports.first_where(it => {
          (it.train, it.station, it.event == :arrival) == (name, station, is_arrival)
            and it.visit == visit
        })

        actual = report.map(it => seconds(it.at))
        (platform, line) =
          (call.platform, train.calls[if is_arrival { index - 1 } else { index }].line)
        events.push(Event {
          train: name,
          station,
          is_arrival,
          visit,
          planned,
          actual,
          platform,
          line,
        })
      }
    }
  }

  events
}

fn Model.all(self) -> List<Int> { List.filled_by(@events.size, e => e) }
fn Model.reported(self) -> List<Int> { @all().filter(e => @events[e].actual is not none) }
fn Model.actual(self, e: Int) -> Int { @events[e].actual else panic("it was reported") }
pub fn Model.in_time_order(self) -> List<Int> { @reported().sorted_by(e => @actual(e)) }
pub fn Model.late(self, e: Int) -> Int { max(@actual(e) - @events[e].planned, 0) }
fn Model.of_train(self, name: Str) -> List<Int> { @all().filter(e => @events[e].train == name) }
fn Model.so_far(self, e: Int) -> List<Int> { @of_train(@events[e].train).filter(it => it <= e) }

fn Model.previous(self, e: Int) -> Int? {
  @so_far(e).last_where(it => it < e and @events[it].actual is not none)
}

pub fn Model.due(self, e: Int) -> Int {
  @events[e].planned + (@previous(e).map(it => @late(it)) else 0)
}

pub fn Model.history(self, e: Int) -> List<Second> { @so_far(e).flat_map(it => @lost[it]) }

// Returns the seconds of each share of a loss, as the shares are listed.
pub fn Model.shares(self, e: Int) -> List<List<Second>> {
  List.filled_by(@next_share(e), index => @lost[e].filter(it => it.share.1 == index))
}

fn Model.next_share(self, e: Int) -> Int { @lost[e].map(it => it.share.1 + 1).max() else 0 }

fn Model.assign(edit self, e: Int) {
  var just_before: Second? = none
  for (winner, from, until) in @winners(e) {
    if winner is some(cover) and cover.blame is :held(held) and held.reason == "late_train" {
      for it in @stand_for(e, cover, from, until) { @behind[e].push((@events[held.by].train, it)) }
    } else {
      @behind[e].grow_by(until - from, none)
    }

    // Seconds with no cause count as the last second of a wait does, while its allowance lasts.
    var start = from
    if winner is none and just_before is some(last) and last.held is not none {
      moving_off = Second { ..last, share: (e, @next_share(e)), moving_off: true }
      while start < until and start - from < @world.timetable.move_off_seconds {
        @lost[e].push(@after_ruling(e, moving_off))
        start += 1
      }
    }

    added = @trace(e, winner, start, until)
    for second in added { @lost[e].push(@after_ruling(e, second)) }
    just_before = added.last()
  }
}

// Returns what's behind each second of the lateness that a train brings to this event.
fn Model.carried(self, e: Int) -> List<(Text, Int)?> {
  so_far = @so_far(e).filter(it => it < e).flat_map(it => @behind[it])
  copy so_far.last_items(@due(e) - @events[e].planned)
}

// Returns the positions in a late train's history that the seconds `from..until` of a wait stand
// for.
fn Model.stand_for(self, e: Int, cover: Cover, from: Int, until: Int) -> List<Int> {
  :held(held) = cover.blame else panic("it's a wait")
  left_out = if cover.was_due_first { @carried(e) } else { List<(Text, Int)?>() }
  can_pass = List
    .filled_by(@history(held.by).size, it => it)
    .last_items(@late(held.by))
    .filter(it => not left_out.has((@events[held.by].train, it)))
  List.filled_by(until - from, it => can_pass[can_pass.size - (cover.until - (from + it))])
}

// Returns the ruling on this event, unless it's stale.
pub fn Model.ruling(self, e: Int) -> Ruling? {
  event = @events[e]
  ruling = try @world.rulings
    .filter_map(((train, timing), it) => {
      is_here = (train, timing.station, timing.event == :arrival, Int(timing.visit))
        == (event.train, event.station, event.is_arrival, event.visit)
      if is_here { it } else { none }
    })
    .first()

  now = try event.actual
  if now - @due(e) != ruling.lost_seconds { return none }
  if position(ruling) is some(it) and seconds(@world.incidents[it].started) >= now { return none }
  ruling
}

// An incident's id is "i" and its position.
fn position(ruling: Ruling) -> Int? { (try ruling.incident)[1..].to_int() }

// Takes the next second that's lost at this event, and returns it as any ruling leaves it.
fn Model.after_ruling(self, e: Int, second: Second) -> Second {
  ruling = @ruling(e) else return second
  if ruling.takes is :unexplained and (second.incident is not none or second.parent is not none) {
    return second
  }

  if @lost[e].last() is some(last) and last.ruled { return last }
  share = (e, @next_share(e))
  Second { share, incident: position(ruling), held: none, parent: none, ruled: true, origin: e }
}

// Returns each run of lost seconds, with the cover that gets it.
fn Model.winners(self, e: Int) -> List<(Cover?, Int, Int)> {
  if @events[e].actual is none or @actual(e) <= @due(e) { return [] }
  held = @holds(e).sorted_by(it => -it.until)
  (own, local) = @incidents(e, held)
  var ranked =
    own + held.filter(it => it.is_late_train()) + local + held.filter(it => not it.is_late_train())
  var second = @due(e), runs = List<(Cover?, Int, Int)>()
  while second < @actual(e) {
    // Takes all the seconds in a row that have the same cover.
    start = second
    winner = ranked.find_where(it => it.from <= start < it.until)
    if winner is some(index)
        and edit ranked[index].blame is :held(wait)
        and wait.reason == "if_late" {
      wait.reason = if start > @events[e].planned { "missed_turn" } else { "no_room" }
    }

    while second < @actual(e) and ranked.find_where(it => it.from <= second < it.until) == winner {
      second += 1
    }

    runs.push((winner.map(index => ranked[index]), start, second))
  }

  runs
}

fn Model.trace(self, e: Int, winner: Cover?, from: Int, until: Int) -> List<Second> {
  count = until - from
  next = @next_share(e)
  unexplained = Second { share: (e, next), incident: none, held: none, parent: none, origin: e }
  cover = winner else return List.filled(count, unexplained)
  match cover.blame {
    :incident(incident) => List.filled(count, Second { ..unexplained, incident })
    :held(held) if held.reason == "no_room" => List.filled(count, Second { ..unexplained, held })
    :held(held) if held.reason == "missed_turn" => {
      own = @history(e).last_items(from - @events[e].planned)
      most = own.map(it => own.count(other => other.incident == it.incident)).max() else 0
      main = own.first_where(it => own.count(other => other.incident == it.incident) == most)
        else panic("it was late")
      origins = own.filter(it => it.incident == main.incident).map(it => it.origin)
      counts = origins.map(origin => origins.count(it => it == origin))
      List.filled(count, Second {
        ..unexplained,
        origin: origins[counts.find(counts.max() else 0) else panic("it has the most")],
        incident: main.incident,
        held,
        parent: main.share,
      })
    }
    :held(held) => {
      // The seconds keep their order. Each incident gets one share, which hangs from the oldest of
      // its seconds.
      history = @history(held.by)
      passed = @stand_for(e, cover, from, until).map(it => history[it])
      var seen = List<Int?>()
      passed.map(it => {
        seen.push_unique(it.incident)
        share = (e, next + (seen.find(it.incident) else panic("it's been seen")))
        parent = passed.first_where(oldest => oldest.incident == it.incident)?.share
        Second { share, incident: it.incident, held, parent, origin: it.origin }
      })
    }
  }
}

// Returns the covers of the incidents that name this train, and then of the others.
fn Model.incidents(self, e: Int, held: [Cover]) -> (List<Cover>, List<Cover>) {
  since = @so_far(e).filter(it => it > (@previous(e) else -1))
  is_standing = since.size == 1 and not @events[e].is_arrival
  began = if is_standing {
    @due(e)
  } else {
    @previous(e).map(it => @actual(it)) else @events[since[0]].planned
  }

  var own = List<Cover>(), local = List<Cover>(), used = Set<Int>()
  for names_train in [true, false] {
    for index, incident in @world.incidents {
      applies = since.map(it => @events[it]).any(it => {
        names_stop = incident.station is not none or incident.track is not none
        names_line = incident.track is not none and incident.track == it.line
        due = it.planned + @due(e) - @events[e].planned
        if names_stop and not names_line and (incident.ended.map(seconds) else due + 1) <= due {
          return false
        }

        gone = it.planned + @late(e)
        if names_stop
            and not names_line
            and it.actual is none
            and seconds(incident.started) >= gone {
          return false
        }

        (incident.train else it.train) == it.train
          and (incident.station else it.station) == it.station
          and (incident.track is none or [it.platform, it.line].has(incident.track))
      })

      if not applies or names_train == (incident.train is none) { continue }
      var in_force = List<Int>()
      for second in began..@actual(e) {
        if seconds(incident.started) <= second < (incident.ended.map(seconds) else second + 1) {
          in_force.push(second)
        }
      }

      if not is_standing { in_force.retain(second => not used.has(second)) }
      first = in_force.first() else continue
      used.extend(in_force)
      from = if is_standing { first } else { @actual(e) - used.size }
      cover = Cover { from, until: from + in_force.size, blame: :incident(index) }
      if names_train { own.push(cover) } else { local.push(cover) }
    }
  }

  // A moving train's covers go first if more of the seconds there have no other explanation.
  unheld = List.filled_by(max(@actual(e) - @due(e), 0), i => {
    not held.any(
      it => it.from <= @due(e) + i < it.until
        and it.blame is :held(hold)
        and hold.reason != "no_room"
    )
  })

  go_first = not is_standing
    and unheld.first_items(used.size).count(it => it) > unheld.last_items(used.size).count(it => it)
  back = if go_first { unheld.size - used.size } else { 0 }
  (own.map(it => it.earlier(back)), local.map(it => it.earlier(back)))
}

fn Cover.earlier(self, by: Int) -> Cover { Cover { ..self, from: @from - by, until: @until - by } }

fn Model.holds(self, e: Int) -> List<Cover> {
  (here, timetable) = (@events[e], @world.timetable)
  var covers = List<Cover>()
  for it in timetable.turnarounds.filter(it => it.to_train == here.train and @previous(e) is none) {
    incoming = @of_train(it.from_train)
    by = incoming.last_where(a => @reported().has(a)) else continue
    if @actual(by) > @actual(e) or @dropped.has((e, by)) { continue }
    (arrival, departure) = (@events[incoming[incoming.size - 1]], @events[@so_far(e)[0]])
    arrived = arrival.actual else arrival.planned + @late(by)
    if departure.actual is some(left) and left < arrived { continue }
    wait = arrived + it.min_gap_seconds - departure.planned
    covers.append(@in_turn(e, by, @due(e) + wait, "turnaround", none))
  }

  for it in timetable.connections {
    if here.is_arrival
        or (it.to_train, it.station) != (here.train, here.station)
        or it.to_visit != here.visit {
      continue
    }

    arrivals = @of_train(it.from_train)
      .filter(a => @events[a].is_arrival and @events[a].station == it.station)
    by = arrivals[it.from_visit - 1]
    if @reported().has(by) and @actual(by) <= @actual(e) and not @dropped.has((e, by)) {
      covers.append(@in_turn(e, by, @actual(by) + it.min_gap_seconds, "connection", none))
    }
  }

  for track in [here.platform, here.line] { covers.append(@queue(e, track else continue)) }
  List.filled_by(covers.size, index => @with_reasons(e, covers, index)).flat_map(it => it)
}

// A wait for a vehicle, a connection or a train that was due first has no reason yet.
fn Model.in_turn(self, e: Int, by: Int, freed: Int, kind: Str, track: Text?) -> List<Cover> {
  [hold(@due(e), min(freed, @actual(e)), Held { by, kind, track, reason: "" })]
}

fn Model.in_turn_behind(self, cover: Cover) -> Text? {
  if cover.blame is :held(held) and held.reason == "" { @events[held.by].train } else { none }
}

fn Model.with_reasons(self, e: Int, covers: [Cover], index: Int) -> List<Cover> {
  cover = covers[index]
  other = @in_turn_behind(cover) else return [cover]
  :held(held) = cover.blame else panic("it's a wait")
  end = covers.filter(it => @in_turn_behind(it) == other).map(it => it.until).max()
  ended_last = covers.find_where(it => @in_turn_behind(it) == other and it.until == end) == index
  carried = @carried(e).count(it => it?.0 == other)
  split = cover.until - if ended_last { max(@late(held.by) - carried, 0) } else { 0 }
  [
    Cover {
      ..hold(split, cover.until, Held { ..held, reason: "late_train" }),
      was_due_first: true,
    },
    hold(cover.from, split, Held { ..held, reason: "no_room" }),
  ]
}

fn hold(from: Int, until: Int, held: Held) -> Cover { Cover { from, until, blame: :held(held) } }

// A train comes onto a platform by arriving, and onto a line by departing.
fn Model.came_on(self, e: Int, track: Text) -> Int {
  is_platform = @events[e].platform == track
  @so_far(e).last_where(it => @events[it].is_arrival == is_platform) else e
}

// A vehicle that turns round at a platform has had it since it arrived, unless a train left it
// meanwhile.
fn Model.vehicle_came_on(self, e: Int, track: Text) -> Int {
  if @so_far(e).size > 1 or @events[e].platform != track { return @came_on(e, track) }
  departures =
    @reported().filter(it => @events[it].platform == track and not @events[it].is_arrival)
  arrivals = @world.timetable.turnarounds
    .filter(it => it.to_train == @events[e].train)
    .filter_map(it => @of_train(it.from_train).max())
    .filter(a => @events[a].platform == track and @reported().has(a) and @actual(a) < @actual(e))
    .filter(a => not departures.any(it => @actual(a) < @actual(it) < @actual(e)))
  arrivals.min_by(a => @actual(a)) else e
}

fn Model.queue(self, e: Int, track: Text) -> List<Cover> {
  gap = @world.timetable.tracks.first_where(it => it.name == track)?.min_gap_seconds else 0
  mine = @events[@came_on(e, track)]
  vehicle = @events[@vehicle_came_on(e, track)]
  entered = vehicle.actual else return []
  kind = "train_ahead"
  others = @reported().filter(by => {
    it = @events[by]
    it.train != mine.train
      and not @world.timetable.turnarounds.any(
        turn => (turn.from_train, turn.to_train) == (it.train, mine.train)
      )
      and it.station == @events[e].station
      and [it.platform, it.line].has(track)
  })

  var covers = List<Cover>()
  for by in others.sorted_by(by => @actual(by)).reversed() {
    theirs = @events[@vehicle_came_on(by, track)]
    taken = theirs.actual else @actual(by)
    joins = @world.timetable.turnarounds.any(
      turn => (turn.from_train, turn.to_train) == (mine.train, @events[by].train)
    )
    seen = if @actual(by) == entered and entered == @actual(e) and not joins {
      taken
    } else {
      @events[@came_on(by, track)].actual else @actual(by)
    }

    if seen >= entered or @actual(by) > @actual(e) or @dropped.has((e, by)) { continue }
    hands_over = gap == 0
      and @so_far(e).size == 1
      and mine.platform == track
      and theirs.is_arrival
      and theirs.planned == mine.planned
    if theirs.planned <= vehicle.planned and not hands_over {
      return covers + @in_turn(e, by, @actual(by) + gap, kind, track)
    }

    until = min(@actual(by) + gap, @actual(e))
    var late_onto_track = max(taken - theirs.planned, 0)
    if theirs.train != @events[by].train {
      // Only the lateness that its arrival forced on its next run was brought to the platform.
      overruns = @world.timetable.turnarounds
        .filter(it => (it.from_train, it.to_train) == (theirs.train, @events[by].train))
        .map(it => taken + it.min_gap_seconds - @events[by].planned)
      late_onto_track = min(max(overruns.max() else 0, 0), late_onto_track)
    }

    lost_on_track = if taken == @actual(by) { 0 } else { max(@late(by) - late_onto_track, 0) }
    split = max(until - lost_on_track, taken)
    var reason = if mine.planned < taken { "missed_turn" } else { "no_room" }
    if hands_over and mine.planned == taken { reason = "if_late" }
    covers.push(hold(split, until, Held { by, kind, track, reason: "late_train" }))
    covers.push(hold(taken, split, Held { by, kind, track, reason }))
  }

  covers
}
