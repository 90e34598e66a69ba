// A slow model of "How time is assigned" in README.md, which looks at each second by itself. It
// calls none of the code that it checks.
import time { Timestamp }
import ./worlds { World }

// A lost second: the incident that it began with, and the event of another train that held it.
pub data Second { incident: Int?, held_by: Int? }

data Event {
  train: Text,
  station: Text,
  is_arrival: Bool,
  visit: Int,
  planned: Int,
  actual: Int?,
  platform: Text?,
  line: Text?,
}

type Blame = incident(Int) | late(by: Int, until: Int) | missed_turn(by: Int) | no_room(by: Int)
data Cover { from: Int, until: Int, blame: Blame }

type Model { world: World, events: List<Event>, lost: List<List<Second>> }

// Returns the seconds that were lost at each arrival and departure, in the timetable's order.
pub fn lost_seconds(world: World) -> List<List<Second>> {
  events = events_of(world)
  var model = Model { world, events, lost: List.filled(events.size, List<Second>()) }
  for e in model.reported().sorted_by(e => model.actual(e)) { model.assign(e) }
  model.lost
}

fn seconds(at: Timestamp) -> Int { at.moment().seconds() }

fn events_of(world: World) -> List<Event> {
  var events = List<Event>()
  for train in world.timetable.trains {
    for index, call in train.calls {
      for is_arrival in [true, false] {
        planned = seconds((if is_arrival { call.arrives } else { call.departs }) else continue)
        (name, station) = (train.name, call.station)
        visit = 1
          + events.count(it => (it.train, it.station, it.is_arrival) == (name, station, is_arrival))
        report = world.reports.first_where(it => {
          (it.train, it.station, it.event == :arrival) == (name, station, is_arrival)
            and it.visit == visit
        })

        actual = report.map(it => seconds(it.at))
        (platform, line) =
          (call.platform, train.calls[if is_arrival { index - 1 } else { index }].line)
        events.push(Event {
          train: name,
          station,
          is_arrival,
          visit,
          planned,
          actual,
          platform,
          line,
        })
      }
    }
  }

  events
}

fn Model.all(self) -> List<Int> { List.filled_by(@events.size, e => e) }
fn Model.reported(self) -> List<Int> { @all().filter(e => @events[e].actual is not none) }
fn Model.actual(self, e: Int) -> Int { @events[e].actual else panic("it was reported") }
fn Model.late(self, e: Int) -> Int { max(@actual(e) - @events[e].planned, 0) }
fn Model.of_train(self, name: Str) -> List<Int> { @all().filter(e => @events[e].train == name) }
fn Model.so_far(self, e: Int) -> List<Int> { @of_train(@events[e].train).filter(it => it <= e) }

fn Model.previous(self, e: Int) -> Int? {
  @so_far(e).last_where(it => it < e and @events[it].actual is not none)
}

fn Model.due(self, e: Int) -> Int {
  @events[e].planned + (@previous(e).map(it => @late(it)) else 0)
}

fn Model.history(self, e: Int) -> List<Second> { @so_far(e).flat_map(it => @lost[it]) }

fn Model.assign(edit self, e: Int) {
  held = @holds(e).sorted_by(it => -it.until)
  (own, local) = @incidents(e)
  ranked = own
    + held.filter(it => it.blame is :late(_, _))
    + local
    + held.filter(it => it.blame is not :late(_, _))
  var second = @due(e)
  while second < @actual(e) {
    // Takes all the seconds in a row that have the same cover.
    start = second
    winner = ranked.find_where(it => it.from <= start < it.until)
    while second < @actual(e) and ranked.find_where(it => it.from <= second < it.until) == winner {
      second += 1
    }

    added = @trace(e, winner.map(index => ranked[index].blame), start, second)
    @lost[e].append(added)
  }
}

fn Model.trace(self, e: Int, blame: Blame?, from: Int, until: Int) -> List<Second> {
  count = until - from
  match blame {
    none => List.filled(count, Second { incident: none, held_by: none })
    some(:incident(incident)) => List.filled(count, Second { incident, held_by: none })
    some(:no_room(by)) => List.filled(count, Second { incident: none, held_by: by })
    some(:missed_turn(by)) => {
      own = @history(e).last_items(from - @events[e].planned).map(it => it.incident)
      most = own.map(it => own.count(other => other == it)).max() else 0
      incident =
        own[own.find_where(it => own.count(other => other == it) == most) else panic("it was late")]
      List.filled(count, Second { incident, held_by: by })
    }
    some(:late(by, released)) => {
      passed = @history(by).last_items(released - from)[..count].map(it => it.incident)
      passed
        .sorted_by(it => passed.find(it) else 0)
        .map(incident => Second { incident, held_by: by })
    }
  }
}

// Returns the covers of the incidents that name this train, and then of the others.
fn Model.incidents(self, e: Int) -> (List<Cover>, List<Cover>) {
  since = @so_far(e).filter(it => it > (@previous(e) else -1))
  is_standing = since.size == 1 and not @events[e].is_arrival
  began = if is_standing {
    @due(e)
  } else {
    @previous(e).map(it => @actual(it)) else @events[since[0]].planned
  }

  var own = List<Cover>(), local = List<Cover>(), used = 0
  for names_train in [true, false] {
    for index, incident in @world.incidents {
      applies = since.map(it => @events[it]).any(it => {
        (incident.train else it.train) == it.train
          and (incident.station else it.station) == it.station
          and (incident.track is none or [it.platform, it.line].has(incident.track))
      })

      if not applies or names_train == (incident.train is none) { continue }
      var in_force = List<Int>()
      for second in began..@actual(e) {
        if seconds(incident.started) <= second < (incident.ended.map(seconds) else second + 1) {
          in_force.push(second)
        }
      }

      first = in_force.first() else continue
      used += in_force.size
      from = if is_standing { first } else { @actual(e) - used }
      cover = Cover { from, until: from + in_force.size, blame: :incident(index) }
      if names_train { own.push(cover) } else { local.push(cover) }
    }
  }

  (own, local)
}

fn Model.holds(self, e: Int) -> List<Cover> {
  (here, timetable) = (@events[e], @world.timetable)
  var awaited = List<(Int, Int)>()
  for it in timetable.turnarounds.filter(it => it.to_train == here.train and @so_far(e).size == 1) {
    awaited.push((@of_train(it.from_train).max() else panic("it runs"), it.min_gap_seconds))
  }

  for it in timetable.connections {
    if here.is_arrival
        or (it.to_train, it.station) != (here.train, here.station)
        or it.to_visit != here.visit {
      continue
    }

    arrivals = @of_train(it.from_train)
      .filter(a => @events[a].is_arrival and @events[a].station == it.station)
    awaited.push((arrivals[it.from_visit - 1], it.min_gap_seconds))
  }

  var covers = List<Cover>()
  for (by, gap) in awaited {
    if @reported().has(by) and @actual(by) < @actual(e) { covers.append(@in_turn(e, by, gap)) }
  }

  for track in [here.platform, here.line] { covers.append(@queue(e, track else continue)) }
  covers
}

fn Model.in_turn(self, e: Int, by: Int, gap: Int) -> List<Cover> {
  until = min(@actual(by) + gap, @actual(e))
  [
    Cover { from: until - @late(by), until, blame: :late(by, until) },
    Cover { from: @due(e), until: until - @late(by), blame: :no_room(by) },
  ]
}

// A train comes onto a platform by arriving, and onto a line by departing.
fn Model.came_on(self, e: Int, track: Text) -> Int {
  is_platform = @events[e].platform == track
  @so_far(e).last_where(it => @events[it].is_arrival == is_platform) else e
}

fn Model.queue(self, e: Int, track: Text) -> List<Cover> {
  gap = @world.timetable.tracks.first_where(it => it.name == track)?.min_gap_seconds else 0
  mine = @events[@came_on(e, track)]
  entered = mine.actual else return []
  others = @reported().filter(by => {
    it = @events[by]
    it.train != mine.train
      and it.station == @events[e].station
      and [it.platform, it.line].has(track)
  })

  var covers = List<Cover>()
  for by in others.sorted_by(by => @actual(by)).reversed() {
    theirs = @events[@came_on(by, track)]
    taken = theirs.actual else @actual(by)
    if taken >= entered or @actual(by) >= @actual(e) { continue }
    if theirs.planned <= mine.planned { return covers + @in_turn(e, by, gap) }

    until = min(@actual(by) + gap, @actual(e))
    lost_on_track = if taken == @actual(by) { 0 } else { @lost[by].size }
    split = max(until - lost_on_track, taken)
    covers.push(Cover { from: split, until, blame: :late(by, until) })
    covers.push(Cover {
      from: taken,
      until: split,
      blame: if mine.planned < taken { :missed_turn(by) } else { :no_room(by) },
    })
  }

  covers
}
