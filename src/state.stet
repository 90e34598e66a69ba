// The stored data, and the rules that it follows. It grows with every service day, so it's kept on
// disk.
import time { Date }
import server/saved_state { Tx }
import server/store
import ./day { Day }
import ./incident { Identified, Incident }
import ./refusal { conflict, invalid }
import ./reports { Report, Run }
import ./roles { Role }
import ./rulings { Ruling, Rulings, max_rulings }
import ./times { second_of }
import ./timetable {
  Allowance, Call, Connection, Event, Name, Timetable, Timing, Track, Train, Turnaround,
  has_unique_names,
}

// A timetable without its trains, which have a row each.
pub data Plan {
  tracks: List<Track>,
  connections: List<Connection>,
  turnarounds: List<Turnaround>,
  move_off_seconds: Allowance = 0,
}

// Its number tells it from an earlier withdrawal of the same report.
data Withdrawal { number: Int, day: Date, train: Text, timing: Timing }

// A day, a train, and its timing's station, event and visit.
type RulingKey = (Date, Text, Text, Text, Int)

fn ruling_key(day: Date, train: Str, timing: Timing) -> RulingKey {
  (day, train, timing.station, timing.event.name, timing.visit)
}

data RulingIndexes { incident: store.Index<(Date, Text)> }

RulingIndexes is store.Indexes<RulingKey, Ruling> {
  fn add_keys(edit self, key: RulingKey, ruling: Ruling) {
    if ruling.incident is some(id) { @incident.add((key.0, id)) }
  }
}

pub type State {
  pub plans: store.Table<Date, Plan, store.OnDisk> = store.Table(),

  // Each train's calls, by its day and name.
  pub trains: store.Table<(Date, Text), List<Call>, store.OnDisk> = store.Table(),

  // By day and train. A train that has no reports has no row.
  pub runs: store.Table<(Date, Text), Run, store.OnDisk> = store.Table(),

  // By day and id.
  pub incidents: store.Table<(Date, Text), Incident, store.OnDisk> = store.Table(),

  // Only `rule` and `withdraw_ruling` change these. They stay whatever becomes of their events.
  rulings: store.Table<RulingKey, Ruling, store.OnDisk, RulingIndexes> = store.Table(),

  // Only `withdraw` sets this. It's how the rules tell a report that's withdrawn from one that's
  // lost.
  last_withdrawal: Withdrawal? = none,
}

pub State is store.Tables

pub const database = saved_state.Database<State>.new()

pub State is saved_state.Stored {
  // This runs after every change, whichever route made it. If a rule is broken, nothing is saved.
  fn rules(before: State, after: State, edit tx: Tx) {
    // A new table won't compile until it's listed here.
    State { plans, trains, runs, incidents, rulings, last_withdrawal } = after

    is_planner = tx.role == Role.planner.number
    by_planner = plans.all_changes(before.plans, (_, _, _) => is_planner)
      and trains.all_changes(before.trains, (_, _, _) => is_planner)
    kept_by_planner = tx.keeps_rule("only a planner changes the timetable", by_planner)
    proved require kept_by_planner

    is_trackside = tx.role == Role.trackside.number
    by_trackside = runs.all_changes(before.runs, (_, _, _) => is_trackside)
    kept_by_trackside = tx.keeps_rule("only a trackside system changes the reports", by_trackside)
    proved require kept_by_trackside

    is_controller = tx.role == Role.controller.number
    by_controller = incidents.all_changes(before.incidents, (_, _, _) => is_controller)
    kept_by_controller = tx.keeps_rule("only a controller changes the incidents", by_controller)
    proved require kept_by_controller

    is_signed = rulings.all_changes(
      before.rulings,
      (_, _, now) => is_controller and (now is none or now?.by == tx.user_id),
    )
    kept_is_signed = tx.keeps_rule("only a controller changes a ruling, in their name", is_signed)
    proved require kept_is_signed

    have_incidents = rulings.all_changes(
      before.rulings,
      (key, _, now) => incidents.has((key.0, now?.incident else return true)),
    )
      and incidents.all_changes(
        before.incidents,
        ((day, id), _, now) => now is not none or not after.is_ruled_to(day, id),
      )
    kept_have_incidents = tx.keeps_rule("no ruling names a missing incident", have_incidents)
    proved require kept_have_incidents

    withdrawn = if last_withdrawal == before.last_withdrawal { none } else { last_withdrawal }
    none_lost = runs.all_changes(before.runs, ((day, name), was, now) => {
      run = was else return true
      every timing, second in run.seconds {
        if now?.seconds.get(timing) is some(saved) {
          saved == second
        } else {
          withdrawn is some(it) and it.day == day and it.train == name and it.timing == timing
        }
      }
    })

    kept_none_lost = tx.keeps_rule("a report is kept until it's withdrawn", none_lost)
    proved require kept_none_lost

    runs_fit = runs.all_changes(
      before.runs,
      ((day, name), _, _) => after.run_misfit(day, name) is none,
    )
      and trains.all_changes(
        before.trains,
        ((day, name), _, _) => after.run_misfit(day, name) is none,
      )
    tx.guard_rule("every report fits the timetable", runs_fit)
  }
}

// Fails if the day's reports don't fit the new timetable. Only the change's rollback undoes it
// then.
pub fn State.replace_timetable(edit self, day: Date, timetable: Timetable) {
  Timetable { trains, tracks, connections, turnarounds, move_off_seconds } = timetable
  @plans.put(day, Plan { tracks, connections, turnarounds, move_off_seconds })
  for key in @trains.all().under(day).keys() { @trains.remove(key) }
  for train in trains { @trains.insert((day, train.name), train.calls) }

  for (_, name) in @runs.all().under(day).keys() {
    if @run_misfit(day, name) is some(reason) { fail conflict(reason) }
  }
}

// Its trains are in the order of their names.
pub fn State.timetable(self, day: Date) -> Timetable? {
  claim if result is some(found) { has_unique_names(found.trains) }

  Plan { tracks, connections, turnarounds, move_off_seconds } = try @plans.get(day)
  var trains = List<Train>()
  for row in @trains.all().under(day) {
    invariant has_unique_names(trains)
    invariant every train in trains { not _rest.rows_left().has((day, train.name)) }

    trains.push(Train { name: row.key().1, calls: row.value() })
  }

  Timetable { trains, tracks, connections, turnarounds, move_off_seconds }
}

pub fn State.train(self, day: Date, name: Name) -> Train? {
  Train { name, calls: try @trains.get((day, name)) }
}

pub fn State.run(self, day: Date, name: Str) -> Run { @runs.get((day, name)) else Run {} }

fn State.run_misfit(self, day: Date, name: Name) -> Text? {
  run = try @runs.get((day, name))
  run.misfit(@train(day, name) else return "train {name} has reports, but isn't in the timetable")
}

spec fn State.saved_second(self, key: (Date, Text), timing: Timing) -> Int? {
  (try @runs.row(key)).seconds.get(timing)
}

// Returns how many of the reports are new. If it fails, only the change's rollback undoes the rest.
pub fn State.record(edit self, day: Date, reports: [Report]) -> Int {
  // Each report that's acknowledged has been saved, with its time, and no earlier one is touched.
  claim if succeeds {
    every report in reports {
      @saved_second((day, report.train), report.timing()) == second_of(report.at)
    }
  }

  claim every key: (Date, Text), timing: Timing {
    if (old self).saved_second(key, timing) is some(second) { @saved_second(key, timing) == second }
  }

  by_train = reports.group_by(report => report.train)
  var added = 0
  for name, of_train in by_train {
    invariant every key: (Date, Text), timing: Timing {
      if (old self).saved_second(key, timing) is some(second) {
        @saved_second(key, timing) == second
      }
    }

    invariant every report in reports {
      _rest.has(report.train)
        or @saved_second((day, report.train), report.timing()) == second_of(report.at)
    }

    train = @train(day, name) else fail invalid("train {name} isn't in the timetable of {day}")
    var run = @run(day, name)
    added += run.record_all(day, of_train)
    if run.misfit(train) is some(reason) { fail conflict(reason) }
    prove every report in reports {
      if report.train == name { of_train.has(report) }
    }

    @runs.put((day, name), run)
  }

  added
}

// Returns false if there's no such report.
pub fn State.withdraw(edit self, day: Date, name: Str, timing: Timing) -> Bool {
  var run = @run(day, name)
  if run.seconds.swap_remove(timing) is none { return false }
  if run.seconds.is_empty() { @runs.remove((day, name)) } else { @runs.put((day, name), run) }
  number = (@last_withdrawal?.number else 0) + 1
  @last_withdrawal = Withdrawal { number, day, train: name, timing }
  true
}

// They're in the order that they started.
pub fn State.incidents_of(self, day: Date) -> List<Identified> {
  var found = List<Identified>()
  for row in @incidents.all().under(day) { found.push(Identified(row.key().1, row.value())) }
  found.sort_by_int(each => second_of(each.incident.value.started))
  found
}

pub fn State.day(self, day: Date) -> Day? {
  // A train's delay is carried along all of its points, since they have one `first`.
  claim if result is some(found) {
    every one in found.points, other in found.points {
      (one.train == other.train) == (one.first == other.first)
    }
  }

  timetable = try @timetable(day)
  var runs = Map<Text, Run>()
  for row in @runs.all().under(day) { runs[row.key().1] = row.value() }
  Day(timetable, runs, @incidents_of(day), @rulings_of(day))
}

// Returns a day with just this train and this incident, if they exist. That's enough to check a
// ruling, and is quick to read.
pub fn State.part_of_day(self, day: Date, name: Name, incident: Text?) -> Day {
  var trains = List<Train>(), incidents = List<Identified>()
  if @train(day, name) is some(train) { trains.push(train) }
  if incident is some(id) and @incidents.get((day, id)) is some(posted) {
    incidents.push(Identified(id, posted))
  }

  Day(Timetable { trains }, Map.of_pairs([(name, @run(day, name))]), incidents, Map())
}

fn State.rulings_of(self, day: Date) -> Rulings {
  var found = Rulings()
  for row in @rulings.all().under(day) {
    (_, train, station, event_name, visit) = row.key()
    event = Event.from_name(event_name) else panic("a ruling's key has an event's name")
    found[(train, Timing { station, event, visit })] = row.value()
  }

  found
}

// Replaces any ruling on that event.
pub fn State.rule(edit self, day: Date, train: Str, timing: Timing, ruling: Ruling) {
  claim if succeeds { @rulings.row(ruling_key(day, train, timing)) == ruling }
  claim @rulings.differs_only_at(old @rulings, ruling_key(day, train, timing))

  key = ruling_key(day, train, timing)
  if not @rulings.has(key) and @rulings.count_under(day) >= max_rulings {
    fail conflict("a day can have {max_rulings} rulings at most")
  }

  @rulings.put(key, ruling)
}

// Returns false if there's no such ruling.
pub fn State.withdraw_ruling(edit self, day: Date, train: Str, timing: Timing) -> Bool {
  claim @rulings.differs_only_at(old @rulings, ruling_key(day, train, timing))

  key = ruling_key(day, train, timing)
  if not @rulings.has(key) { return false }
  @rulings.remove(key)
  true
}

// Whether any ruling names the incident, even a stale one.
pub fn State.is_ruled_to(self, day: Date, incident: Str) -> Bool {
  @rulings.count_by(it => it.incident, (day, incident)) > 0
}

// Returns whether the incident applies to any call in the day's timetable.
pub fn State.has_call_for(self, day: Date, incident: Incident) -> Bool {
  if incident.train is some(name) {
    return incident.applies_anywhere_to(@train(day, name) else return false)
  }

  for row in @trains.all().under(day) {
    if incident.applies_anywhere_to(Train { name: row.key().1, calls: row.value() }) { return true }
  }

  false
}
