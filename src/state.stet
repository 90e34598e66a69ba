// The stored data, and the rules that it follows. It grows with every service day, so it's kept on
// disk.
import time { Date }
import server/saved_state { Tx }
import server/store
import ./day { Day }
import ./incident { Identified, Incident }
import ./refusal { conflict, invalid }
import ./reports { Report, Run }
import ./roles { Role }
import ./times { second_of }
import ./timetable {
  Call, Connection, Name, Timetable, Timing, Track, Train, Turnaround, has_unique_names,
}

// A timetable without its trains, which have a row each.
pub data Plan { tracks: List<Track>, connections: List<Connection>, turnarounds: List<Turnaround> }

// Its number tells it from an earlier withdrawal of the same report.
data Withdrawal { number: Int, day: Date, train: Text, timing: Timing }

pub type State {
  pub plans: store.Table<Date, Plan, store.OnDisk> = store.Table(),

  // Each train's calls, by its day and name.
  pub trains: store.Table<(Date, Text), List<Call>, store.OnDisk> = store.Table(),

  // By day and train. A train that has no reports has no row.
  pub runs: store.Table<(Date, Text), Run, store.OnDisk> = store.Table(),

  // By day and id.
  pub incidents: store.Table<(Date, Text), Incident, store.OnDisk> = store.Table(),

  // Only `withdraw` sets this. It's how the rules tell a report that's withdrawn from one that's
  // lost.
  last_withdrawal: Withdrawal? = none,
}

pub State is store.Tables

pub const database = saved_state.Database<State>.new()

pub State is saved_state.Stored {
  // This runs after every change, whichever route made it. If a rule is broken, nothing is saved.
  fn rules(before: State, after: State, edit tx: Tx) {
    // A new table won't compile until it's listed here.
    State { plans, trains, runs, incidents, last_withdrawal } = after

    is_planner = tx.role == Role.planner.number
    by_planner = plans.all_changes(before.plans, (_, _, _) => is_planner)
      and trains.all_changes(before.trains, (_, _, _) => is_planner)
    kept_by_planner = tx.keeps_rule("only a planner changes the timetable", by_planner)
    proved require kept_by_planner

    is_trackside = tx.role == Role.trackside.number
    by_trackside = runs.all_changes(before.runs, (_, _, _) => is_trackside)
    kept_by_trackside = tx.keeps_rule("only a trackside system changes the reports", by_trackside)
    proved require kept_by_trackside

    is_controller = tx.role == Role.controller.number
    by_controller = incidents.all_changes(before.incidents, (_, _, _) => is_controller)
    kept_by_controller = tx.keeps_rule("only a controller changes the incidents", by_controller)
    proved require kept_by_controller

    withdrawn = if last_withdrawal == before.last_withdrawal { none } else { last_withdrawal }
    none_lost = runs.all_changes(before.runs, ((day, name), was, now) => {
      run = was else return true
      every timing, second in run.seconds {
        if now?.seconds.get(timing) is some(saved) {
          saved == second
        } else {
          withdrawn is some(it) and it.day == day and it.train == name and it.timing == timing
        }
      }
    })

    kept_none_lost = tx.keeps_rule("a report is kept until it's withdrawn", none_lost)
    proved require kept_none_lost

    runs_fit = runs.all_changes(
      before.runs,
      ((day, name), _, _) => after.run_misfit(day, name) is none,
    )
      and trains.all_changes(
        before.trains,
        ((day, name), _, _) => after.run_misfit(day, name) is none,
      )
    tx.guard_rule("every report fits the timetable", runs_fit)
  }
}

// Fails if the day's reports don't fit the new timetable. Only the change's rollback undoes it
// then.
pub fn State.replace_timetable(edit self, day: Date, timetable: Timetable) {
  Timetable { trains, tracks, connections, turnarounds } = timetable
  @plans.put(day, Plan { tracks, connections, turnarounds })
  for key in @trains.all().under(day).keys() { @trains.remove(key) }
  for train in trains { @trains.insert((day, train.name), train.calls) }

  for (_, name) in @runs.all().under(day).keys() {
    if @run_misfit(day, name) is some(reason) { fail conflict(reason) }
  }
}

// Its trains are in the order of their names.
pub fn State.timetable(self, day: Date) -> Timetable? {
  claim if result is some(found) { has_unique_names(found.trains) }

  Plan { tracks, connections, turnarounds } = try @plans.get(day)
  var trains = List<Train>()
  for row in @trains.all().under(day) {
    invariant has_unique_names(trains)
    invariant every train in trains { not _rest.rows_left().has((day, train.name)) }

    trains.push(Train { name: row.key().1, calls: row.value() })
  }

  Timetable { trains, tracks, connections, turnarounds }
}

pub fn State.train(self, day: Date, name: Name) -> Train? {
  Train { name, calls: try @trains.get((day, name)) }
}

pub fn State.run(self, day: Date, name: Str) -> Run { @runs.get((day, name)) else Run {} }

fn State.run_misfit(self, day: Date, name: Name) -> Text? {
  run = try @runs.get((day, name))
  run.misfit(@train(day, name) else return "train {name} has reports, but isn't in the timetable")
}

spec fn State.saved_second(self, key: (Date, Text), timing: Timing) -> Int? {
  (try @runs.row(key)).seconds.get(timing)
}

// Returns how many of the reports are new. If it fails, only the change's rollback undoes the rest.
pub fn State.record(edit self, day: Date, reports: [Report]) -> Int {
  // Each report that's acknowledged has been saved, with its time, and no earlier one is touched.
  claim if succeeds {
    every report in reports {
      @saved_second((day, report.train), report.timing()) == second_of(report.at)
    }
  }

  claim every key: (Date, Text), timing: Timing {
    if (old self).saved_second(key, timing) is some(second) { @saved_second(key, timing) == second }
  }

  by_train = reports.group_by(report => report.train)
  var added = 0
  for name, of_train in by_train {
    invariant every key: (Date, Text), timing: Timing {
      if (old self).saved_second(key, timing) is some(second) {
        @saved_second(key, timing) == second
      }
    }

    invariant every report in reports {
      _rest.has(report.train)
        or @saved_second((day, report.train), report.timing()) == second_of(report.at)
    }

    train = @train(day, name) else fail invalid("train {name} isn't in the timetable of {day}")
    var run = @run(day, name)
    added += run.record_all(day, of_train)
    if run.misfit(train) is some(reason) { fail conflict(reason) }
    prove every report in reports {
      if report.train == name { of_train.has(report) }
    }

    @runs.put((day, name), run)
  }

  added
}

// Returns false if there's no such report.
pub fn State.withdraw(edit self, day: Date, name: Str, timing: Timing) -> Bool {
  var run = @run(day, name)
  if run.seconds.swap_remove(timing) is none { return false }
  if run.seconds.is_empty() { @runs.remove((day, name)) } else { @runs.put((day, name), run) }
  number = (@last_withdrawal?.number else 0) + 1
  @last_withdrawal = Withdrawal { number, day, train: name, timing }
  true
}

// They're in the order that they started.
pub fn State.incidents_of(self, day: Date) -> List<Identified> {
  var found = List<Identified>()
  for row in @incidents.all().under(day) { found.push(Identified(row.key().1, row.value())) }
  found.sort_by_int(each => second_of(each.incident.value.started))
  found
}

pub fn State.day(self, day: Date) -> Day? {
  // A train's delay is carried along all of its points, since they have one `first`.
  claim if result is some(found) {
    every one in found.points, other in found.points {
      (one.train == other.train) == (one.first == other.first)
    }
  }

  timetable = try @timetable(day)
  var runs = Map<Text, Run>()
  for row in @runs.all().under(day) { runs[row.key().1] = row.value() }
  Day(timetable, runs, @incidents_of(day), Map())
}

// Returns whether the incident applies to any call in the day's timetable.
pub fn State.has_call_for(self, day: Date, incident: Incident) -> Bool {
  if incident.train is some(name) {
    return incident.applies_anywhere_to(@train(day, name) else return false)
  }

  for row in @trains.all().under(day) {
    if incident.applies_anywhere_to(Train { name: row.key().1, calls: row.value() }) { return true }
  }

  false
}
