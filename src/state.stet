// The stored data, and the rules that it follows. It grows with every service day, so it's kept on
// disk.
import time { Date }
import server/saved_state { Tx }
import server/store
import ./roles { Role }
import ./timetable { Call, Connection, Timetable, Track, Train, Turnaround }

// A timetable without its trains, which have a row each.
pub data Plan { tracks: List<Track>, connections: List<Connection>, turnarounds: List<Turnaround> }

pub type State {
  pub plans: store.Table<Date, Plan, store.OnDisk> = store.Table(),

  // Each train's calls, by its day and name.
  pub trains: store.Table<(Date, Text), List<Call>, store.OnDisk> = store.Table(),
}

pub State is store.Tables

pub const database = saved_state.Database<State>.new()

pub State is saved_state.Stored {
  // This runs after every change, whichever route made it. If a rule is broken, nothing is saved.
  fn rules(before: State, after: State, edit tx: Tx) {
    // A new table won't compile until it's listed here.
    State { plans, trains } = after

    is_planner = tx.role == Role.planner.number
    by_planner = plans.all_changes(before.plans, (_, _, _) => is_planner)
      and trains.all_changes(before.trains, (_, _, _) => is_planner)
    tx.guard_rule("only a planner changes the timetable", by_planner)
  }
}

pub fn State.replace_timetable(edit self, day: Date, timetable: Timetable) {
  Timetable { trains, tracks, connections, turnarounds } = timetable
  @plans.put(day, Plan { tracks, connections, turnarounds })
  for key in @trains.all().under(day).keys() { @trains.remove(key) }
  for train in trains { @trains.insert((day, train.name), train.calls) }
}

// Its trains are in the order of their names.
pub fn State.timetable(self, day: Date) -> Timetable? {
  Plan { tracks, connections, turnarounds } = try @plans.get(day)
  var trains = List<Train>()
  for row in @trains.all().under(day) {
    trains.push(Train { name: row.key().1, calls: row.value() })
  }

  Timetable { trains, tracks, connections, turnarounds }
}
