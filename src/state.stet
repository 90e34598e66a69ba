// The stored data, and the rules that it follows. It grows with every service day, so it's kept on
// disk.
import time { Date }
import server/saved_state { Tx }
import server/store
import ./timetable { Call, Timetable }

pub type State {
  // Each train's calls, by its day and name.
  pub trains: store.Table<(Date, Text), List<Call>, store.OnDisk> = store.Table(),
}

pub State is store.Tables

pub const database = saved_state.Database<State>.new()

pub State is saved_state.Stored {
  fn rules(_before: State, _after: State, edit _tx: Tx) {}
}

pub fn State.replace_timetable(edit self, day: Date, timetable: Timetable) {
  for key in @trains.all().under(day).keys() { @trains.remove(key) }
  for train in timetable.trains { @trains.insert((day, train.name), train.calls) }
}
