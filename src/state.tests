// Each test breaks a rule in `State.rules` on purpose, which no route does.
import ./samples { today, train }

// Returns whether the rules let this role make the change.
fn allows(role: Role, before: State, change: fn(edit State)) -> Bool {
  var after = copy before, tx = saved_state.fake_tx("someone", Moment.epoch(), role: role.number)
  change(edit after)
  saved_state.run_rules(before, after, edit tx)
  tx.broken_rule is none
}

fn one_train() -> Timetable { Timetable { trains: [train("1", "Ash 08:00, Birch 08:05")] } }

test "only a planner changes the timetable" {
  role = each(Role.all)
  expect allows(role, State {}, state => state.replace_timetable(today, one_train()))
    == (role == :planner)
}
