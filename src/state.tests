// Each test breaks a rule in `State.rules` on purpose, which no route does.
import ./samples { door_jam, leaving, reports_of, ruling, today, train }

// Returns whether the rules let this role make the change.
fn allows(role: Role, before: State, change: fn(edit State)) -> Bool {
  var after = copy before, tx = saved_state.fake_tx("someone", Moment.epoch(), role: role.number)
  change(edit after)
  saved_state.run_rules(before, after, edit tx)
  tx.broken_rule is none
}

fn one_train() -> Timetable { Timetable { trains: [train("1", "Ash 08:00, Birch 08:05")] } }

test "only a planner changes the timetable" {
  role = each(Role.all)
  expect allows(role, State {}, state => state.replace_timetable(today, one_train()))
    == (role == :planner)
}

fn planned() -> State {
  var state = State {}
  state.replace_timetable(today, one_train())
  state
}

test "only a trackside system changes the reports" {
  role = each(Role.all)
  reports = reports_of(one_train().trains[0])
  expect allows(role, planned(), state => { _ = state.record(today, reports) })
    == (role == :trackside)
}

test "only a controller changes the incidents" {
  role = each(Role.all)
  jam = door_jam("1", "Ash", "08:00", "08:05")
  expect allows(role, planned(), state => state.incidents.put((today, "a"), jam))
    == (role == :controller)
}

test "every report fits the timetable" {
  stray = Run { seconds: Map.of_pairs([(Timing { station: "Dale", event: :arrival }, 0)]) }
  expect not allows(:trackside, planned(), state => state.runs.put((today, "1"), stray))

  var reported = planned()
  _ = reported.record(today, reports_of(one_train().trains[0]))
  expect not allows(:planner, reported, state => state.trains.remove((today, "1")))

  // The tracing relies on this.
  backward = Run {
    seconds: Map.of(one_train().trains[0].timings(), at => (at.timing, -at.planned)),
  }

  expect not allows(:trackside, planned(), state => state.runs.put((today, "1"), backward))
}

test "a report is kept until it's withdrawn" {
  key = (today, "1")
  reports = reports_of(one_train().trains[0])
  (departure, arrival) = (reports[0].timing(), reports[1].timing())
  var reported = planned()
  _ = reported.record(today, reports)
  expect allows(:trackside, reported, state => { _ = state.withdraw(today, "1", departure) })

  var moved = reported.run(today, "1"), shorter = reported.run(today, "1")
  moved.seconds[arrival] += 1
  _ = shorter.seconds.swap_remove(arrival)
  expect not allows(:trackside, reported, state => state.runs.put(key, moved))
  expect not allows(:trackside, reported, state => state.runs.put(key, shorter))
  expect not allows(:trackside, reported, state => state.runs.remove(key))

  // A withdrawal doesn't excuse the loss of another report, or of its own once that's sent again.
  expect not allows(:trackside, reported, state => {
    _ = state.withdraw(today, "1", departure)
    state.runs.remove(key)
  })

  _ = reported.withdraw(today, "1", arrival)
  _ = reported.record(today, reports)
  expect not allows(:trackside, reported, state => state.runs.put(key, shorter))
  expect allows(:trackside, reported, state => { _ = state.withdraw(today, "1", arrival) })
}

fn with_jam() -> State {
  var state = planned()
  state.incidents.put((today, "jam"), door_jam("1", "Ash", "08:00", "08:05"))
  state
}

fn State.rule_to(edit self, incident: Text?, by: Str = "someone") {
  @rule(today, "1", leaving("Ash"), Ruling { ..ruling(60, incident, :all), by })
}

test "only a controller changes a ruling, in their name" {
  role = each(Role.all)
  expect allows(role, with_jam(), state => state.rule_to("jam")) == (role == :controller)
  expect not allows(role, with_jam(), state => state.rule_to("jam", by: "another"))

  var ruled = with_jam()
  ruled.rule_to("jam", by: "another")
  expect allows(role, ruled, state => { _ = state.withdraw_ruling(today, "1", leaving("Ash")) })
    == (role == :controller)
}

test "no ruling names a missing incident" {
  expect not allows(:controller, with_jam(), state => state.rule_to("fire"))

  var ruled = with_jam()
  ruled.rule_to("jam")
  expect not allows(:controller, ruled, state => state.incidents.remove((today, "jam")))
  ruled.rule_to(none)
  expect allows(:controller, ruled, state => state.incidents.remove((today, "jam")))
}
