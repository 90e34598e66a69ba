import ./incident { Incident }
import ./samples { at, crew, day_of, example_railway, example_reports, leaving, ruling }

fn starting(clock: Str) -> Incident { Incident { ..crew(), started: at(clock), ended: none } }

test "a ruling fits a loss of just its size, if its incident started before the report" {
  incidents = [crew(), starting("08:09:59"), starting("08:10")]
  day = day_of(example_railway(), example_reports(), incidents)
  expect ruling(600, "i0").verdict(day, 0) == Verdict { incident: 0, takes: :unexplained }
  expect ruling(600, "i1").verdict(day, 0).incident == 1
  expect ruling(600, none, :all).verdict(day, 0).incident is none
  expect ruling(600, "i2").verdict(day, 0) fails :incident_too_late
  expect ruling(600, "i3").verdict(day, 0) fails :no_such_incident
  expect ruling(each(599, 601, 0, -600), "i0").verdict(day, 0) fails :other_size

  // 2A only carried its delay to Birch, and 3B's arrival at Cedar has no report.
  expect ruling(each(420, 0), "i0").verdict(day, each(3, 5)) fails :other_size
}

test "a ruling only counts at its own event, and while it fits" {
  rulings: Rulings = Map.of_pairs([
    (("1A", leaving("Ash")), ruling(600, "i0")),
    (("2A", leaving("Ash")), ruling(421, "i0")),
    (("2A", leaving("Birch")), ruling(330, "i0")),
    (("3B", Timing { ..leaving("Birch"), visit: 2 }), ruling(330, "i0")),
  ])

  day = day_of(example_railway(), example_reports(), [crew()], rulings)
  expect day.losses().filter(point => verdict_at(day, point) is not none) == [0]
}
