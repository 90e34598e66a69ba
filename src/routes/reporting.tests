import tasks
import server/scenarios { Reply, power_loss, start }
import /src/clients { ask, client, day_path, plan, send, with_day, with_train }
import /src/samples { at, example_railway, example_reports, railway, reports_of, train }
import ../times

with scenarios

const calls = "Ash 08:00, Birch 08:05 08:06, Cedar 08:10"

fn saved() -> List<Report> {
  json.decode<Reports>(client(:manager).get("{day_path}/reports?train=1").body).reports
}

test "reports may come in any order, and more than once" {
  with_train(calls, () => {
    all = reports_of(train("1", calls))
    expect send([all[3], all[1], all[3]]).body == `{"added":2,"repeated":1}`
    expect send(all).body == `{"added":2,"repeated":2}`
    expect saved() == all
  })
}

test "a batch with a report that can't be true saves nothing" {
  with_train(calls, () => {
    all = reports_of(train("1", calls))
    _ = send([all[1]])
    for (bad, status, message) in [
      (Report { ..all[2], train: "9" }, 422, "train 9 isn't in the timetable of 2027-03-01"),
      (
        Report { ..all[2], at: times.timestamp(0) },
        422,
        "train 1's departure at Birch is too far from 2027-03-01",
      ),
      (
        Report { ..all[2], station: "Cedar" },
        409,
        "train 1's reported departure at Cedar isn't in the timetable",
      ),
      (
        Report { ..all[2], at: at("08:04:59") },
        409,
        "train 1's departure at Birch would be before its arrival at Birch",
      ),
      (
        Report { ..all[1], at: at("08:05:01") },
        409,
        "train 1's arrival at Birch was reported at another time",
      ),
    ] {
      reply = send([all[0], bad])
      expect reply.status() == status and reply.text_at("message") == message
    }

    expect saved() == [all[1]]
  })
}

test "a report with an unknown field is refused, and so is a batch of over 1,000" {
  with_day(example_railway(), example_reports(), () => {
    arrival = Report { train: "3B", station: "Cedar", event: :arrival, at: at("08:35:30") }
    misspelled = json.encode(Reports { reports: [arrival] }).replace(`"visit"`, `"Visit"`)
    expect client(:trackside).post("{day_path}/reports", misspelled).status() == 400
    expect send(List.filled(1001, arrival)).status() == 400
    expect ask("summary").int_at("reported_events") == 4

    expect send(List.filled(1000, arrival)).status() == 200
    expect ask("summary").int_at("reported_events") == 5
  })
}

test "a wrong report is withdrawn, and then the right one is taken" {
  with_train(calls, () => {
    right = reports_of(train("1", calls))[0]
    _ = send([Report { ..right, at: at("09:00") }])
    path = "{day_path}/reports?train=1&station=Ash&event=departure"
    expect client(:trackside).delete(path).status() == 204
    expect client(:trackside).delete(path).status() == 404
    expect send([right]).status() == 200 and saved() == [right]
  })
}

test "a new timetable keeps the reports, and is refused if they don't fit it" {
  with_train(calls, () => {
    all = reports_of(train("1", calls))
    _ = send(all)
    expect plan(railway([train("2", calls)])).status() == 409
    expect plan(railway([train("1", "Ash 08:00, Cedar 08:10")])).status() == 409

    longer = train("1", "Ash 07:58, Moor 08:01 08:02, Birch 08:05 08:06, Cedar 08:10")
    expect plan(railway([longer])).status() == 200
    expect saved() == all
  })
}

test "of two reports that contradict each other and race, one is kept" {
  with_train(calls, () => {
    all = reports_of(train("1", calls))
    rivals = [Report { ..all[0], at: at("08:07") }, all[1]]
    statuses = simulate(only: [], () => tasks.map_index(2, i => send([rivals[i]]).status()))
    expect statuses.sorted() == [200, 409]
    expect saved() == [rivals[if statuses[0] == 200 { 0 } else { 1 }]]
  })
}

test "a report races a timetable that drops its train, and only one wins" {
  with_train(calls, () => {
    first = reports_of(train("1", calls))[0]
    statuses = simulate(only: [], () => tasks.map_index(2, i => {
      if i == 0 { send([first]).status() } else { plan(railway([train("2", calls)])).status() }
    }))

    expect statuses == [200, 409] or statuses == [422, 200]
  })
}

test "whatever fails, an acknowledged report is kept, and sending it again is safe" {
  with_train(calls, () => {
    all = reports_of(train("1", calls))
    replies = simulate(() => tasks.map_index(2, i => send(all[2 * i..2 * i + 2])))
    kept = saved()
    for i, reply in replies {
      expect kept.has(all[2 * i]) == kept.has(all[2 * i + 1])
      if reply.end is :status(200) { expect kept.has(all[2 * i]) }
    }

    expect send(all).int_at("repeated") == kept.size and saved() == all
  })
}

// A choice of two times for each of the train's four events. The later one is after the next event.
type Position = Int where 0 <= it <= 3
data Choice { position: Position, is_late: Bool }
type Action = send(Choice, Choice) | withdraw(Position) | replan | power_loss
type Actions = List<Action> where it.size <= 12

fn Choice.report(self) -> Report {
  ran = if @is_late { "Ash 08:07, Birch 08:12 08:13, Cedar 08:17" } else { calls }
  reports_of(train("1", ran))[@position]
}

fn withdraw_report(report: Report) -> Reply {
  client(:trackside)
    .delete("{day_path}/reports?train=1&station={report.station}&event={report.event.name}")
}

test "the saved reports are those that were acknowledged and not withdrawn" (actions: Actions) {
  with_train(calls, () => {
    var kept: List<Report?> = [none, none, none, none]
    for action in actions {
      match action {
        :send(first, second) => {
          var next = copy kept, agrees = true
          for choice in [first, second] {
            if next[choice.position] is some(known) and known != choice.report() { agrees = false }
            next[choice.position] = choice.report()
          }

          fits =
            agrees and next.filter_map(it => it.map(each => times.second_of(each.at))).is_sorted()
          expect send([first.report(), second.report()]).status() == if fits { 200 } else { 409 }
          if fits { kept = next }
        }
        :withdraw(position) => {
          expect withdraw_report(Choice { position, is_late: false }.report()).status()
            == if kept[position] is none { 404 } else { 204 }
          kept[position] = none
        }
        :replan => expect plan(railway([train("1", calls), train("2", calls)])).status() == 200
        :power_loss => {
          power_loss()
          start([])
        }
      }

      expect saved() == kept.filter_map(it => it)
    }
  })
}

test "withdrawals that race each other and a report take only what they name" {
  with_train(calls, () => {
    all = reports_of(train("1", calls))
    _ = send(all[..3])
    statuses = simulate(only: [], () => tasks.map_index(3, i => {
      if i == 2 { send([all[3]]).status() } else { withdraw_report(all[i]).status() }
    }))

    expect statuses == [204, 204, 200] and saved() == all[2..]
  })
}
