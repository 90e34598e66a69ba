import tasks
import server/scenarios { kill, power_loss, start }
import /src/clients {
  Sent, ask, client, cost, day_path, origins, plan, post_incident, send, with_example,
}
import /src/incident { Incident }
import /src/roles { Role }
import /src/samples {
  at, crew, door_jam, example_railway, example_reports, past_eight, railway, ran, train,
}

with scenarios

fn saved() -> List<RulingView> { json.decode<Listed>(ask("rulings").body).rulings }

fn withdraw_incident(id: Str) -> Int {
  client(:controller).delete("{day_path}/incidents/{id}").status()
}

fn withdraw_report(of: Sent) {
  expect client(:trackside).delete("{day_path}/reports?{of.query()}").status() == 204
}

test "a ruling is saved, replaced and withdrawn, and keeps its incident until then" {
  with_example(example_reports(), id => {
    first = Sent("1A Ash departure", 600, id)
    shown = `{"train":"1A","station":"Ash","event":"departure","visit":1,"lost_seconds":600,`
      + "\"incident\":\"{id}\","
      + `"note":"The guard said so","takes":"unexplained","by":"cy","stale":false}`
    reply = first.put()
    expect reply.status() == 200 and reply.body == shown
    kill()
    start([])
    expect ask("rulings").json_at("rulings") == "[{shown}]"
    expect withdraw_incident(id) == 409

    expect Sent("1A Ash departure", 600, none).taking_all().put().json_at("incident") == "null"
    expect saved().map(each => each.takes) == [:all]
    expect withdraw_incident(id) == 204

    expect first.withdraw().status() == 204 and saved().is_empty()
    expect first.withdraw().status() == 404
  })
}

test "a ruling that can't be so is refused, and saves nothing" {
  with_example(example_reports(), id => {
    good = Sent("1A Ash departure", 600, id)
    for role in [Role.manager, :planner, :trackside] {
      expect client(role).put("{day_path}/rulings", json.encode(good)).status() == 403
    }

    tomorrow = "/days/2027-03-02"
    expect client(:controller).put("{tomorrow}/rulings", json.encode(good)).status() == 404
    expect client(:controller).get("{tomorrow}/rulings").status() == 404
    _ = client(:planner).put("{tomorrow}/timetable", json.encode(example_railway()))
    other_day = client(:controller).post("{tomorrow}/incidents", json.encode(crew())).text_at("id")
    too_late = post_incident(Incident { ..crew(), started: at("08:10"), ended: none }).text_at("id")
    for (bad, status) in [
      (Sent { ..good, lost_seconds: 599 }, 409),
      (Sent("2A Birch arrival", 420, id), 409),
      (Sent("2A Birch arrival", 0, id), 409),
      (Sent("3B Cedar arrival", 420, id), 409),
      (Sent { ..good, train: "9Z" }, 422),
      (Sent { ..good, event: "arrival" }, 422),
      (Sent { ..good, visit: 2 }, 422),
      (Sent("1A Ash departure", 600, other_day), 422),
      (Sent("1A Ash departure", 600, too_late), 422),
      (Sent("1A Ash departure", 599, too_late), 422),
      (Sent("1A Ash departure", 600, none), 422),
      (Sent("1A Ash departure", 600, ""), 422),
      (Sent("1A Ash departure", 600, "x".repeat(60_000)), 422),
      (Sent { ..good, note: none }, 400),
      (Sent { ..good, note: "" }, 400),
      (Sent { ..good, note: "x".repeat(501) }, 400),
      (Sent { ..good, takes: "some" }, 400),
      (Sent { ..good.taking_all(), incident: none }, 400),
    ] {
      expect bad.put().status() == status
    }

    expect saved().is_empty()
    expect Sent { ..good, note: "x".repeat(500) }.put().status() == 200
  })
}

test "rulings are listed by train and along its run, even once their events have gone" {
  with_example([], id => {
    circle = train("1", "Oak 08:00, Elm 08:05 08:06, Oak 08:10 08:11, Ash 08:15")
    _ = plan(railway([train("2", "Ash 07:40, Elm 07:45"), circle]))
    _ = send(ran(["1: Oak 08:01, Elm 08:07 08:09, Oak 08:13 08:15", "2: Ash 07:41"]))
    to_elm = Sent("1 Elm arrival", 60, id)
    for sent in [
      Sent("2 Ash departure", 60, id),
      Sent { ..Sent("1 Oak departure", 60, id), visit: 2 },
      to_elm,
      Sent("1 Oak departure", 60, id),
    ] {
      expect sent.put().status() == 200
    }

    expect outline() == ["1 Oak 1", "1 Elm 1", "1 Oak 2", "2 Ash 1"]

    withdraw_report(to_elm)
    withdraw_report(Sent { ..to_elm, event: "departure" })
    diverted = train("1", "Oak 08:00, Fir 08:05 08:06, Oak 08:10 08:11, Ash 08:15")
    expect plan(railway([train("2", "Ash 07:39, Elm 07:45"), diverted])).status() == 200
    expect outline() == ["1 Oak 1", "1 Oak 2", "1 Elm 1 stale", "2 Ash 1 stale"]

    expect to_elm.withdraw().status() == 204
    expect client(:controller)
        .delete("{day_path}/rulings?train=1&station=Oak&event=departure&visit=2")
        .status()
      == 204
    expect outline() == ["1 Oak 1", "2 Ash 1 stale"]
  })
}

fn outline() -> List<Text> {
  saved().map(it => "{it.train} {it.station} {it.visit}{if it.stale { " stale" } else { "" }}")
}

test "a ruling races the withdrawal of its incident, and only one wins" {
  with_example(example_reports(), id => {
    statuses = simulate(only: [], () => tasks.map_index(2, i => {
      if i == 0 { Sent("1A Ash departure", 600, id).put().status() } else { withdraw_incident(id) }
    }))

    expect statuses == [200, 409] or statuses == [422, 204]
    expect saved().size == ask("incidents").int_at("incidents.size")
  })
}

test "whatever fails, an acknowledged ruling is kept" {
  with_example(example_reports(), id => {
    sent = [Sent("1A Ash departure", 600, id), Sent("3B Birch departure", 330, id)]
    replies = simulate(() => tasks.map_index(2, i => sent[i].put()))
    for i, reply in replies {
      if reply.end is :status(200) { expect saved().any(each => each.train == sent[i].train) }
    }
  })
}

test "a retry gets its first reply, and doesn't undo a later ruling" {
  with_example(example_reports(), id => {
    sent = Sent("1A Ash departure", 600, id)
    controller = client(:controller).with_header("idempotency-key", "crew")
    first = controller.put("{day_path}/rulings", json.encode(sent))
    _ = Sent("1A Ash departure", 600, none).taking_all().put()
    expect withdraw_incident(id) == 204
    expect controller.put("{day_path}/rulings", json.encode(sent)).body == first.body
    expect saved().map(each => each.takes) == [:all]
  })
}

// 1A is planned to leave Ash at 08:00 or 08:01, and reported, or not, at 08:09 or 08:10. The
// incident starts at 08:08, 08:09 or 08:10. These are minutes past eight.
type Planned = Int where 0 <= it <= 1
type Left = Int where 9 <= it <= 10
type Started = Int where 8 <= it <= 10
type Lost = Int where 8 <= it <= 10
type Action = rule(Lost) | withdraw | report(Left?) | replan(Planned) | amend(Started) | power_loss
type Actions = List<Action> where it.size <= 12

test "a ruling blocks no new fact, and is stale just when it would be refused" (actions: Actions) {
  with_example(ran(["1A: Ash 08:10"]), id => {
    loss = Sent("1A Ash departure", 600, id)
    expect loss.put().status() == 200
    var planned = 0, left: Int? = 10, started = -60, kept: Int? = 10
    for action in actions {
      match action {
        :rule(lost) => {
          status = Sent { ..loss, lost_seconds: 60 * lost }.put().status()
          expect status == expected_status(lost, planned, left, started)
          if status == 200 { kept = lost }
        }
        :withdraw => {
          expect loss.withdraw().status() == if kept is none { 404 } else { 204 }
          kept = none
        }
        :report(next) => {
          if left is not none { withdraw_report(loss) }
          if next is some(minute) {
            expect send(ran(["1A: Ash {past_eight(minute)}"])).status() == 200
          }

          left = next.map(minute => Int(minute))
        }
        :replan(minute) => {
          expect plan(railway([train("1A", "Ash {past_eight(minute)}, Cedar 08:20")])).status()
            == 200
          planned = minute
        }
        :amend(minute) => {
          amended = json.encode(Incident { ..crew(), started: at(past_eight(minute)), ended: none })
          expect client(:controller).put("{day_path}/incidents/{id}", amended).status() == 200
          started = minute
        }
        :power_loss => {
          power_loss()
          start([])
        }
      }

      expect saved().map(each => (each.lost_seconds, each.stale))
        == [kept]
          .filter_map(it => it)
          .map(lost => (60 * lost, expected_status(lost, planned, left, started) != 200))
      if kept is not none { expect withdraw_incident(id) == 409 }
    }
  })
}

fn expected_status(lost: Int, planned: Int, left: Int?, started: Int) -> Int {
  minute = left else return 409
  if started >= minute { 422 } else if lost != minute - planned { 409 } else { 200 }
}

fn findings() -> List<Text> {
  places = client(:manager).get("/places?from=2027-03-01")
  [ask("summary"), ask("losses"), ask("unexplained"), places].map(reply => reply.body)
}

test "a ruling gives an incident the loss and all that came of it, until it's withdrawn" {
  with_example(example_reports(), id => {
    before = findings()
    sent = Sent("1A Ash departure", 600, id)
    _ = sent.put()
    after = findings()
    expect ["seconds", "direct_seconds", "ruled_seconds"].map(it => cost(id, it))
      == [1320, 600, 600]
    tree = ask("incidents/{id}/tree")
    expect List.filled_by(tree.int_at("nodes.size"), n => {
      "{tree.text_at("nodes.{n}.train")} {tree.json_at("nodes.{n}.ruled")}"
    }) == ["1A true", "2A false", "3B false"]

    expect origins() == ["3B Birch departure: 30 + 0 = 30 by 1"]

    kill()
    start([])
    expect findings() == after
    _ = sent.withdraw()
    expect findings() == before
  })
}

test "a ruling takes what the incidents leave unexplained, and a second one replaces it" {
  with_example(example_reports(), id => {
    door = post_incident(door_jam("1A", "Ash", "08:02", "08:10")).text_at("id")
    expect cost(door) == 1200
    _ = Sent("1A Ash departure", 600, door).put()
    expect cost(door) == 1320 and cost(door, "ruled_seconds") == 120
    _ = Sent("1A Ash departure", 600, id).put()
    expect cost(door) == 1200 and cost(id) == 120 and saved().size == 1
  })
}

test "only a ruling that takes all overrules an incident, for another or for none" {
  with_example(example_reports(), id => {
    at_first = ask("unexplained").body
    broken = Incident { title: "Lift", started: at("05:00"), station: "Ash" }
    lift = post_incident(broken).text_at("id")
    before = findings()
    expect cost(lift) == 1320
    expect Sent("1A Ash departure", 600, id).put().status() == 200
    expect not saved()[0].stale and findings() == before

    _ = Sent("1A Ash departure", 600, id).taking_all().put()
    expect cost(id) == 1320 and cost(lift) == 0

    _ = Sent("1A Ash departure", 600, none).taking_all().put()
    expect cost(id) == 0 and cost(lift) == 0
    expect ask("summary").int_at("unexplained.ruled_seconds") == 600
    expect ask("losses?unexplained=true").text_at("losses.0.train") == "1A"
    expect ask("unexplained").body == at_first
  })
}

test "a ruling that takes all overrules a hold, which is then ranked nowhere" {
  with_example(example_reports(), id => {
    door = post_incident(door_jam("1A", "Ash", "08:00", "08:10")).text_at("id")
    _ = Sent("2A Ash departure", 420, id).taking_all().put()
    expect cost(door) == 600 and cost(id) == 720
    expect ask("losses?train=2A").json_at("losses.0.shares")
      == "[\{\"seconds\":420,\"incident\":\"{id}\",\"held_by\":null,"
        + `"ruled":true,"moving_off":false}]`
    places = client(:manager).get("/places?from=2027-03-01")
    expect places.int_at("places.size") == 1 and places.text_at("places.0.name") == "Birch"
    expect places.int_at("places.0.knock_on_seconds") == 300
  })
}

test "a stale ruling does nothing until it fits again" {
  with_example(example_reports(), id => {
    sent = Sent("1A Ash departure", 600, id)
    _ = sent.put()
    withdraw_report(sent)
    expect saved()[0].stale

    _ = send(ran(["1A: Ash 08:09"]))
    expect saved()[0].stale and cost(id) == 0
    expect ask("summary").int_at("unexplained.seconds") == 1290
    expect withdraw_incident(id) == 409

    withdraw_report(sent)
    _ = send(ran(["1A: Ash 08:10"]))
    expect not saved()[0].stale and cost(id) == 1320

    later = Incident { ..crew(), started: at("08:10"), ended: at("08:30") }
    _ = client(:controller).put("{day_path}/incidents/{id}", json.encode(later))
    expect saved()[0].stale and cost(id) == 0
  })
}

test "a missed turn follows the ruling on what made the train late" {
  with_example(ran(["2A: Ash 08:05", "1A: Ash 08:07"]), id => {
    expect origins() == ["1A Ash departure: 300 + 120 = 420 by 1"]
    _ = Sent("1A Ash departure", 420, id).put()
    expect cost(id) == 420 and cost(id, "ruled_seconds") == 300
    losses = ask("losses")
    expect losses.int_at("losses.0.shares.1.seconds") == 120
    expect losses.json_at("losses.0.shares.1.held_by")
      == `{"train":"2A","kind":"train_ahead","track":"Ash-Birch","reason":"missed_turn"}`
  })
}
