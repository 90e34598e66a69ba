import server/scenarios { kill, start }
import /src/clients { Sent, ask, client, day_path, plan, post_incident, send, with_example }
import /src/incident { Incident }
import /src/roles { Role }
import /src/samples { at, crew, example_railway, example_reports, railway, ran, train }

with scenarios

fn saved() -> List<RulingView> { json.decode<Listed>(ask("rulings").body).rulings }

fn withdraw_incident(id: Str) -> Int {
  client(:controller).delete("{day_path}/incidents/{id}").status()
}

fn withdraw_report(of: Sent) {
  expect client(:trackside).delete("{day_path}/reports?{of.query()}").status() == 204
}

test "a ruling is saved, replaced and withdrawn, and keeps its incident until then" {
  with_example(example_reports(), id => {
    first = Sent("1A Ash departure", 600, id)
    shown = `{"train":"1A","station":"Ash","event":"departure","visit":1,"lost_seconds":600,`
      + "\"incident\":\"{id}\","
      + `"note":"The guard said so","takes":"unexplained","by":"cy","stale":false}`
    reply = first.put()
    expect reply.status() == 200 and reply.body == shown
    kill()
    start([])
    expect ask("rulings").json_at("rulings") == "[{shown}]"
    expect withdraw_incident(id) == 409

    expect Sent("1A Ash departure", 600, none).taking_all().put().json_at("incident") == "null"
    expect saved().map(each => each.takes) == [:all]
    expect withdraw_incident(id) == 204

    expect first.withdraw().status() == 204 and saved().is_empty()
    expect first.withdraw().status() == 404
  })
}

test "a ruling that can't be so is refused, and saves nothing" {
  with_example(example_reports(), id => {
    good = Sent("1A Ash departure", 600, id)
    for role in [Role.manager, :planner, :trackside] {
      expect client(role).put("{day_path}/rulings", json.encode(good)).status() == 403
    }

    tomorrow = "/days/2027-03-02"
    expect client(:controller).put("{tomorrow}/rulings", json.encode(good)).status() == 404
    expect client(:controller).get("{tomorrow}/rulings").status() == 404
    _ = client(:planner).put("{tomorrow}/timetable", json.encode(example_railway()))
    other_day = client(:controller).post("{tomorrow}/incidents", json.encode(crew())).text_at("id")
    too_late = post_incident(Incident { ..crew(), started: at("08:10"), ended: none }).text_at("id")
    for (bad, status) in [
      (Sent { ..good, lost_seconds: 599 }, 409),
      (Sent("2A Birch arrival", 420, id), 409),
      (Sent("2A Birch arrival", 0, id), 409),
      (Sent("3B Cedar arrival", 420, id), 409),
      (Sent { ..good, train: "9Z" }, 422),
      (Sent { ..good, event: "arrival" }, 422),
      (Sent { ..good, visit: 2 }, 422),
      (Sent("1A Ash departure", 600, other_day), 422),
      (Sent("1A Ash departure", 600, too_late), 422),
      (Sent("1A Ash departure", 599, too_late), 422),
      (Sent("1A Ash departure", 600, none), 422),
      (Sent("1A Ash departure", 600, ""), 422),
      (Sent("1A Ash departure", 600, "x".repeat(60_000)), 422),
      (Sent { ..good, note: none }, 400),
      (Sent { ..good, note: "" }, 400),
      (Sent { ..good, note: "x".repeat(501) }, 400),
      (Sent { ..good, takes: "some" }, 400),
      (Sent { ..good.taking_all(), incident: none }, 400),
    ] {
      expect bad.put().status() == status
    }

    expect saved().is_empty()
    expect Sent { ..good, note: "x".repeat(500) }.put().status() == 200
  })
}

test "rulings are listed by train and along its run, even once their events have gone" {
  with_example([], id => {
    circle = train("1", "Oak 08:00, Elm 08:05 08:06, Oak 08:10 08:11, Ash 08:15")
    _ = plan(railway([train("2", "Ash 07:40, Elm 07:45"), circle]))
    _ = send(ran(["1: Oak 08:01, Elm 08:07 08:09, Oak 08:13 08:15", "2: Ash 07:41"]))
    to_elm = Sent("1 Elm arrival", 60, id)
    for sent in [
      Sent("2 Ash departure", 60, id),
      Sent { ..Sent("1 Oak departure", 60, id), visit: 2 },
      to_elm,
      Sent("1 Oak departure", 60, id),
    ] {
      expect sent.put().status() == 200
    }

    expect outline() == ["1 Oak 1", "1 Elm 1", "1 Oak 2", "2 Ash 1"]

    withdraw_report(to_elm)
    withdraw_report(Sent { ..to_elm, event: "departure" })
    diverted = train("1", "Oak 08:00, Fir 08:05 08:06, Oak 08:10 08:11, Ash 08:15")
    expect plan(railway([train("2", "Ash 07:39, Elm 07:45"), diverted])).status() == 200
    expect outline() == ["1 Oak 1", "1 Oak 2", "1 Elm 1 stale", "2 Ash 1 stale"]

    expect to_elm.withdraw().status() == 204
    expect client(:controller)
        .delete("{day_path}/rulings?train=1&station=Oak&event=departure&visit=2")
        .status()
      == 204
    expect outline() == ["1 Oak 1", "2 Ash 1 stale"]
  })
}

fn outline() -> List<Text> {
  saved().map(it => "{it.train} {it.station} {it.visit}{if it.stale { " stale" } else { "" }}")
}
