// These tests run the real server on a simulated network, disk and clock.
import json
import server/access_test { Customer }
import server/request_search
import server/scenarios { anonymous, checkpoint, kill, run_command, start }
import ./clients {
  Sent, ask, client, cost, with_day, day_path, plan, post_incident, send, token_settings,
  with_server,
}
import ./roles { Role }
import ./samples { connection, door_jam, failure, railway, ran, train, turnaround }
import ./timetable { Timetable }

with scenarios

test "a timetable is saved, unless it makes no sense" {
  with_server(() => {
    saved = plan(Timetable { trains: [train("1", "Ash 08:00, Birch 08:05")] })
    expect saved.status() == 200 and saved.body == `{"trains":1,"calls":2}`

    refused = plan(Timetable { trains: [train("2", "Ash 08:00, Birch 07:55")] })
    expect refused.status() == 422
    expect refused.body == `{"error":"invalid","message":"train 2 goes back in time at Birch"}`
  })
}

test "a timetable replaces the day's last one, and outlasts a crash" {
  with_server(() => {
    expect client(:manager).get("{day_path}/timetable").status() == 404
    _ = plan(railway([train("old", "Ash 07:00, Birch 07:05")]))

    var timetable =
      railway([train("1", "Ash 08:00 >l, Birch 08:05"), train("2", "Birch 08:15 @p, Ash 08:20")])
    timetable.connections = [connection("1", "2", "Birch")]
    timetable.turnarounds = [turnaround("1", "2")]
    _ = plan(timetable)
    kill()
    start([])
    expect client(:manager).get("{day_path}/timetable").body == json.encode(timetable)
  })
}

test "a train that has run can be retimed, and is then traced against its new times" {
  first = railway([train("1A", "Ash 08:00, Birch 08:20")])
  with_day(first, ran(["1A: Ash 08:10"]), () => {
    door = post_incident(failure("1A", "08:00", "08:10")).text_at("id")
    expect cost(door) == 600
    expect plan(railway([train("1A", "Ash 08:10, Birch 08:20")])).status() == 200
    expect cost(door) == 0 and ask("summary").int_at("lost_seconds") == 0
    expect plan(first).status() == 200 and cost(door) == 600
  })
}

// Sends a timetable whose `move_off_seconds` is this JSON, or is left out.
fn plan_with_allowance(allowance: Str?) -> Int {
  trains = json.encode([train("1", "Ash 08:00, Birch 08:05")])
  field = allowance.map(it => `,"move_off_seconds":` + it) else ""
  client(:planner).put("{day_path}/timetable", `{"trains":` + trains + field + "}").status()
}

test "the allowance for moving off is a whole number from 0 to 120, and 0 if it's left out" {
  with_server(() => {
    expect plan_with_allowance("20") == 200
    saved = ask("timetable").body
    for bad in ["-1", "121", "1.5", `"20"`, "null", "true"] {
      expect plan_with_allowance(bad) == 400 and ask("timetable").body == saved
    }

    expect plan_with_allowance("120") == 200
    kill()
    start([])
    expect ask("timetable").int_at("move_off_seconds") == 120

    expect plan_with_allowance(each(none, some("0"))) == 200
    expect ask("timetable").int_at("move_off_seconds") == 0
  })
}

// Every route that writes, and the role that may use it.
const writes: List<(Text, Text, Role)> = [
  ("PUT", "timetable", :planner),
  ("POST", "reports", :trackside),
  ("DELETE", "reports", :trackside),
  ("POST", "incidents", :controller),
  ("PUT", "incidents/any", :controller),
  ("DELETE", "incidents/any", :controller),
  ("PUT", "rulings", :controller),
  ("DELETE", "rulings", :controller),
]

test "each write is for one role" {
  with_server(() => {
    impostor = anonymous().with_header("authorization", "Bearer [REDACTED]")
    for (method, path, owner) in writes {
      for stranger in [anonymous(), impostor] {
        expect stranger.call(method, "{day_path}/{path}", "\{}").status() == 401
      }

      for role in Role.all {
        expect (client(role).call(method, "{day_path}/{path}", "\{}").status() == 403)
          == (role != owner)
      }
    }
  })
}

test "the server won't start if two roles share a name or a token" {
  managers =
    each("MANAGER_TOKENS=pat:token-of-the-manager", "MANAGER_TOKENS=mo:token-of-the-planner")
  scenarios.run(main, autostart: false, settings: [managers] + token_settings[1..], () => {
    outcome = run_command("")
    expect outcome.exit_code == 2 and outcome.stderr.contains("share a name or a token")
  })
}

test "a stranger can read nothing, and every role can read everything" {
  with_server(() => {
    id = set_up_bad_morning()
    paths: List<Text> = [
      "timetable",
      "reports?train=1",
      "incidents",
      "rulings",
      "summary",
      "losses",
      "unexplained",
      "incidents/{id}/tree",
    ]
    for path in paths.map(each => "{day_path}/{each}") + ["/places?from=2027-03-01"] {
      expect anonymous().get(path).status() == 401
      for role in Role.all { expect client(role).get(path).status() == 200 }
    }
  })
}

test "the health check needs no token" {
  with_server(() => { expect anonymous().get("/healthz").status() == 200 })
}

// Returns the incident's id.
fn set_up_bad_morning() -> Text {
  var timetable =
    railway([train("1", "Ash 08:00 >l, Birch 08:05"), train("2", "Birch 08:10 >l, Ash 08:15")])
  timetable.turnarounds = [turnaround("1", "2")]
  _ = plan(timetable)
  _ = send(ran(["1: Ash 08:10, Birch 08:15", "2: Birch 08:20, Ash 08:25"]))
  post_incident(door_jam("1", "Ash", "08:00", "08:10")).text_at("id")
}

test "no sequence of requests breaks a rule or gets a 500" (seed: request_search.Seed) {
  request_search.run(with_server, seed, _ => {
    id = set_up_bad_morning()
    _ = client(:manager).get("{day_path}/incidents/{id}/tree")
    ruling = Sent("2 Birch departure", 600, id).taking_all()
    expect ruling.put().status() == 200 and ruling.withdraw().status() == 204
    Customer { people: Role.all.map(client) }
  })
}

test "a run may cross midnight, and its times may have offsets and fractions" {
  with_server(() => {
    calls = `[{"station":"Ash","departs":"2027-03-01T23:55:00-05:00"},`
      + `{"station":"Birch","arrives":"2027-03-02T00:05:00-05:00"}]`
    _ = client(:planner)
      .put("{day_path}/timetable", `{"trains":[{"name":"owl/1","calls":` + calls + `}]}`)
    report = `{"train":"owl/1","station":"Birch","event":"arrival","at":"2027-03-02T05:06:30.900Z"}`
    expect client(:trackside).post("{day_path}/reports", `{"reports":[` + report + `]}`).status()
      == 200
    expect client(:manager).get("{day_path}/losses?train=owl%2F1").int_at("losses.0.lost_seconds")
      == 90
  })
}
